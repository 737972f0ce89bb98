// Tests of the whole server: what survives a fault, and what any request at all can do.
import json
import tasks
import server/access_test { Customer }
import server/request_search
import server/scenarios { Reply }
import ./agency {
  add_account, add_client, add_ticket, Agency, close_month, contact_of, hire, id_of, log_in,
  log_work, sign_up, start_timer, statement_path, stop_timer, ticket_body, timer_body, utc,
  with_agency, with_server, write_off_body,
}

fn log_hour(cast: Agency, i: Int) -> Reply {
  log_work(
    cast.sam.with_header("idempotency-key", "key-{i}"),
    cast.acme.ticket,
    utc("2027-02-0{i + 1}T09:00"),
    60m,
  )
}

test "whatever fails, acknowledged work is kept and a retry doesn't save it twice" with scenarios {
  with_agency(cast => {
    path = "/people/{id_of(cast.sam)}/timers"
    replies = simulate(() => tasks.map_index(3, i => log_hour(cast, i)))
    saved = cast.sam.get(path)
    for reply in replies {
      if reply.end is :status(201) { expect saved.contains(reply.text_at("id")) }
    }

    expect tasks.map_index(3, i => log_hour(cast, i)).all(reply => reply.status() == 201)
    expect cast.sam.get(path).int_at("items.size") == 3
    expect cast.ann.get(statement_path(cast.acme.id, "2027-02")).int_at("billed_minutes") == 180
  })
}

test "whatever fails, a month that was acknowledged as closed has all its lines" with scenarios {
  with_agency(cast => {
    for i in 0..2 { _ = log_hour(cast, i) }
    path = statement_path(cast.acme.id, "2027-02")
    lines = cast.ann.get(path).json_at("lines")
    reply = simulate(() => close_month(cast.mia, cast.acme.id, "2027-02"))
    if reply.end is not :status(204) {
      expect close_month(cast.mia, cast.acme.id, "2027-02").status() == 204
    }

    // This would double the charges of an open month.
    expect cast.mia.patch("/tickets/{cast.acme.ticket}", `{"is_rush":true}`).status() == 200
    expect cast.ann.get(path).json_at("lines") == lines
  })
}

// A client with two contacts, a closed month, held work, write-offs and a running timer.
fn set_up_customer(name: Str) -> Customer {
  mia = log_in("mia")
  worker = hire(mia, "{name}-worker")
  terms = `{"retainer_minutes":30,"hard_cap_minutes":30}`
  account = add_account(mia, name, terms)
  path = "/clients/{account.id}"
  (contact, spare) =
    (contact_of(mia, account.id, name), contact_of(mia, account.id, "{name}-spare"))

  _ = sign_up("{name}-outsider").put(
    "/me/password",
    json.object()
      .put("password", "{name}-outsider password")
      .put("new_password", "a longer secret")
      .finish(),
  )
  logo = "/tickets/{add_ticket(worker, "{name}'s logo", [account.id])}"
  _ = worker.patch(logo, `{"is_rush":true}`)
  _ = worker.patch(logo, ticket_body("{name}'s logo", [
    account.id,
    add_client(mia, "{name}'s shop", terms),
  ]))
  _ = mia.put("{path}/contracts/2027-06", terms)
  timer = log_work(worker, account.ticket, utc("2027-02-01T09:00"), 90m).text_at("id")
  _ = worker.put("/timers/{timer}", timer_body(account.ticket, utc("2027-02-01T09:00"), 60m))
  _ = stop_timer(worker, start_timer(worker, account.ticket))
  _ = start_timer(worker, account.ticket)
  _ = close_month(mia, account.id, "2027-01")
  _ = mia.patch("/tickets/{account.ticket}", `{"is_rush":true}`)
  _ = mia.get("/people/{id_of(worker)}/timesheets/2027-02")
  statement = statement_path(account.id, "2027-02")
  _ = contact.get(statement)
  _ = contact.put("{statement}/consent", `{"up_to_minutes":45}`)
  write_offs = "{statement}/write-offs"
  _ = mia.post(write_offs, write_off_body(account.ticket, 1, "{name}'s outage"))
  slip = mia.post(write_offs, write_off_body(account.ticket, 1, "{name}'s typo")).text_at("id")
  _ = mia.delete("{write_offs}/{slip}")

  Customer {
    people: [contact],
    staff: [mia, worker],
    staff_only: [
      "/people/*",
      "/tickets/*",
      "/timers/*",
      "/warnings",
      "POST /clients",
      "PATCH /clients/:client",
      "/clients/:client/contracts/*",
      "/clients/:client/contacts/*",
      "/clients/:client/forecast",
      "/clients/:client/statements/:month/close",
      "/clients/:client/statements/:month/write-offs/*",
    ],
    refused: [(worker, "POST PUT PATCH DELETE /clients/*"), (worker, "PUT /people/*")],
    leavers: [(spare, mia.new_request("DELETE", "{path}/contacts/{id_of(spare)}", ""))],
  }
}

test "each route keeps clients apart" with scenarios {
  set_time_limit(5m)
  access_test.run(with_server, set_up_customer)
}

test "no sequence of requests breaks a rule" (seed: request_search.Seed) with scenarios {
  request_search.run(with_server, seed, set_up_customer)
}
