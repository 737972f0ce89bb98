import tasks
import server/scenarios { wait }
import ./agency {
  add_account, add_client, add_ticket, add_timer, id_of, is_conflict, log_in, minutes_in,
  statement_path, ticket_body, timer_body, utc, with_server, write_off_body,
}
import ./october { with_october }

with scenarios

const parts = "written_off included overage held"

fn parts_of_line(reply: scenarios.Reply, line: Int) -> List<Int> {
  parts.words().map(name => reply.int_at("lines.{line}.{name}_minutes"))
}

test "a write-off comes off its ticket's last line first, and brings held work under the cap" {
  with_october(acme => {
    given = acme.write_off("2026-10", acme.bug, 90)
    expect given.status() == 201 and given.int_at("minutes") == 90
    expect given.int_at("credited_minutes") == 0
    expect given.text_at("ticket") == acme.bug and given.text_at("given_by") == id_of(acme.mia)
    expect given.text_at("given_at").starts_with("2027-01-08T12:00")

    reply = acme.statement("2026-10")
    expect reply.json_at("write_offs") == "[{given.body}]"
    expect minutes_in(reply, "charged {parts}") == [1_020, 90, 600, 300, 30]
    expect parts_of_line(reply, 0) == [30, 90, 0, 0]
    expect parts_of_line(reply, 1) == [60, 0, 0, 0]
    expect parts_of_line(reply, 2) == [0, 510, 300, 30]

    expect is_conflict(acme.write_off("2026-10", acme.bug, 91), "more_than_charged")
    second = acme.write_off("2026-10", acme.bug, 90)
    expect second.status() == 201
    expect acme.statement("2026-10").json_at("write_offs") == "[{given.body},{second.body}]"
    expect acme.minutes("2026-10", "{parts} billed due") == [180, 600, 240, 0, 840, 240]
    expect acme.sam.get("/people/{id_of(acme.sam)}/timesheets/2026-10").int_at("worked_seconds")
      == 61_200
  })
}

test "a write-off of a shared fix is limited to the client's part, and leaves the other's alone" {
  with_october(acme => {
    bolt = add_client(acme.mia, "Bolt", `{"retainer_minutes":600}`)
    fix = add_ticket(acme.mia, "Fix", [acme.id, bolt])
    _ = add_timer(acme.sam, fix, utc("2026-09-07T10:00"), 60m)
    before = acme.mia.get(statement_path(bolt, "2026-09"))
    expect before.int_at("billed_minutes") == 30

    expect is_conflict(acme.write_off("2026-09", fix, 31), "more_than_charged")
    expect acme.write_off("2026-09", fix, 30).status() == 201
    expect acme.minutes("2026-09", "billed") == [0]
    expect acme.mia.get(statement_path(bolt, "2026-09")).body == before.body
  })
}

test "a write-off needs a manager, a good body and one of the client's own tickets" {
  with_october(acme => {
    (mia, path) = (acme.mia, "{statement_path(acme.id, "2026-10")}/write-offs")
    body = write_off_body(acme.bug, 30, "é".repeat(100))
    expect [acme.sam, acme.ann].map(each => each.post(path, body).status()) == [403, 403]
    for minutes in [-1, 0, 10_000_001] {
      expect mia.post(path, write_off_body(acme.bug, minutes)).status() == 400
    }

    for reason in ["", " \t", "é".repeat(101)] {
      expect mia.post(path, write_off_body(acme.bug, 30, reason)).status() == 400
    }

    for client in [add_client(mia, "Bolt", `{"retainer_minutes":600}`), "nobody"] {
      expect mia.post("{statement_path(client, "2026-10")}/write-offs", body).status() == 404
    }

    expect acme.write_off("2026-10", "nothing", 30).status() == 404
    expect is_conflict(acme.write_off("2026-10", acme.bug, 10_000_000), "more_than_charged")
    expect is_conflict(acme.write_off("2031-03", acme.bug, 1), "more_than_charged")
    expect mia.post(path, body).status() == 201
  })
}

test "write-offs that are given at the same time can't add up to more than was charged" {
  with_october(acme => {
    replies =
      simulate(only: [], () => tasks.map_index(3, _ => acme.write_off("2026-10", acme.bug, 70)))
    expect replies.map(reply => reply.status()).sorted() == [201, 201, 409]
    expect acme.minutes("2026-10", "written_off") == [140]
  })
}

test "only what's charged is written off, and the excess waits for that ticket's charges" {
  with_october(acme => {
    _ = acme.write_off("2026-10", acme.bug, 180)
    _ = acme.sam.delete("/timers/{acme.timers[1]}")
    _ = add_timer(acme.sam, acme.bug, utc("2026-11-02T09:00"), 60m)
    expect acme.minutes("2026-10", "charged {parts}") == [960, 120, 600, 240, 0]
    expect acme.minutes("2026-11", "charged written_off") == [60, 0]

    _ = add_timer(acme.sam, acme.bug, utc("2026-10-20T09:00"), 120m)
    expect acme.minutes("2026-10", "charged {parts}") == [1_080, 180, 600, 300, 0]
  })
}

test "a write-off stays behind when its timer is moved to another ticket" {
  with_server(() => {
    mia = log_in("mia")
    acme = add_account(mia, "Acme", `{"retainer_minutes":600}`)
    (november, from) = (statement_path(acme.id, "2026-11"), utc("2026-11-02T10:00"))
    timer = add_timer(mia, acme.ticket, from, 1h)
    given = mia.post("{november}/write-offs", write_off_body(acme.ticket, 60))
    other = add_ticket(mia, "Other", [acme.id])
    expect mia.put("/timers/{timer}", timer_body(other, from, 1h)).status() == 200

    reply = mia.get(november)
    expect minutes_in(reply, "charged written_off billed") == [60, 0, 60]
    expect reply.json_at("write_offs") == "[{given.body}]" and given.int_at("minutes") == 60
  })
}

test "a withdrawn write-off counts for nothing, and stays listed" {
  with_october(acme => {
    given = acme.write_off("2026-10", acme.bug, 180)
    _ = acme.sam.delete("/timers/{acme.timers[1]}")
    wait(5m)
    expect acme.withdraw("2026-10", given).status() == 204
    reply = acme.statement("2026-10")
    expect minutes_in(reply, parts) == [0, 600, 300, 60]
    expect reply.text_at("write_offs.0.reason") == "Our mistake"
    expect reply.text_at("write_offs.0.withdrawn_by") == id_of(acme.mia)
    expect reply.text_at("write_offs.0.withdrawn_at").starts_with("2027-01-08T12:05")

    wait(5m)
    expect acme.withdraw("2026-10", given).status() == 204
    expect acme.statement("2026-10").body == reply.body
    expect acme.write_off("2026-10", acme.bug, 120).status() == 201
  })
}

test "only a manager withdraws a write-off, by its own client and month" {
  with_october(acme => {
    given = acme.write_off("2026-10", acme.shop, 60)
    id = given.text_at("id")
    path = "{statement_path(acme.id, "2026-10")}/write-offs/{id}"
    expect each(acme.sam, acme.ann).delete(path).status() == 403
    expect acme.withdraw("2026-11", given).status() == 404

    // The ticket goes to Bolt, and its write-off doesn't.
    bolt = add_client(acme.mia, "Bolt", `{"retainer_minutes":600}`)
    _ = acme.sam.delete("/timers/{acme.timers[2]}")
    _ = acme.sam.patch("/tickets/{acme.shop}", ticket_body("Shop", [bolt]))
    _ = add_timer(acme.sam, acme.shop, utc("2026-10-07T09:00"), 60m)
    expect acme.sam.get(statement_path(bolt, "2026-10")).int_at("billed_minutes") == 60
    expect acme.mia.delete("{statement_path(bolt, "2026-10")}/write-offs/{id}").status() == 404
    expect acme.withdraw("2026-10", given).status() == 204
  })
}

test "closing a month makes its write-offs final" {
  with_october(acme => {
    given = [60, 30].map(minutes => acme.write_off("2026-10", acme.bug, minutes))
    _ = acme.withdraw("2026-10", given[1])
    expect acme.close("2026-10").status() == 204
    expect given.all(each => is_conflict(acme.withdraw("2026-10", each), "month_closed"))
    expect acme.minutes("2026-10", parts) == [60, 600, 300, 60]
  })
}

test "in a closed month, a write-off takes what's held for good, and the rest is credited" {
  with_october(acme => {
    _ = acme.close("2026-10")
    given = acme.write_off("2026-10", acme.shop, 200)
    expect given.status() == 201 and given.int_at("credited_minutes") == 80
    expect acme.minutes("2026-10", "charged {parts} billed") == [1_020, 120, 600, 300, 0, 900]
    acme.consent("2026-10", 2_000)
    expect acme.minutes("2026-10", "charged {parts} billed") == [1_020, 120, 600, 300, 0, 900]
    expect is_conflict(acme.withdraw("2026-10", given), "month_closed")

    expect is_conflict(acme.write_off("2026-10", acme.shop, 641), "more_than_charged")
    expect acme.write_off("2026-10", acme.shop, 640).int_at("credited_minutes") == 640
  })
}

test "in a closed month, a write-off leaves another ticket's held minutes, and released ones" {
  with_october(acme => {
    _ = acme.close("2026-10")
    closed = acme.statement("2026-10")
    expect acme.write_off("2026-10", acme.bug, 60).int_at("credited_minutes") == 60
    expect acme.statement("2026-10").json_at("lines") == closed.json_at("lines")

    expect acme.write_off("2026-10", acme.shop, 20).int_at("credited_minutes") == 0
    acme.consent("2026-10", 970)
    expect acme.write_off("2026-10", acme.shop, 50).int_at("credited_minutes") == 20
    expect acme.minutes("2026-10", parts) == [50, 600, 370, 0]
  })
}
