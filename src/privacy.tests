// Each scene is played in two worlds, and Acme's contact has to get the same replies in both, from
// every route.
import server/scenarios { anonymous, Reply }
import server/two_worlds
import ./agency {
  add_account, add_ticket, close_month, id_of, log_work, new_agency, sign_up, start_timer,
  statement_path, utc, with_server, write_off_body,
}

with scenarios

// two_worlds would try every word of the scene in each of this route's three inputs, which is over
// 400,000 requests. So `pry` sends it instead.
const withdrawal = "DELETE /clients/:client/statements/:month/write-offs/:write_off"

fn in_two_worlds(scene: concurrent fn(edit two_worlds.Worlds)) {
  two_worlds.run(with_server, scene, except: [withdrawal])
}

// Adds the requests that two_worlds wouldn't find by itself.
fn pry(edit worlds: two_worlds.Worlds, cast: agency.Agency, clients: [Text]) {
  (contact, write_off) = (cast.ann, write_off_body(cast.acme.ticket, 5))
  given = cast.mia.post("{statement_path(cast.acme.id, "2027-02")}/write-offs", write_off)
  _ = contact.put("/me/password", `{"password":"a wrong one","new_password":"something longer"}`)
  worlds.also_get(["/clients?limit=1"])
  for client in clients {
    _ = contact.put("/clients/{client}/contracts/2027-04", `{"retainer_minutes":77}`)
    write_offs = "{statement_path(client, "2027-02")}/write-offs"
    _ = contact.post(write_offs, write_off)
    _ = contact.delete("{write_offs}/{given.text_at("id")}")
    worlds.also_get(["2027-02", "2027-03"].map(month => statement_path(client, month)))
  }
}

test "a contact can't tell that another client exists, or has work, consent or a closed month" {
  set_time_limit(5m)
  in_two_worlds(worlds => {
    cast = new_agency()
    (mia, sam) = (cast.mia, cast.sam)
    cy = sign_up("cy")  // That a name is taken is no secret, but whose contact it is has to be.
    _ = log_work(sam, cast.acme.ticket, utc("2027-02-01T09:00"), 20m)
    cora = worlds.secretly(owner: mia, outsiders: [cast.ann, anonymous()], () => {
      account = add_account(mia, "Cora", `{"retainer_minutes":0,"hard_cap_minutes":0}`)
      (path, statement) = ("/clients/{account.id}", statement_path(account.id, "2027-02"))
      replies = [
        log_work(sam, account.ticket, utc("2027-02-01T09:20"), 5m),
        mia.put("{path}/contracts/2027-04", `{"retainer_minutes":77,"hard_cap_minutes":null}`),
        mia.put("{path}/contacts/{id_of(cy)}", ""),
        cy.put("{statement}/consent", `{"up_to_minutes":999}`),
        mia.post("{statement}/write-offs", write_off_body(account.ticket, 5)),
        close_month(mia, account.id, "2027-02"),
        mia.post("{statement}/write-offs", write_off_body(account.ticket, 5)),
        start_timer(sam, account.ticket),
      ]

      expect replies.all(reply => reply.status() < 300)
      mia.get(path)
    })

    _ = log_work(sam, cast.acme.ticket, utc("2027-02-01T09:25"), 240m)
    _ = log_work(sam, add_ticket(sam, "Logo", [cast.acme.id]), utc("2027-03-01T08:00"), 15m)
    pry(edit worlds, cast, [cast.acme.id, cora.text_at("id")])
  })
}

test "a contact can't tell who had the overlapping time, or the rest of a shared fix" {
  set_time_limit(5m)
  in_two_worlds(worlds => {
    cast = new_agency()
    (sam, acme) = (cast.sam, cast.acme)
    cora =
      add_account(cast.mia, "Cora", `{"retainer_minutes":5,"minimum_minutes":90}`, "Asia/Tokyo")
    fix = add_ticket(sam, "Upgrade", [acme.id])
    _ = log_work(sam, acme.ticket, utc("2027-02-01T09:00"), 60m)
    _ = worlds.secretly_either(
      owner: cast.mia,
      outsiders: [cast.ann],
      () => work_alongside(cast, fix, cast.bolt),
      () => work_alongside(cast, fix, cora),
    )
    reply = cast.ann.get(statement_path(acme.id, "2027-02"))
    expect (reply.int_at("lines.0.overlap_seconds"), reply.int_at("lines.1.shared_seconds"))
      == (900, 600)
    pry(edit worlds, cast, [acme.id, cast.bolt.id, cora.id])
  })
}

fn work_alongside(cast: agency.Agency, fix: Str, other: agency.Account) -> Reply {
  _ = cast.sam.patch("/tickets/{fix}", agency.ticket_body("Upgrade", [cast.acme.id, other.id]))
  _ = log_work(cast.sam, fix, utc("2027-02-02T09:00"), 20m)
  log_work(cast.sam, other.ticket, utc("2027-02-01T09:30"), 60m)
}
