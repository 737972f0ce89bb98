import server/scenarios
import ./agency { add_client, add_ticket, contact_of, hire, log_in, ticket_body, with_server }

with scenarios

const terms = `{"retainer_minutes":600}`

test "staff add, change and list tickets, and contacts can't see them" {
  with_server(() => {
    mia = log_in("mia")
    sam = hire(mia, "sam")
    (acme, bolt) = (add_client(mia, "Acme", terms), add_client(mia, "Bolt", terms))
    _ = add_ticket(sam, "Logo", [acme])
    path = "/tickets/{add_ticket(sam, "Upgrade", [acme, bolt])}"
    expect sam.patch(path, `{"estimate_minutes":90}`).text_at("title") == "Upgrade"
    expect sam.get(path).int_at("estimate_minutes") == 90
    expect sam.get("/tickets").int_at("items.size") == 2
    expect sam.get("/tickets?client={bolt}").int_at("items.size") == 1
    expect contact_of(mia, acme, "ann").get(path).status() == 403
  })
}

test "a ticket names at least one real client, and each only once" {
  with_server(() => {
    mia = log_in("mia")
    acme = add_client(mia, "Acme", terms)
    expect mia.post("/tickets", ticket_body("Logo", [])).status() == 400
    expect mia.post("/tickets", ticket_body("Logo", [acme, acme])).status() == 400
    expect mia.post("/tickets", ticket_body("Logo", ["nobody"])).text_at("error")
      == "unknown_client"
  })
}
