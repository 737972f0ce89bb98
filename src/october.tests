// The scene that the tests of write-offs and credit share. It's 2027-01-08, and Acme has a retainer
// of 600 and a cap of 900. Its October has 1,020 minutes: 120 and 60 of Bug, and then 840 of Shop.
import json
import server/scenarios { Reply, TestClient }
import ./agency {
  add_client, add_ticket, add_timer, contact_of, hire, log_in, set_clock, utc, with_server,
}

// Mia is the manager, Sam is on the staff, and Ann is Acme's contact.
pub data Acme {
  mia: TestClient,
  sam: TestClient,
  ann: TestClient,
  id: Text,
  bug: Text,
  shop: Text,
  timers: List<Text> = [],
}

pub fn with_october(scene: fn(Acme)) {
  with_server(() => {
    set_clock(utc("2027-01-08T12:00"))
    mia = log_in("mia")
    id = add_client(mia, "Acme", `{"retainer_minutes":600,"hard_cap_minutes":900}`)
    (bug, shop) = (add_ticket(mia, "Bug", [id]), add_ticket(mia, "Shop", [id]))
    var acme = Acme { mia, sam: hire(mia, "sam"), ann: contact_of(mia, id, "ann"), id, bug, shop }
    acme.timers = [
      add_timer(acme.sam, bug, utc("2026-10-05T09:00"), 120m),
      add_timer(acme.sam, bug, utc("2026-10-06T09:00"), 60m),
      add_timer(acme.sam, shop, utc("2026-10-07T00:00"), 840m),
    ]

    scene(acme)
  })
}

pub fn Acme.path(self, month: Str) -> Text { "/clients/{@id}/statements/{month}" }

pub fn Acme.statement(self, month: Str) -> Reply { @ann.get(@path(month)) }

pub fn Acme.close(self, month: Str) -> Reply { @mia.post("{@path(month)}/close", "") }

pub fn Acme.consent(self, month: Str, minutes: Int) {
  body = json.object().put("up_to_minutes", minutes).finish()
  expect @ann.put("{@path(month)}/consent", body).status() == 200
}

pub fn Acme.write_off(self, month: Str, ticket: Str, minutes: Int) -> Reply {
  @mia.post("{@path(month)}/write-offs", agency.write_off_body(ticket, minutes))
}

pub fn Acme.withdraw(self, month: Str, given: Reply) -> Reply {
  @mia.delete("{@path(month)}/write-offs/{given.text_at("id")}")
}

// The reply's figures, as in `minutes_in(reply, "billed held")`.
pub fn minutes_in(reply: Reply, names: Str) -> List<Int> {
  names.words().map(name => reply.int_at("{name}_minutes"))
}

pub fn Acme.minutes(self, month: Str, names: Str) -> List<Int> {
  minutes_in(@statement(month), names)
}

pub fn is_conflict(reply: Reply, code: Str) -> Bool {
  reply.status() == 409 and reply.text_at("error") == code
}
