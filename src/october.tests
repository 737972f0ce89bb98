// The scene that the tests of write-offs and credit share. It's 2027-01-08, and Acme has a retainer
// of 600 and a cap of 900. Its October has 1,020 minutes: 120 and 60 of Bug, and then 840 of Shop.
import server/scenarios { Reply, TestClient }
import ./agency {
  add_client, add_ticket, add_timer, close_month, contact_of, hire, log_in, minutes_in, set_clock,
  statement_path, up_to, utc, with_server, write_off_body,
}

// Mia is the manager, Sam is on the staff, and Ann is Acme's contact.
pub data Acme {
  mia: TestClient,
  sam: TestClient,
  ann: TestClient,
  id: Text,
  bug: Text,
  shop: Text,
  timers: List<Text> = [],
}

pub fn with_october(scene: fn(Acme)) {
  with_server(() => {
    set_clock(utc("2027-01-08T12:00"))
    mia = log_in("mia")
    id = add_client(mia, "Acme", `{"retainer_minutes":600,"hard_cap_minutes":900}`)
    (bug, shop) = (add_ticket(mia, "Bug", [id]), add_ticket(mia, "Shop", [id]))
    var acme = Acme { mia, sam: hire(mia, "sam"), ann: contact_of(mia, id, "ann"), id, bug, shop }
    acme.timers = [
      add_timer(acme.sam, bug, utc("2026-10-05T09:00"), 120m),
      add_timer(acme.sam, bug, utc("2026-10-06T09:00"), 60m),
      add_timer(acme.sam, shop, utc("2026-10-07T00:00"), 840m),
    ]

    scene(acme)
  })
}

pub fn Acme.statement(self, month: Str) -> Reply { @ann.get(statement_path(@id, month)) }

pub fn Acme.close(self, month: Str) -> Reply { close_month(@mia, @id, month) }

pub fn Acme.consent(self, month: Str, minutes: Int) {
  expect @ann.put("{statement_path(@id, month)}/consent", up_to(minutes)).status() == 200
}

pub fn Acme.write_off(self, month: Str, ticket: Str, minutes: Int) -> Reply {
  @mia.post("{statement_path(@id, month)}/write-offs", write_off_body(ticket, minutes))
}

pub fn Acme.withdraw(self, month: Str, given: Reply) -> Reply {
  @mia.delete("{statement_path(@id, month)}/write-offs/{given.text_at("id")}")
}

pub fn Acme.minutes(self, month: Str, names: Str) -> List<Int> {
  minutes_in(@statement(month), names)
}
