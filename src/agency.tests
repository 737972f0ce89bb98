// The cast and the steps that the scenario tests share. A scene begins on Monday 2027-03-01, just
// after 09:00 UTC.
import json
import time
import server/scenarios { Reply, TestClient, anonymous, as_user, move_clock }
import ./billing/stakes { Share }
import ./main

pub fn with_server(scene: fn()) {
  settings: List<Text> = ["MANAGER_NAME=mia", "MANAGER_PASSWORD=mia password"]
  scenarios.run(main.main, settings: settings, scene)
}

pub fn sign_up(name: Str) -> TestClient {
  as_user(name).with_login(anonymous().post("/join", "name={name}&password={name}+password", :form))
}

pub fn log_in(name: Str) -> TestClient {
  as_user(name)
    .with_login(anonymous().post("/login", "name={name}&password={name}+password", :form))
}

pub fn id_of(person: TestClient) -> Text { person.get("/me").text_at("id") }

pub fn set_role(manager: TestClient, person: TestClient, role: Str) -> Reply {
  manager.put("/people/{id_of(person)}/role", json.object().put("role", role).finish())
}

pub fn hire(manager: TestClient, name: Str) -> TestClient {
  person = sign_up(name)
  expect set_role(manager, person, "staff").status() == 200
  person
}

// Returns the new client's id.
pub fn add_client(manager: TestClient, name: Str, contract: Str, time_zone: Str = "UTC") -> Text {
  terms = json.decode<json.RawJson>(contract) catch _ { panic("the contract isn't JSON") }
  body = json.object().put("name", name).put("time_zone", time_zone).put("contract", terms)
  manager.post("/clients", body.finish()).text_at("id")
}

pub fn contact_of(manager: TestClient, client: Str, name: Str) -> TestClient {
  person = sign_up(name)
  expect manager.put("/clients/{client}/contacts/{id_of(person)}", "").status() == 204
  person
}

pub fn ticket_body(title: Str, clients: [Text]) -> Text {
  json.object().put("title", title).put("shares", clients.map(client => Share { client })).finish()
}

// Returns the id of a new ticket, which benefits one site of each client.
pub fn add_ticket(person: TestClient, title: Str, clients: [Text]) -> Text {
  person.post("/tickets", ticket_body(title, clients)).text_at("id")
}

pub fn set_estimate(person: TestClient, ticket: Str, minutes: Int) {
  body = json.object().put("estimate_minutes", minutes).finish()
  expect person.patch("/tickets/{ticket}", body).status() == 200
}

// A client, with a ticket of their own.
pub data Account { id: Text, ticket: Text }

// Mia is the manager, Sam is on the staff, and Ann is Acme's contact.
pub data Agency { mia: TestClient, sam: TestClient, ann: TestClient, acme: Account, bolt: Account }

pub fn add_account(
  manager: TestClient,
  name: Str,
  contract: Str,
  time_zone: Str = "UTC",
) -> Account {
  id = add_client(manager, name, contract, time_zone)
  Account { id, ticket: add_ticket(manager, "{name}'s site", [id]) }
}

const acme_terms = `{"retainer_minutes":120,"hard_cap_minutes":180,"shared_work":"rounded",`
  + `"after_hours_percent":150,"rush_percent":200}`

const bolt_terms = `{"retainer_minutes":600,"increment_minutes":6,"shared_work":"exact"}`

pub fn new_agency() -> Agency {
  mia = log_in("mia")
  (acme, bolt) = (add_account(mia, "Acme", acme_terms), add_account(mia, "Bolt", bolt_terms))
  Agency { mia, sam: hire(mia, "sam"), ann: contact_of(mia, acme.id, "ann"), acme, bolt }
}

pub fn with_agency(scene: fn(Agency)) { with_server(() => scene(new_agency())) }

pub fn start_timer(person: TestClient, ticket: Str) -> Reply {
  person.post("/tickets/{ticket}/start", "")
}

pub fn stop_timer(person: TestClient, started: Reply) -> Reply {
  person.post("/timers/{started.text_at("id")}/stop", "")
}

// Reads a time such as "2027-02-01T09:00", which may have seconds too.
pub fn utc(text: Str) -> Moment {
  time.parse("{text}Z") else time.parse("{text}:00Z") else panic("that isn't a time")
}

pub fn timer_body(ticket: Str, from: Moment, length: Duration) -> Text {
  json.object().put("ticket", ticket).put("from", from).put("to", from + length).finish()
}

pub fn log_work(person: TestClient, ticket: Str, from: Moment, length: Duration) -> Reply {
  person.post("/timers", timer_body(ticket, from, length))
}

// Logs work that has to be accepted, and returns the new timer's id.
pub fn add_timer(person: TestClient, ticket: Str, from: Moment, length: Duration) -> Text {
  reply = log_work(person, ticket, from, length)
  expect reply.status() == 201
  reply.text_at("id")
}

pub fn statement_path(client: Str, month: Str) -> Text { "/clients/{client}/statements/{month}" }

pub fn close_month(person: TestClient, client: Str, month: Str) -> Reply {
  person.post("{statement_path(client, month)}/close", "")
}

pub fn up_to(minutes: Int) -> Text { json.object().put("up_to_minutes", minutes).finish() }

pub fn write_off_body(ticket: Str, minutes: Int, reason: Str = "Our mistake") -> Text {
  json.object().put("ticket", ticket).put("minutes", minutes).put("reason", reason).finish()
}

// Sets the server's clock. Sessions may have ended by then.
pub fn set_clock(to: Moment) { move_clock(to - Moment.from_ms(scenarios.checkpoint().at)) }

// Skips ahead to log work from 00:00 to 17:00 on 2031-03-03, and returns that month's statement.
pub fn after_long_day_in_2031(account: Account) -> Reply {
  set_clock(utc("2031-03-04T00:00"))
  mia = log_in("mia")
  _ = add_timer(mia, account.ticket, utc("2031-03-03T00:00"), 17h)
  mia.get(statement_path(account.id, "2031-03"))
}

// The reply's figures, as in `minutes_in(reply, "billed held")`.
pub fn minutes_in(reply: Reply, names: Str) -> List<Int> {
  names.words().map(name => reply.int_at("{name}_minutes"))
}

// One field of each of a statement's lines.
pub fn column(reply: Reply, field: Str) -> List<Int> {
  List.filled_by(reply.int_at("lines.size"), i => reply.int_at("lines.{i}.{field}"))
}

pub fn is_conflict(reply: Reply, code: Str) -> Bool {
  reply.status() == 409 and reply.text_at("error") == code
}
