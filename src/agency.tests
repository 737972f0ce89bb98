// The cast and the steps that the scenario tests share. A scene begins on Monday 2027-03-01, just
// after 09:00 UTC.
import json
import server/scenarios { Reply, TestClient, anonymous, as_user }
import ./billing/sharing { Share }
import ./main

pub fn with_server(scene: fn()) {
  settings: List<Text> = ["MANAGER_NAME=mia", "MANAGER_PASSWORD=mia password"]
  scenarios.run(main.main, settings: settings, scene)
}

pub fn sign_up(name: Str) -> TestClient {
  as_user(name).with_login(anonymous().post("/join", "name={name}&password={name}+password", :form))
}

pub fn log_in(name: Str) -> TestClient {
  as_user(name)
    .with_login(anonymous().post("/login", "name={name}&password={name}+password", :form))
}

pub fn id_of(person: TestClient) -> Text { person.get("/me").text_at("id") }

pub fn set_role(manager: TestClient, person: TestClient, role: Str) -> Reply {
  manager.put("/people/{id_of(person)}/role", json.object().put("role", role).finish())
}

pub fn hire(manager: TestClient, name: Str) -> TestClient {
  person = sign_up(name)
  expect set_role(manager, person, "staff").status() == 200
  person
}

// Returns the new client's id.
pub fn add_client(manager: TestClient, name: Str, contract: Str, time_zone: Str = "UTC") -> Text {
  terms = json.decode<json.RawJson>(contract) catch _ { panic("the contract isn't JSON") }
  body = json.object().put("name", name).put("time_zone", time_zone).put("contract", terms)
  manager.post("/clients", body.finish()).text_at("id")
}

pub fn contact_of(manager: TestClient, client: Str, name: Str) -> TestClient {
  person = sign_up(name)
  expect manager.put("/clients/{client}/contacts/{id_of(person)}", "").status() == 204
  person
}

pub fn ticket_body(title: Str, clients: [Text]) -> Text {
  json.object().put("title", title).put("shares", clients.map(client => Share { client })).finish()
}

// Returns the id of a new ticket, which benefits one site of each client.
pub fn add_ticket(person: TestClient, title: Str, clients: [Text]) -> Text {
  person.post("/tickets", ticket_body(title, clients)).text_at("id")
}
