// The cast and the steps that the scenario tests share. A scene begins on Monday 2027-03-01, just
// after 09:00 UTC.
import server/scenarios { Reply, TestClient, anonymous, as_user }
import ./main

pub fn with_server(scene: fn()) {
  settings: List<Text> = ["MANAGER_NAME=mia", "MANAGER_PASSWORD=mia password"]
  scenarios.run(main.main, settings: settings, scene)
}

pub fn sign_up(name: Str) -> TestClient {
  as_user(name).with_login(anonymous().post("/join", "name={name}&password={name}+password", :form))
}

pub fn log_in(name: Str) -> TestClient {
  as_user(name)
    .with_login(anonymous().post("/login", "name={name}&password={name}+password", :form))
}
