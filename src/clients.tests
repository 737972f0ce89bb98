import server/scenarios { anonymous }
import ./agency { log_in, sign_up, with_server }

test "only a manager adds a client" with scenarios {
  with_server(() => {
    body = `{"name":"Acme"}`
    expect anonymous().post("/clients", body).status() == 401
    expect sign_up("eve").post("/clients", body).status() == 403
    expect log_in("mia").post("/clients", body).text_at("name") == "Acme"
  })
}
