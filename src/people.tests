import tasks
import server/scenarios
import ./agency { hire, log_in, set_role, sign_up, with_server }

with scenarios

test "only a manager gives out roles, and not to themselves" {
  with_server(() => {
    (mia, eve) = (log_in("mia"), sign_up("eve"))
    sam = hire(mia, "sam")
    expect set_role(each(eve, sam), eve, "manager").status() == 403
    expect set_role(mia, mia, "staff").text_at("error") == "own_role"
    people = mia.get("/people")
    expect [0, 1, 2].map(i => people.text_at("items.{i}.role")) == ["manager", "outsider", "staff"]
  })
}

test "when two managers dismiss each other at once, one is left" {
  with_server(() => {
    managers = [log_in("mia"), sign_up("max")]
    _ = set_role(managers[0], managers[1], "manager")
    _ = simulate(
      only: [],
      () => tasks.map_index(2, i => set_role(managers[i], managers[1 - i], "outsider")),
    )
    expect managers.count(each => each.get("/me").text_at("role") == "manager") == 1
  })
}

test "a new password ends the old sessions" {
  with_server(() => {
    mia = log_in("mia")
    expect mia.put("/me/password", `{"password":"a wrong one","new_password":"something longer"}`)
        .status()
      == 403
    reply = mia.put("/me/password", `{"password":"mia password","new_password":"something longer"}`)
    expect mia.get("/me").status() == 401
    expect mia.with_login(reply).get("/me").text_at("name") == "mia"
  })
}
