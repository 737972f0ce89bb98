// These tests break each rule in `State.rules` on purpose. The routes never do, so nothing else
// would notice if a rule were weakened or removed.

fn sample() -> State {
  var state = State {}
  state.clients.insert("acme", Client { name: "Acme", account_manager: "mia" })
  state
}

fn is_allowed(user_id: Str, role: Role, make_edit: fn(edit State)) -> Bool {
  before = sample()
  var after = copy before, tx = saved_state.fake_tx(user_id, Moment.epoch(), role.rank)
  make_edit(edit after)
  saved_state.run_rules(before, after, edit tx)
  tx.broken_rule is none
}

fn rename(edit state: State) {
  _ = state.clients.update("acme", client => client.name = "Apex")
}

test "only a manager changes a client" {
  expect is_allowed("mia", :manager, rename)
  expect not is_allowed("sam", :staff, rename)
}
