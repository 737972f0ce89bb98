// These tests break each rule in `State.rules` on purpose. The routes never do, so nothing else
// would notice if a rule were weakened or removed.

const terms = Contract { retainer_minutes: 60, hard_cap_minutes: 60 }

fn first_of(month: time.Month) -> Date { Date { year: 2027, month, day: 1 } }

fn sample() -> State {
  var state = State {}
  state.clients.insert("acme", Client {
    name: "Acme",
    account_manager: "mia",
    time_zone: "UTC",
    first_contract: terms,
  })

  state
}

// Whether the rules let this person make this edit to the sample, as March begins.
fn is_allowed(user_id: Str, role: Role, make_edit: fn(edit State)) -> Bool {
  before = sample()
  var after = copy before, tx = saved_state.fake_tx(user_id, first_of(3).start_of_day(), role.rank)
  make_edit(edit after)
  saved_state.run_rules(before, after, edit tx)
  tx.broken_rule is none
}

fn rename(edit state: State) {
  _ = state.clients.update("acme", client => client.name = "Apex")
}

test "only a manager changes a client" {
  expect is_allowed("mia", :manager, rename)
  expect not is_allowed("sam", :staff, rename)
}

test "a month's terms are fixed once it begins" {
  uncapped = Contract { retainer_minutes: 60 }
  expect is_allowed("mia", :manager, state => state.amendments.put(("acme", first_of(4)), uncapped))
  expect not is_allowed(
    "mia",
    :manager,
    state => state.amendments.put(("acme", first_of(3)), uncapped),
  )
  expect not is_allowed("mia", :manager, state => {
    _ = state.clients.update("acme", client => client.first_contract = uncapped)
  })
}
