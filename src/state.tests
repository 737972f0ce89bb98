// These tests break each rule in `State.rules` on purpose. The routes never do, so nothing else
// would notice if a rule were weakened or removed.

const terms = Contract { retainer_minutes: 60, hard_cap_minutes: 60 }

fn first_of(month: time.Month) -> Date { Date { year: 2027, month, day: 1 } }

fn sample() -> State {
  var state = State {}
  state.clients.insert("acme", Client {
    name: "Acme",
    account_manager: "mia",
    time_zone: "UTC",
    first_contract: terms,
  })

  state.tickets.insert("logo", Ticket { title: "Logo", shares: [Share { client: "acme" }] })
  state.tickets.insert("spare", Ticket { title: "Spare", shares: [Share { client: "acme" }] })
  state.timers.insert("sam's", hour_of("sam", "logo", 2))
  for person in ["ann", "mia"] {
    state.contacts.insert(("acme", person), Contact { added_by: "mia" })
  }

  for month in 2..=4 { consent(edit state, "ann", 90, month) }
  for month in 1..=2 { write_off(edit state, month, mistake) }
  span = calendar.span_of(Zone.new_utc(), first_of(1).year_month())
  state.closings.insert(("acme", first_of(1)), Closing {
    span,
    closed_by: "mia",
    closed_at: Moment.epoch(),
  })

  state.closed_lines.insert(("acme", first_of(1)), [])
  state
}

fn consent(edit state: State, given_by: Str, up_to_minutes: Minutes, month: time.Month = 2) {
  state.consents.put(("acme", first_of(month)), Consent {
    up_to_minutes,
    given_by,
    given_at: Moment.epoch(),
    vouched_by: "mia",
    earlier: state.consents.get(("acme", first_of(month)))?.history() else [],
  })
}

// A timer for the first hour of a month.
fn hour_of(person: Str, ticket: Str, month: time.Month) -> Timer {
  from = first_of(month).start_of_day().seconds()
  Timer { person, ticket, from, to: from + 3_600 }
}

// Whether the rules let this person make this edit to the sample, as March begins.
fn is_allowed(user_id: Str, role: Role, make_edit: fn(edit State)) -> Bool {
  before = sample()
  var after = copy before, tx = saved_state.fake_tx(user_id, first_of(3).start_of_day(), role.rank)
  make_edit(edit after)
  saved_state.run_rules(before, after, edit tx)
  tx.broken_rule is none
}

fn rename(edit state: State) {
  _ = state.clients.update("acme", client => client.name = "Apex")
}

test "only a manager changes a client" {
  expect is_allowed("mia", :manager, rename)
  expect not is_allowed("sam", :staff, rename)
}

test "a month's terms are fixed once it begins" {
  uncapped = Contract { retainer_minutes: 60 }
  lifting = amendments.of_every_term(uncapped)
  expect is_allowed("mia", :manager, state => state.amendments.put(("acme", first_of(4)), lifting))
  expect not is_allowed(
    "mia",
    :manager,
    state => state.amendments.put(("acme", first_of(3)), lifting),
  )
  expect not is_allowed("mia", :manager, state => {
    _ = state.clients.update("acme", client => client.first_contract = uncapped)
  })
}

test "a term lasts until an amendment names it" {
  april = ("acme", first_of(4))
  may = ("acme", first_of(5))
  lifting = Amendment { contract: Contract { retainer_minutes: 60 }, named: [:hard_cap_minutes] }
  silent = Amendment { ..lifting, named: [:holidays] }
  expect is_allowed("mia", :manager, state => state.amendments.put(april, lifting))
  expect not is_allowed("mia", :manager, state => state.amendments.put(april, silent))

  // Here April gets its cap back, and May is left without one.
  var before = sample()
  var tx = saved_state.fake_tx("mia", first_of(3).start_of_day(), Role.manager.rank)
  before.amendments.put(april, lifting)
  before.amendments.put(may, silent)

  var after = copy before
  after.amendments.put(april, Amendment { ..lifting, contract: terms })
  saved_state.run_rules(before, after, edit tx)
  expect tx.broken_rule is not none
}

test "only a manager reprices a ticket that has timers" {
  (role, id, changes_rate) = (each(Role.all), each("logo", "spare"), each(false, true))
  expect (role is :manager or id == "spare") == is_allowed("mia", role, state => {
    _ = state.tickets.update(id, ticket => {
      if changes_rate {
        ticket.is_rush = true
      } else {
        ticket.shares = [Share { client: "acme", sites: 2 }]
      }
    })
  })
}

test "a correction moves no time into or out of a closed month" {
  (month, (from, to)) = (each(1, 2), each(("acme", "bolt"), ("bolt", "acme")))
  var before = sample()
  var tx = saved_state.fake_tx("mia", first_of(3).start_of_day(), Role.manager.rank)
  before.clients.insert("bolt", before.client("acme"))
  before.tickets.insert("fix", Ticket { title: "Fix", shares: [Share { client: from }] })
  before.timers.insert("tia's", hour_of("tia", "fix", month))

  var after = copy before
  _ = after.tickets.update("fix", ticket => ticket.shares = [Share { client: to }])
  saved_state.run_rules(before, after, edit tx)
  expect (tx.broken_rule is none) == (month == 2)
}

test "only its owner or a manager changes a timer" {
  expect is_allowed("sam", :staff, state => state.timers.remove("sam's"))
  expect not is_allowed("tia", :staff, state => state.timers.remove("sam's"))
  expect not is_allowed("tia", :staff, state => state.timers.put("new", hour_of("sam", "logo", 2)))
}

fn may_add(count: Int, timer: Timer) -> Bool {
  is_allowed("tia", :staff, state => for i in 0..count { state.timers.put("{i}", timer) })
}

test "a person's timers are within their quota" {
  stopped = hour_of("tia", "logo", 2)
  running = Timer { ..stopped, to: none }
  expect may_add(200, stopped) and not may_add(201, stopped)
  expect may_add(50, running) and not may_add(51, running)
}

test "only a client's own contact gives consent" {
  expect is_allowed("ann", :outsider, state => consent(edit state, "ann", 91))
  expect not is_allowed("ann", :outsider, state => consent(edit state, "bob", 91))
  expect not is_allowed("bob", :outsider, state => consent(edit state, "bob", 91))
  expect not is_allowed("mia", :manager, state => consent(edit state, "mia", 91))
}

test "consent never falls once its month begins, and is never removed" {
  (month, total) = (each(2, 3, 4), each(0, 89))
  expect is_allowed("ann", :outsider, state => consent(edit state, "ann", total, month))
    == (month == 4)
  expect not is_allowed("mia", :manager, state => consent(edit state, "mia", total, month))
  expect not is_allowed("ann", :outsider, state => state.consents.remove(("acme", first_of(month))))
}

test "every consent is kept, with who vouched for it" {
  key = ("acme", first_of(2))
  expect not is_allowed("ann", :outsider, state => {
    consent(edit state, "ann", 91)
    _ = state.consents.update(key, row => row.earlier = [])
  })

  expect not is_allowed("ann", :outsider, state => {
    consent(edit state, "ann", 91)
    _ = state.consents.update(key, row => row.vouched_by = "ned")
  })

  (person, added_by) = (each("ann", "bob"), each("ned", "oli"))
  expect is_allowed("ned", :manager, state => state.contacts.put(("acme", person), Contact {
    added_by,
  })) == (person == "bob" and added_by == "ned")
}

test "a closed month and its timers never change" {
  expect not is_allowed("mia", :manager, state => state.closings.remove(("acme", first_of(1))))
  expect not is_allowed("mia", :manager, state => state.closed_lines.remove(("acme", first_of(1))))
  expect not is_allowed(
    "mia",
    :manager,
    state => state.timers.put("new", hour_of("mia", "logo", 1)),
  )
}

test "a timer always has its ticket, and a ticket its clients" {
  stray = Ticket { title: "Stray", shares: [Share { client: "nobody" }] }
  expect not is_allowed("mia", :manager, state => state.tickets.put("new", stray))
  expect not is_allowed("mia", :manager, state => state.tickets.remove("spare"))
  expect not is_allowed("mia", :manager, state => state.clients.remove("acme"))

  ticket = each("spare", "nothing")
  timer = hour_of("mia", ticket, 2)
  expect is_allowed("mia", :manager, state => state.timers.put("new", Timer {
    ..timer,
    to: timer.from,
  })) == (ticket == "spare")
}

test "a month's charges are saved just as it closes" {
  (closes, saves) = (each(false, true), each(false, true))
  span = calendar.span_of(Zone.new_utc(), first_of(2).year_month())
  expect (closes == saves) == is_allowed("mia", :manager, state => {
    if closes {
      state.closings.put(("acme", first_of(2)), Closing {
        span,
        closed_by: "mia",
        closed_at: Moment.epoch(),
      })
    }

    if saves { state.closed_lines.put(("acme", first_of(2)), []) }
  })
}

const mistake = WriteOff {
  id: "first",
  ticket: "logo",
  minutes: 10,
  reason: "Our mistake",
  given_by: "mia",
  given_at: Moment.epoch(),
  credited_minutes: 0,
}

fn write_off(edit state: State, month: time.Month, new: WriteOff) {
  key = ("acme", first_of(month))
  state.write_offs.put(key, (state.write_offs.get(key) else []) + [new])
}

test "only a manager changes a write-off" {
  role = each(Role.all)
  expect is_allowed("mia", role, state => write_off(edit state, 2, mistake)) == (role is :manager)
}

fn may_replace_write_offs(month: time.Month, all: WriteOffs) -> Bool {
  is_allowed("mia", :manager, state => state.write_offs.put(("acme", first_of(month)), all))
}

test "a write-off is kept, and is final once its month is closed" {
  month = each(1, 2)
  withdrawn = WriteOff { ..mistake, withdrawn_by: "mia", withdrawn_at: Moment.epoch() }
  expect may_replace_write_offs(month, [withdrawn]) == (month == 2)
  expect not may_replace_write_offs(month, [WriteOff { ..mistake, minutes: 9 }])
  expect not may_replace_write_offs(month, [])
  expect not is_allowed(
    "mia",
    :manager,
    state => state.write_offs.remove(("acme", first_of(month))),
  )
}

test "months close in order once there's credit" {
  (credited_minutes, month) = (each(0, 10), each(2, 3))
  var before = sample()
  var tx = saved_state.fake_tx("mia", first_of(5).start_of_day(), Role.manager.rank)
  write_off(edit before, 1, WriteOff { ..mistake, credited_minutes })

  var after = copy before
  span = calendar.span_of(Zone.new_utc(), first_of(month).year_month())
  closing = Closing { span, closed_by: "mia", closed_at: tx.now }
  after.closings.put(("acme", first_of(month)), closing)
  after.closed_lines.put(("acme", first_of(month)), [])
  saved_state.run_rules(before, after, edit tx)
  expect (tx.broken_rule is none) == (credited_minutes == 0 or month == 2)
}
