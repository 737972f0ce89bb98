import ./billing/contracts { Contract }
import ./model { Customer, Entry, Instant, Terms, World }
import ./state { Closing, month_key }

// This shows that real write-offs are accepted, and that the proof's calls return.
test "a write-off of a shared fix harms nobody, whether its month is open or closed" {
  start = Instant { landmark: :berlin_goes_back, offset: 0 }
  terms = Terms { first: Contract { retainer_minutes: 10, hard_cap_minutes: 400 }, amendment: none }
  entry = Entry { person: :sam, job: :d, start, length: :a_day_less(0) }
  var state = World { entries: [entry], terms: [terms, terms, terms], now: start }.state()

  (at, is_closed) = (model.november.last_day().start_of_day(), each(false, true))
  key = month_key("acme", model.october)
  if is_closed {
    span = calendar.span_of(state.client("acme").zone(), model.october)
    state.closed_lines.insert(key, ledger.lines(state, "acme", model.october, at.seconds()))
    state.closings.insert(key, Closing { span, closed_by: "mia", closed_at: at })
  }

  new = NewWriteOff { ticket: "d", minutes: 100, reason: "Our mistake" }
  giving = Giving { client: "acme", month: model.october, new, id: "first", by: "mia", at }
  (client, month) = (each(Customer.all).name, each(model.october, model.november))
  expect a_write_off_harms_nobody(edit state, giving, client, month)
  expect (statement(state, "acme", model.november, at.seconds()).credit_used_minutes > 0)
    == is_closed
}
