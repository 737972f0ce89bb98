import ./billing/contracts { Contract }
import ./model { Entry, Instant, Job, Terms, World }

// This shows that a real correction is accepted, and that the proof's calls return.
test "correcting a ticket changes nothing for the client whose work overlapped it" {
  start = Instant { landmark: :berlin_goes_back, offset: 0 }
  terms = Terms { first: Contract { retainer_minutes: 10, rush_percent: 150 }, amendment: none }
  entries = [Job.a, Job.b].map(job => Entry { person: :sam, job, start, length: :a_day_less(0) })
  var state = World { entries, terms: [terms, terms, terms], now: start }.state()

  (corrected, month) = (state.ticket("c"), each(model.october, model.november))
  expect a_correction_changes_no_other_statement(
    edit state,
    "b",
    corrected,
    "acme",
    month,
    model.origin,
  )
}
