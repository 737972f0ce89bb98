import ./billing/contracts { Contract }
import ./model { Customer, Entry, Instant, Landmark, Terms, World }

// This shows that real restarts meet the proof's conditions, and that its calls return.
test "a restart across the end of a day or a month changes no statement" {
  start = Instant { landmark: each(Landmark.all), offset: -1_800 }
  terms = Terms {
    first: Contract {
      retainer_minutes: 10,
      join_gap_minutes: 0,
      minimum_minutes: 30,
      shared_work: :rounded,
    },
    amendment: none,
  }

  entries = [model.Job.d, :b].map(job => Entry { person: :sam, job, start, length: :running })
  var state = World { entries, terms: [terms, terms, terms], now: start }.state()

  stop = model.origin + start.at() + 1_770
  restart = Restart { id: "0", new_id: "new", stop, start: stop + each(0, 1, 60) }
  (client, month) = (each(Customer.all).name, each(model.october, model.november))
  expect a_restart_changes_no_statement(edit state, restart, client, month, stop + 600)
  expect state.timers.get("new")?.from == stop
}
