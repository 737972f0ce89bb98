// Proves that stopping and immediately restarting a timer changes no charge. Nothing calls this.
import ./billing/calendar { Month }
import ./billing/spans { Second }
import ./state { State }
import ./statements { statement }
import ./timers
import ./worktime { is_timing }

// The timer `id` is stopped at `stop`, and `new_id` is started at `start`.
pub data Restart { id: Text, new_id: Text, stop: Second, start: Second }
  where stop <= start <= stop + 60

// Both steps are accepted, and from then on, every statement is just what it would have been if the
// timer had been left running.
pub fn a_restart_changes_no_statement(
  edit state: State,
  restart: Restart,
  client: Str,
  month: Month,
  now: Second,
) -> Bool {
  proved require restart.is_possible(state) and restart.start <= now and state.clients.has(client)
  claim succeeds and result

  spec unbroken = state
  before = statement(state, client, month, now)
  was = state.timers.get(restart.id) else return false
  first = timers.save_stop(edit state, restart.id, was, restart.stop)
  prove state.timers.row(restart.id) == first and first.to == restart.stop
  rest = timers.save_start(edit state, restart.new_id, was.person, was.ticket, restart.start)

  // The two timers meet, so between them they cover the same seconds as the unbroken one.
  prove rest.from == restart.stop
  prove every person: Text {
    every ticket: Text {
      every second: Second {
        is_timing(state, person, ticket, second, now)
          == is_timing(unbroken, person, ticket, second, now)
      }
    }
  }

  after = statement(state, client, month, now)
  proof statements.statements_agree(state, unbroken, after, before, client, month, now)
  after == before
}

// The timer has run for at most a day, and the person's others on its ticket have ended, none by
// a later stop. A stop changes no other row, so what's saved during the pause counts as there
// before it.
spec fn Restart.is_possible(self, state: State) -> Bool {
  timer = state.timers.row(@id) else return false
  timer.to is none
    and timer.from <= @stop <= timer.from + 86_400
    and state.timers.row(@new_id) is none
    and every id: Text {
      if id != @id
          and state.timers.row(id) is some(other)
          and other.person == timer.person
          and other.ticket == timer.ticket {
        other.to is some(end) and (end <= @stop or not other.was_stopped)
      }
    }
}
