// The routes for starting, stopping and correcting timers.
import error
import json { Json }
import server/http { Created, Reply, Request, Response, Staff }
import server/verbs { Verbs }
import ./access
import ./billing/calendar
import ./billing/spans { Second }
import ./paging { Page, Paging }
import ./state { database, longest_timer, restart_grace, State, Timer }

pub fn add_routes(edit router: http.Router<Text>) {
  router.write("POST /tickets/:ticket/start", start)
  router.write("POST /timers/:timer/stop", stop)
  router.write("POST /timers", add_past)
  router.write("PUT /timers/:timer", correct)
  router.write("DELETE /timers/:timer", delete)
  router.read("GET /people/:person/timers", list)
  router.read("GET /timers/running", list_running)
}

data TimerView { id: Text, person: Text, ticket: Text, from: Moment, to: Moment? }
TimerView is Json { writes_null = true }

fn view_of(id: Str, timer: Timer) -> TimerView {
  Timer { person, ticket, from, to, .. } = timer
  TimerView {
    id,
    person,
    ticket,
    from: Moment.from_seconds(from),
    to: to.map(end => Moment.from_seconds(end)),
  }
}

fn start(caller: Staff<Text>, request: Request, ticket: Str) -> Response {
  database.write(request, caller, (state, tx) => {
    _ = error.found(state.tickets.get(ticket))
    id = tx.new_id()
    timer = save_start(edit state, id, tx.user_id, ticket, tx.now.seconds())
    Created(view_of(id, timer)).respond()
  })
}

pub fn save_start(edit state: State, id: Str, person: Str, ticket: Str, now: Second) -> Timer {
  timer = Timer { person, ticket, from: starting_second(state, person, ticket, now), to: none }
  state.timers.insert(id, timer)
  timer
}

// An immediate restart begins where the last timer stopped. If it left a gap, however short, the
// person's other running tickets would get all of that time, and their charges could rise.
fn starting_second(state: State, person: Str, ticket: Str, now: Second) -> Second {
  claim fails == has_timer_to(state, person, ticket, none)

  // It's the latest stop in the last minute, or else the latest end that was written by hand, or
  // else now.
  claim if succeeds {
    result == now or (now - 60 <= result <= now and has_timer_to(state, person, ticket, result))
  }

  claim if succeeds {
    every second: Second {
      if now - 60 <= second <= now and has_stop_at(state, person, ticket, second) {
        second <= result and has_stop_at(state, person, ticket, result)
      }
    }
  }

  claim if succeeds and not has_stop_at(state, person, ticket, result) {
    every second: Second {
      if now - 60 <= second <= now and has_timer_to(state, person, ticket, second) {
        second <= result and has_timer_to(state, person, ticket, result)
      }
    }
  }

  recent =
    state.timers_near(person, now - restart_grace, now).filter(timer => timer.ticket == ticket)
  if recent.any(timer => timer.to is none) {
    fail error.conflict("your timer for this ticket is already running", code: "already_running")
  }

  stopped = recent.filter(timer => timer.was_stopped)
  prove every timer in stopped {
    if timer.to is some(end) { has_stop_at(state, person, ticket, end) }
  }

  prove every second: Second {
    if now - 60 <= second <= now and has_stop_at(state, person, ticket, second) {
      any timer in stopped { timer.to == second }
    }
  }

  latest_end(stopped, now) else latest_end(recent, now) else now
}

// The last time that one of these ended, if that's recent enough for a restart.
fn latest_end(timers: [Timer], now: Second) -> Second? {
  claim if result is some(end) {
    now - 60 <= end <= now and any timer in timers { timer.to == end }
  }

  claim every timer in timers {
    if timer.to is some(end) and now - 60 <= end <= now { result is some(latest) and end <= latest }
  }

  timers.filter_map(timer => timer.to).filter(end => now - restart_grace <= end <= now).max()
}

pub spec fn has_stop_at(state: State, person: Str, ticket: Str, second: Second) -> Bool {
  any id: Text {
    state.timers.row(id) is some(timer)
      and timer.person == person
      and timer.ticket == ticket
      and timer.to == second
      and timer.was_stopped
  }
}

// Whether the person has a timer on the ticket that ended then, or with none, that's running.
pub spec fn has_timer_to(state: State, person: Str, ticket: Str, to: Second?) -> Bool {
  any id: Text {
    state.timers.row(id) is some(timer)
      and timer.person == person
      and timer.ticket == ticket
      and timer.to == to
  }
}

// Stopping a timer again changes nothing.
fn stop(caller: Staff<Text>, request: Request, timer: Str) -> Response {
  database.write(request, caller, (state, tx) => {
    was = access.timer(state, caller, timer)
    http.json_of(200, view_of(timer, save_stop(edit state, timer, was, tx.now.seconds())))
  })
}

pub fn save_stop(edit state: State, id: Str, was: Timer, now: Second) -> Timer {
  if was.to is not none { return was }
  span = was.span(now)
  if span.seconds() > longest_timer {
    fail error.conflict(
      "this timer has run for over a day, so correct it to when the work ended",
      code: "too_long",
    )
  }

  stopped = Timer { ..was, to: span.to, was_stopped: true }
  state.timers.put(id, stopped)
  stopped
}

data PastWork is Json { ticket: Text, from: Moment, to: Moment }

fn PastWork.to_timer(self, state: State, person: Str, now: Moment) -> Timer {
  error.check(state.tickets.has(@ticket), "there's no such ticket", code: "unknown_ticket")
  from = error.check_field("from", Second.of(@from.seconds()), "is out of range")
  to = error.check_field("to", Second.of(@to.seconds()), "is out of range")
  error.check(
    from >= calendar.first_billable_second,
    "no statement goes back that far",
    code: "too_early",
  )
  error.check(from < to, "work has to end after it begins", code: "out_of_order")
  error.check(to <= now.seconds(), "work can't end in the future", code: "in_future")
  error.check(to - from <= longest_timer, "a timer can't be longer than a day", code: "too_long")
  Timer { person, ticket: @ticket, from, to }
}

fn add_past(caller: Staff<Text>, request: Request, work: PastWork) -> Response {
  database.write(request, caller, (state, tx) => {
    (id, timer) = (tx.new_id(), work.to_timer(state, tx.user_id, tx.now))
    state.timers.insert(id, timer)
    Created(view_of(id, timer)).respond()
  })
}

fn correct(caller: Staff<Text>, request: Request, timer: Str, work: PastWork) -> Response {
  database.write(request, caller, (state, tx) => {
    was = access.timer(state, caller, timer)
    written = work.to_timer(state, was.person, tx.now)
    keeps_stop = was.was_stopped and (written.ticket, written.to) == (was.ticket, was.to)
    corrected = Timer { ..written, was_stopped: keeps_stop }
    state.timers.put(timer, corrected)
    http.json_of(200, view_of(timer, corrected))
  })
}

fn delete(caller: Staff<Text>, request: Request, timer: Str) -> Response {
  database.write(request, caller, (state, _) => {
    _ = access.timer(state, caller, timer)
    state.timers.remove(timer)
    http.empty(204)
  })
}

// The newest come first.
fn list(caller: Staff<Text>, request: Request, person: Str, wanted: Paging) -> Page<TimerView> {
  if not access.keeps_time_for(caller, person) { fail error.forbidden() }
  database.read(request, state => {
    rows = state.timers.all_by(it => it.person).under(person).reversed()
    page = rows.page(wanted.cursor, wanted.limit, view_of)
    Page { items: page.items, next: page.next }
  })
}

fn list_running(caller: Staff<Text>, request: Request, wanted: Paging) -> Page<TimerView> {
  database.read(request, state => {
    page = state.timers.all_by(it => it.running).page(wanted.cursor, wanted.limit, (id, timer) => {
      if access.keeps_time_for(caller, timer.person) { some(view_of(id, timer)) } else { none }
    })

    Page { items: page.items, next: page.next }
  })
}
