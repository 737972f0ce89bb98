// The route that shows where a person's time went, before any rounding.
import error
import json { Json }
import zone { Zone }
import server/http { Request, Staff }
import server/verbs { Verbs }
import ./access
import ./billing/calendar { Month }
import ./billing/overlaps { Stretch }
import ./billing/sharing { client_seconds, Scrap, ticket_seconds }
import ./billing/spans { Second, Span }
import ./billing/stakes { Stake }
import ./state { database, Shares, State }
import ./worklog
import ./worktime { dealt_to_client }

pub fn add_routes(edit router: http.Router<Text>) {
  router.with(worklog.long_read, group => {
    group.read("GET /people/:person/timesheets/:month", show)
  })
}

data Timesheet is Json { worked_seconds: Int = 0, seconds_by_client: Map<Text, Int> = Map() }

// A person works for clients in many time zones, so their month is in UTC.
fn show(caller: Staff<Text>, request: Request, person: Str, month: Month) -> Timesheet {
  if not access.keeps_time_for(caller, person) { fail error.forbidden() }
  _ = error.found(database.members().get(person))
  (window, now) = (calendar.span_of(Zone.new_utc(), month), Clock.now().seconds())
  database.read(request, state => timesheet(state, person, window, now))
}

fn timesheet(state: State, person: Str, window: Span, now: Second) -> Timesheet {
  claim result.is_right(state, person, window.from, window.to, now)

  var sheet = Timesheet {}
  for day in window.first_day()..window.end_day() {
    invariant sheet.is_right(state, person, window.from, window.start_of_day(day), now)

    stretches = worklog.stretches_on(state, person, day, window, now)
    for i, stretch in stretches {
      invariant sheet.is_right(
        state,
        person,
        window.from,
        overlaps.reached(stretches, i, window.on_day(day)),
        now,
      )

      sheet.add_stretch(state, stretch)
      proof worktime.steady_work_adds_up(
        state, person, stretch.tickets, window.from, stretch.span.from, stretch.span.to, now,
      )
      prove every client: Text {
        sheet.seconds_of(client)
          == worktime.seconds_for_client(state, person, client, window.from, stretch.span.to, now)
      } by {
        worktime.steady_time_adds_up(
          state, person, client, stretch.tickets, window.from, stretch.span.from, stretch.span.to,
          now,
        )
      }
    }
  }

  sheet
}

// Whether it has each second of from..to that the person worked, under the client who pays for it.
spec fn Timesheet.is_right(
  self,
  state: State,
  person: Str,
  from: Int,
  to: Int,
  now: Second,
) -> Bool {
  @worked_seconds == worktime.seconds_worked(state, person, from, to, now)
    and @assigned() == @worked_seconds
    and every client: Text {
      @seconds_of(client) == worktime.seconds_for_client(state, person, client, from, to, now)
    }
}

spec fn Timesheet.assigned(self) -> Int { @seconds_by_client.values().sum() }

spec fn Timesheet.seconds_of(self, client: Str) -> Int { @seconds_by_client.get(client) else 0 }

fn Timesheet.add_stretch(edit self, state: State, stretch: Stretch) {
  spec seconds = if stretch.tickets.is_empty() { 0 } else { stretch.span.seconds() }
  claim @worked_seconds == old @worked_seconds + seconds
  claim @assigned() == (old self).assigned() + seconds
  claim every client: Text {
    @seconds_of(client)
      == (old self).seconds_of(client) + dealt_to_client(
        state, client, stretch.tickets, stretch.tickets.size, stretch.span.from, stretch.span.to,
      )
  }

  scraps = sharing.scraps_of(stretch)
  for i, scrap in scraps {
    invariant every client: Text {
      @seconds_of(client)
        == (old self).seconds_of(client)
          + dealt_to_client(state, client, stretch.tickets, i, stretch.span.from, stretch.span.to)
    }

    @add_scrap(scrap, state.ticket(stretch.tickets[i]).shares)
  }

  if not stretch.tickets.is_empty() { @worked_seconds += stretch.span.seconds() }
}

fn Timesheet.add_scrap(edit self, scrap: Scrap, shares: Shares) {
  claim @assigned() == (old self).assigned() + ticket_seconds(scrap)
  claim every client: Text {
    @seconds_of(client)
      == (old self).seconds_of(client) + part_added_so_far(client, scrap, shares, shares.size)
  }

  proof sharing.sharing_is_fair(scrap, shares, 0)
  prove shares.all_distinct(share => share.client)
  for at, share in shares {
    invariant @assigned()
      == (old self).assigned() + range_list(0, at).sum(i => client_seconds(scrap, shares, i))
    invariant every client: Text {
      @seconds_of(client)
        == (old self).seconds_of(client) + part_added_so_far(client, scrap, shares, at)
    }

    @seconds_by_client.get_or_insert(share.client, 0) += scrap.seconds_for(
      Stake { shares, at }.hand()
    )
  }
}

// The client's part of the scrap, if they're among the first `count` shares.
spec fn part_added_so_far(client: Str, scrap: Scrap, shares: Shares, count: Int) -> Int {
  at = shares.find_where(share => share.client == client) else return 0
  if at < count { client_seconds(scrap, shares, at) } else { 0 }
}
