// The route that shows where a person's time went, before any rounding.
import error
import json { Json }
import zone { Zone }
import server/http { Request, Staff }
import server/verbs { Verbs }
import ./access
import ./billing/calendar { Month }
import ./billing/sharing
import ./billing/spans { Second, Span }
import ./billing/stakes { Stake }
import ./state { database, State }
import ./worklog

pub fn add_routes(edit router: http.Router<Text>) {
  router.with(worklog.long_read, group => {
    group.read("GET /people/:person/timesheets/:month", show)
  })
}

// `seconds_by_client` adds up to `worked_seconds`.
data Timesheet is Json { worked_seconds: Int = 0, seconds_by_client: Map<Text, Int> = Map() }

// A person works for clients in many time zones, so their month is in UTC.
fn show(caller: Staff<Text>, request: Request, person: Str, month: Month) -> Timesheet {
  if not access.keeps_time_for(caller, person) { fail error.forbidden() }
  _ = error.found(database.members().get(person))
  (window, now) = (calendar.span_of(Zone.new_utc(), month), Clock.now().seconds())
  database.read(request, state => timesheet(state, person, window, now))
}

fn timesheet(state: State, person: Str, window: Span, now: Second) -> Timesheet {
  var sheet = Timesheet {}
  for stretch in worklog.stretches(state, person, window, now) {
    if not stretch.tickets.is_empty() { sheet.worked_seconds += stretch.span.seconds() }
    for i, scrap in sharing.scraps_of(stretch) {
      shares = state.ticket(stretch.tickets[i]).shares
      for at, share in shares {
        sheet.seconds_by_client.get_or_insert(share.client, 0) += scrap.seconds_for(Stake {
          shares,
          at,
        })
      }
    }
  }

  sheet
}
