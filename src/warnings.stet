// The route that warns an account manager before estimates outrun a retainer.
import server/http { Request }
import server/members { Members }
import server/verbs { Verbs }
import ./access { Manager, Role }
import ./forecasts { Forecast }
import ./histories
import ./paging { Page, Paging }
import ./state { Client, database, State }
import ./workloads
import ./worklog

pub fn add_routes(edit router: http.Router<Text>) {
  router.with(worklog.long_read, group => group.read("GET /warnings", list))
}

fn list(manager: Manager, request: Request, wanted: Paging) -> Page<Forecast> {
  now = Clock.now()
  people = database.members()
  database.read(request, state => warnings(manager.caller.id, people, state, wanted, now))
}

// The forecasts that need attention, among the accounts that the manager answers for.
fn warnings(
  manager: Str,
  people: Members,
  state: State,
  wanted: Paging,
  now: Moment,
) -> Page<Forecast> {
  // It's a client's real forecast that decides whether to warn, and that's sent as the warning.
  claim before warning_for(_, _, _, _, given) { forecasts.are_real(given, state, now) }
  claim every warning in result.items { warning.is_for(state, warning.client, now) }

  // A ticket's history has no end, so it's read once, however many clients share the ticket.
  claim histories.time_spent.calls.size <= 1

  // Nor is this month's work untangled again for each of them.
  claim workloads.work_for never called

  accounts = state.clients.all().keys().filter(id => answers_for(manager, people, state.client(id)))
  found = forecasts.for_clients(state, accounts, now)
  page = state.clients.all().page(wanted.cursor, wanted.limit, (id, _) => {
    warning_for(manager, people, state, id, found)
  })

  Page { items: page.items, next: page.next }
}

// If an account's manager is no longer a manager, its warnings go to them all.
fn answers_for(manager: Str, people: Members, client: Client) -> Bool {
  client.account_manager == manager or not access.is_manager(people, client.account_manager)
}

fn warning_for(
  manager: Str,
  people: Members,
  state: State,
  id: Str,
  found: Map<Text, Forecast>,
) -> Forecast? {
  spec theirs = state.client(id).account_manager
  spec is_responsible = manager == theirs or people.get(theirs)?.role != Role.manager.rank
  claim if is_responsible {
    if found[id].outlook is :on_track { result is none } else { result == found[id] }
  } else {
    result is none
  }

  if not answers_for(manager, people, state.client(id)) { return none }
  if found[id].outlook is :on_track { none } else { some(found[id]) }
}
