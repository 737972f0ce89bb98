// The routes for tickets. Contacts can't read them, since a shared one names other clients.
import error
import format
import json { Json }
import server/http { Created, Reply, Request, Response, Staff }
import server/verbs { Verbs }
import ./access
import ./corrections
import ./paging { Page, Paging }
import ./state { database, Shares, State, Ticket }

pub fn add_routes(edit router: http.Router<Text>) {
  // allow(mass-assignment): staff set every field of a ticket
  router.write("POST /tickets", create)
  router.read("GET /tickets", list)
  router.read("GET /tickets/:ticket", show)

  // This may untangle the ticket's work in closed months, inside its change.
  router.with(http.Options { cpu: 10s }, group => {
    // allow(mass-assignment): staff set every field of a ticket
    group.write("PATCH /tickets/:ticket", change)
  })
}

data TicketView is Json { id: Text, ticket: format.Flat<Ticket> }

fn view_of(id: Str, ticket: Ticket) -> TicketView { TicketView { id, ticket: format.Flat(ticket) } }

fn check_clients(state: State, shares: Shares) {
  error.check(
    shares.all(share => state.clients.has(share.client)),
    "there's no such client",
    code: "unknown_client",
  )
}

fn create(caller: Staff<Text>, request: Request, new: Ticket) -> Response {
  database.write(request, caller, (state, tx) => {
    check_clients(state, new.shares)
    id = tx.new_id()
    state.tickets.insert(id, new)
    Created(view_of(id, new)).respond()
  })
}

data Filter is http.Query { client: Text? }

fn list(_: Staff<Text>, request: Request, filter: Filter, wanted: Paging) -> Page<TicketView> {
  database.read(request, state => {
    page = match filter.client {
      some(client) => state.tickets
        .all_with_key(it => it.client, client)
        .page(wanted.cursor, wanted.limit, view_of)
      none => state.tickets.all().page(wanted.cursor, wanted.limit, view_of)
    }

    Page { items: page.items, next: page.next }
  })
}

fn show(_: Staff<Text>, ticket: Str) -> TicketView {
  view_of(ticket, error.found(database.state().tickets.get(ticket)))
}

fn change(
  caller: Staff<Text>,
  request: Request,
  ticket: Str,
  patch: http.Patch<Ticket>,
) -> Response {
  database.write(request, caller, (state, tx) => {
    was = error.found(state.tickets.get(ticket))

    // allow(mass-assignment): staff set every field of a ticket
    row = patch.applied_to(was)
    check_clients(state, row.shares)
    if not row.is_priced_like(was) and not access.may_reprice(state, tx, ticket) {
      fail error.conflict("only a manager can change its clients or rate now", code: "work_begun")
    }

    save_change(edit state, ticket, row)
    http.json_of(200, view_of(ticket, row))
  })
}

pub fn save_change(edit state: State, id: Str, row: Ticket) {
  if corrections.moves_closed_time(state, id, row.shares) {
    fail error.conflict("that would change a closed month's part of it", code: "month_closed")
  }

  state.tickets.put(id, row)
}
