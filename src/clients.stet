// The routes for clients, their contracts and their contacts.
import error
import json { Json }
import time { Date }
import server/http { Created, Reply, Request, Response, SignedIn }
import server/store
import server/verbs { Verbs }
import ./access { Manager, Role }
import ./amendments { Amendment }
import ./billing/calendar { Month }
import ./billing/contracts { Contract }
import ./paging { Page, Paging }
import ./state { Client, Contact, database, month_key, MonthKey, Name, State, ZoneName }

pub fn add_routes(edit router: http.Router<Text>) {
  // allow(mass-assignment): a manager sets every term of a contract
  router.write("POST /clients", create)
  router.read("GET /clients", list)
  router.read("GET /clients/:client", show)
  router.write("PATCH /clients/:client", change)

  // allow(mass-assignment): a manager sets every term of a contract
  router.write("PUT /clients/:client/contracts/:month", amend_contract)
  router.write("PUT /clients/:client/contacts/:person", add_contact)
  router.write("DELETE /clients/:client/contacts/:person", remove_contact)
}

data AmendmentView { from: Month, contract: Contract }

data ClientView is Json {
  id: Text,
  name: Text,
  account_manager: Text,
  time_zone: Text,
  contract: Contract,
  amendments: List<AmendmentView>,
  contacts: List<Text>,
}

fn view_of(state: State, id: Str, client: Client) -> ClientView {
  ClientView {
    id,
    name: client.name,
    account_manager: client.account_manager,
    time_zone: client.time_zone,
    contract: client.first_contract,
    amendments: state.amendments.all().under(id).map(row => {
      AmendmentView { from: row.key().1.year_month(), contract: row.value().contract }
    }),
    contacts: state.contacts.all().under(id).map(row => row.key().1),
  }
}

data NewClient is Json { name: Name, time_zone: ZoneName = "UTC", contract: Contract }

fn create(manager: Manager, request: Request, new: NewClient) -> Response {
  database.write(request, manager.caller, (state, tx) => {
    id = tx.new_id()
    client = Client {
      name: new.name,
      account_manager: tx.user_id,
      time_zone: new.time_zone,
      first_contract: new.contract,
    }

    state.clients.insert(id, client)
    Created(view_of(state, id, client)).respond()
  })
}

fn list(caller: SignedIn<Text>, request: Request, wanted: Paging) -> Page<ClientView> {
  database.read(request, state => {
    page = state.clients.all().page(wanted.cursor, wanted.limit, (id, client) => {
      if access.may_see(state, caller, id) { some(view_of(state, id, client)) } else { none }
    })

    Page { items: page.items, next: page.next }
  })
}

fn show(caller: SignedIn<Text>, request: Request, client: Str) -> ClientView {
  database.read(request, state => view_of(state, client, access.client(state, caller, client)))
}

data Changes is Json { name: Name?, account_manager: Text? }

fn change(manager: Manager, request: Request, client: Str, changes: Changes) -> Response {
  database.write(request, manager.caller, (state, tx) => {
    var row = access.client(state, manager.caller, client)
    if changes.name is some(name) { row.name = name }
    if changes.account_manager is some(person) {
      error.check(
        access.is_manager(tx.members, person),
        "that person isn't a manager",
        code: "not_a_manager",
      )
      row.account_manager = person
    }

    state.clients.put(client, row)
    http.json_of(200, view_of(state, client, row))
  })
}

// Changing a month that has begun would reprice its work, and could lift its cap without consent.
fn amend_contract(
  manager: Manager,
  request: Request,
  client: Str,
  month: Month,
  patch: http.Patch<Contract>,
  body: http.Later<json.Doc>,
) -> Response {
  database.write(request, manager.caller, (state, tx) => {
    row = access.client(state, manager.caller, client)

    // allow(mass-assignment): a manager sets every term of a contract
    contract = patch.applied_to(state.contract(client, month))
    check_not_begun(row, month.first_day(), tx.now)

    key = month_key(client, month)
    named = amendments.named_so_far(state.amendments.get(key)?.named else [], body.read())
    new = [(key.1, Amendment { contract, named })] + amended_after(state, key, contract)
    save_amendments(edit state.amendments, client, row, new, tx.now)
    http.json_of(200, view_of(state, client, row))
  })
}

// Each month is checked, since a proof doesn't know that they begin in order.
fn save_amendments(
  edit saved: store.Table<MonthKey, Amendment>,
  id: Str,
  client: Client,
  new: [(Date, Amendment)],
  now: Moment,
) {
  claim every key: MonthKey {
    identical(saved.row(key), (old saved).row(key))
      or (key.0 == id and not client.has_begun(key.1, now))
  }

  for (first_day, amendment) in new {
    check_not_begun(client, first_day, now)
    saved.put((id, first_day), amendment)
  }
}

// What the client's later amendments become, once this month has this contract.
fn amended_after(state: State, month: MonthKey, contract: Contract) -> List<(Date, Amendment)> {
  var amended = List<(Date, Amendment)>(), terms = contract
  for (key, later) in state.amendments.all().under(month.0).after(month).to_list() {
    terms = later.applied_to(terms)
      else fail error.bad_request("that would make a later month's contract invalid")
    amended.push((key.1, Amendment { ..later, contract: terms }))
  }

  amended
}

fn check_not_begun(client: Client, first_day: Date, now: Moment) {
  if client.has_begun(first_day, now) {
    fail error.conflict("a contract can only change from a future month", code: "month_begun")
  }
}

fn add_contact(manager: Manager, request: Request, client: Str, person: Str) -> Response {
  database.write(request, manager.caller, (state, tx) => {
    _ = access.client(state, manager.caller, client)
    if error.found(tx.members.get(person)).role != Role.outsider.rank {
      fail error.conflict("the agency's own people can't be contacts", code: "on_both_sides")
    }

    if not state.contacts.has((client, person)) {
      state.contacts.insert((client, person), Contact { added_by: tx.user_id })
    }

    http.empty(204)
  })
}

fn remove_contact(manager: Manager, request: Request, client: Str, person: Str) -> Response {
  database.write(request, manager.caller, (state, _) => {
    _ = error.found(state.contacts.get((client, person)))
    state.contacts.remove((client, person))
    http.empty(204)
  })
}
