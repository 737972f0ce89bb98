// Who may do what. A handler's first parameter names the least role that may call it.
import error
import server/http { SignedIn, Staff }
import server/members { Members }
import server/saved_state { Tx }
import server/verbs
import ./state { Client, State, Timer }

// An `outsider` doesn't work for the agency. `rank` is the role that the account library stores.
pub table Role | rank: Int {
  outsider     | 0
  staff        | 1
  manager      | 2
}

pub type Manager = verbs.HasRole<Text, 2>

pub fn is_manager(people: Members, person: Str) -> Bool {
  people.get(person)?.role == Role.manager.rank
}

pub fn may_see(state: State, caller: SignedIn<Text>, client_id: Str) -> Bool {
  caller.role >= Role.staff.rank or state.contacts.has((client_id, caller.id))
}

// A client that the caller may not see gets 404, as if it didn't exist.
pub fn client(state: State, caller: SignedIn<Text>, id: Str) -> Client {
  claim succeeds
    == (state.clients.has(id) and (caller.role >= 1 or state.contacts.has((id, caller.id))))

  error.found(if may_see(state, caller, id) { state.clients.get(id) } else { none })
}

// Whether the caller may see and change this person's timers.
pub fn keeps_time_for(caller: Staff<Text>, person: Str) -> Bool {
  caller.id == person or caller.role >= Role.manager.rank
}

pub fn timer(state: State, caller: Staff<Text>, id: Str) -> Timer {
  found = error.found(state.timers.get(id))
  if not keeps_time_for(caller, found.person) { fail error.not_found() }
  found
}

// Whether the caller may change the clients or the rush flag of this ticket.
pub fn may_reprice(state: State, tx: Tx, ticket_id: Str) -> Bool {
  tx.role >= Role.manager.rank or not state.has_timers(ticket_id)
}

// Nobody who works for the agency may consent, even if they're listed as a contact.
pub fn may_consent(state: State, tx: Tx, client_id: Str) -> Bool {
  tx.role == Role.outsider.rank and state.contacts.has((client_id, tx.user_id))
}
