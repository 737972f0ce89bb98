// Who may do what. A handler's first parameter names the least role that may call it.
import error
import server/http { SignedIn }
import server/saved_state { Tx }
import server/verbs
import ./state { Client, State }

// An `outsider` doesn't work for the agency. `rank` is the role that the account library stores.
pub table Role | rank: Int {
  outsider     | 0
  staff        | 1
  manager      | 2
}

pub type Manager = verbs.HasRole<Text, 2>

pub fn is_manager(tx: Tx, person: Str) -> Bool { tx.members.get(person)?.role == Role.manager.rank }

pub fn may_see(state: State, caller: SignedIn<Text>, client_id: Str) -> Bool {
  caller.role >= Role.staff.rank or state.contacts.has((client_id, caller.id))
}

// A client that the caller may not see gets 404, as if it didn't exist.
pub fn client(state: State, caller: SignedIn<Text>, id: Str) -> Client {
  error.found(if may_see(state, caller, id) { state.clients.get(id) } else { none })
}
