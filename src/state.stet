// The stored data, and the rules that every change to it has to pass.
import server/saved_state { Tx }
import server/store
import ./access { Role }

pub type Name = Text where not it.is_blank() and it.size <= 200, "must be 1 to 200 bytes"

pub data Client { name: Name, account_manager: Text }

pub data State { clients: store.Table<Text, Client> = store.Table() }
pub State is store.Tables

pub const database = saved_state.Database<State>.new()

pub State is saved_state.Stored {
  keeps_members = true

  fn rules(before: State, after: State, edit tx: Tx) {
    State { clients } = after
    is_manager = tx.role >= Role.manager.rank

    tx.guard_rule(
      "only a manager changes a client",
      clients.all_changes(before.clients, (_, _, _) => is_manager),
    )
  }
}
