// The routes for clients.
import json { Json }
import server/http { Created, Reply, Request, Response }
import server/verbs { Verbs }
import ./access { Manager }
import ./state { Client, database, Name }

pub fn add_routes(edit router: http.Router<Text>) { router.write("POST /clients", create) }

data NewClient is Json { name: Name }
data ClientView is Json { id: Text, name: Text, account_manager: Text }

fn create(manager: Manager, request: Request, new: NewClient) -> Response {
  database.write(request, manager.caller, (state, tx) => {
    id = tx.new_id()
    state.clients.insert(id, Client { name: new.name, account_manager: tx.user_id })
    Created(ClientView { id, name: new.name, account_manager: tx.user_id }).respond()
  })
}
