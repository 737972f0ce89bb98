// The routes for who works at the agency. Anyone may sign up, but is an outsider, and sees nothing,
// until a manager gives them a role or makes them a client's contact.
import error
import json { Json }
import server/http { Request, Response, SignedIn }
import server/members { Member }
import server/verbs { Verbs }
import ./access { Manager, Role }
import ./paging { Page, Paging }
import ./state { database }

pub fn add_routes(edit router: http.Router<Text>) {
  router.read("GET /me", show_self)
  router.read("GET /people", list)
  router.write("PUT /people/:person/role", change_role)
}

data PersonView is Json { id: Text, name: Text, role: Role }

fn view_of(member: Member) -> PersonView {
  role = Role.all.first_where(each => each.rank == member.role) else panic("every rank is a Role's")
  PersonView { id: member.id, name: member.name, role }
}

fn show_self(caller: SignedIn<Text>) -> PersonView {
  view_of(error.found(database.members().get(caller.id)))
}

fn list(_: Manager, wanted: Paging) -> Page<PersonView> {
  page = database.members().list(wanted.cursor, wanted.limit)
  Page { items: page.items.map(view_of), next: page.next }
}

data NewRole is Json { role: Role }

fn change_role(manager: Manager, request: Request, person: Str, new: NewRole) -> Response {
  database.write(request, manager.caller, (state, tx) => {
    member = error.found(tx.members.get(person))

    // This way the agency always has a manager left.
    if person == tx.user_id {
      fail error.conflict("you can't change your own role", code: "own_role")
    }

    // A role would show them every other client.
    if new.role is not :outsider and state.contacts.count_by(it => it.person, person) > 0 {
      fail error.conflict("a client's contact can't work for the agency", code: "on_both_sides")
    }

    members.set_role(edit tx, person, new.role.rank, members.allowed_by_app(), database)
    http.json_of(200, PersonView { id: person, name: member.name, role: new.role })
  })
}
