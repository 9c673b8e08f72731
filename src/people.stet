// The treasurer's routes for the people of the parish. Nobody signs up by themselves, since a
// stranger could then take a giver's name and be sent their feed.
import error
import json { Json }
import server/auth
import server/http { Request, Response, Staff }
import server/members
import server/password_reset
import server/saved_state { Tx }
import server/verbs { Verbs }
import ./paging { Page, Wanted }
import ./state { database, treasurer_role }

pub fn add_routes(edit router: http.Router<Text>) {
  router.read("GET /people", list)
  router.write("POST /people", add)
  router.write("POST /people/:id/invitation", invite_again)
  router.write("PUT /treasurers/:id", appoint_treasurer)
  router.write("DELETE /treasurers/:id", dismiss_treasurer)
}

data Person is Json { id: Text, name: Text, is_treasurer: Bool, has_joined: Bool }

fn person_of(member: members.Member) -> Person {
  is_treasurer = member.role >= treasurer_role
  Person { id: member.id, name: member.name, is_treasurer, has_joined: not member.invited }
}

fn list(_: Staff<Text>, wanted: Wanted) -> Page<Person> {
  page = database.members().list(wanted.from, wanted.limit)
  Page { items: page.items.map(member => person_of(member)), next: page.next }
}

data NewPerson is Json { name: Text }

fn add(treasurer: Staff<Text>, request: Request, new: NewPerson) -> Response {
  code = auth.new_token()
  response = database.write(request, treasurer, (state, tx) => {
    // The library would invite the first of them again, and so merge two people who share a name.
    if tx.members.by_name(new.name) is not none {
      fail error.conflict("Someone already has that name.", code: "taken")
    }

    permission = members.as_staff(treasurer)
    member = password_reset.invite_by_hand(edit tx, new.name, code, permission, database)
    state.note_invitation(tx, member.id)
    http.json_of(201, person_of(member))
  })

  response.with_token("code", code)
}

// This is for a lost code or a forgotten password. It ends the person's sessions and old code.
fn invite_again(treasurer: Staff<Text>, request: Request, id: Str) -> Response {
  code = auth.new_token()
  response = database.write(request, treasurer, (state, tx) => {
    name = error.found(tx.members.get(id)).name
    permission = members.as_staff(treasurer)
    members.set_password(edit tx, id, members.no_password(), permission, database)
    member = password_reset.invite_by_hand(edit tx, name, code, permission, database)
    state.note_invitation(tx, member.id)
    http.json_of(201, person_of(member))
  })

  response.with_token("code", code)
}

fn appoint_treasurer(treasurer: Staff<Text>, request: Request, id: Str) -> Response {
  database.write(request, treasurer, (_, tx) => {
    // Until they've joined, whoever finds their code would get the role.
    if error.found(tx.members.get(id)).invited {
      fail error.conflict("They have to join first.", code: "not_joined")
    }

    set_role_of_another(edit tx, id, treasurer_role)
  })
}

fn dismiss_treasurer(treasurer: Staff<Text>, request: Request, id: Str) -> Response {
  database.write(request, treasurer, (state, tx) => {
    state.end_invitations_from(id)
    set_role_of_another(edit tx, id, 0)
  })
}

// Nobody sets their own role, so the parish always has a treasurer.
fn set_role_of_another(edit tx: Tx, id: Str, role: Int) -> Response {
  if id == tx.user_id {
    fail error.conflict("Another treasurer has to do that.", code: "own_role")
  }

  members.set_role(edit tx, id, role, members.allowed_by_app(), database)
  http.empty(204)
}
