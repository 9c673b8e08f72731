// The routes for purposes, and for the leaders of their committees.
import json { Json }
import server/http { Created, Reply, Request, Response, SignedIn, Staff }
import server/verbs { Verbs }
import ./paging { Page, Wanted }
import ./state { database, Purpose, PurposeName }

pub fn add_routes(edit router: http.Router<Text>) {
  router.write("POST /purposes", add)
  router.read("GET /purposes", list)
  router.read("GET /purposes/:id/leaders", list_leaders)
  router.write("PUT /purposes/:id/leaders/:person", appoint_leader)
  router.write("DELETE /purposes/:id/leaders/:person", dismiss_leader)
}

data NewPurpose is Json { name: PurposeName }
data PurposeReply is Json { id: Text, name: Text }

fn add(treasurer: Staff<Text>, request: Request, new: NewPurpose) -> Response {
  database.write(request, treasurer, (state, tx) => {
    id = state.add_purpose(edit tx, Purpose { name: new.name })
    Created(PurposeReply { id, name: new.name }).respond()
  })
}

fn list(_: SignedIn<Text>, request: Request, wanted: Wanted) -> Page<PurposeReply> {
  database.read(request, state => {
    state.list_purposes(wanted).map(((id, purpose)) => PurposeReply { id, name: purpose.name })
  })
}

// ## Leaders

data LeaderReply is Json { person: Text, since: Moment }

fn list_leaders(
  treasurer: Staff<Text>,
  request: Request,
  id: Str,
  wanted: Wanted,
) -> Page<LeaderReply> {
  database.read(request, state => {
    leaders = state.leaders_of(treasurer, id, wanted)
    leaders.map(((person, leader)) => LeaderReply { person, since: leader.since })
  })
}

fn appoint_leader(treasurer: Staff<Text>, request: Request, id: Str, person: Str) -> Response {
  database.write(request, treasurer, (state, tx) => {
    state.appoint_leader(tx, id, person)
    http.empty(204)
  })
}

fn dismiss_leader(treasurer: Staff<Text>, request: Request, id: Str, person: Str) -> Response {
  database.write(request, treasurer, (state, tx) => {
    state.dismiss_leader(tx, id, person)
    tx.withhold_stored_responses(person)
    http.empty(204)
  })
}
