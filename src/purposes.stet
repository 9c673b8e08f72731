// The routes for purposes, their totals, their closing and their committees' leaders.
import json { Json }
import server/http { Created, Reply, Request, Response, SignedIn, Staff }
import server/verbs { Verbs }
import ./money { Money }
import ./paging { Page, Wanted }
import ./state { database, FundTotals, long_change, NewPurposeName, News, Purpose, State }

pub fn add_routes(edit router: http.Router<Text>) {
  router.write("POST /purposes", add)
  router.read("GET /purposes", list)
  router.read("GET /general", show_general)
  router.with(long_change, group => group.write("PUT /purposes/:id/closing", close))
  router.write("DELETE /purposes/:id/closing", reopen)
  router.read("GET /purposes/:id/leaders", list_leaders)
  router.write("PUT /purposes/:id/leaders/:person", appoint_leader)
  router.write("DELETE /purposes/:id/leaders/:person", dismiss_leader)
}

data NewPurpose is Json { name: NewPurposeName }

pub data PurposeReply is Json {
  id: Text,
  name: Text,
  closed: Bool,
  spent: Money,
  reserved: FundTotals,
}

fn reply_for(state: State, id: Str, purpose: Purpose) -> PurposeReply {
  PurposeReply {
    id,
    name: purpose.name,
    closed: purpose.is_closed,
    spent: state.spent_on(id),
    reserved: state.fund_totals(id),
  }
}

fn add(treasurer: Staff<Text>, request: Request, new: NewPurpose) -> Response {
  database.write(request, treasurer, (state, tx) => {
    (id, purpose) = state.add_purpose(edit tx, new.name)
    Created(reply_for(state, id, purpose)).respond()
  })
}

fn list(_: SignedIn<Text>, request: Request, wanted: Wanted) -> Page<PurposeReply> {
  database.read(request, state => page(state, wanted))
}

// privacy.stet covers this, so keep any logic here and out of the handler.
pub fn page(state: State, wanted: Wanted) -> Page<PurposeReply> {
  state.list_purposes(wanted).map(((id, purpose)) => reply_for(state, id, purpose))
}

fn show_general(_: SignedIn<Text>, request: Request) -> FundTotals {
  database.read(request, state => state.general_totals())
}

// ## Closing

data Closing is Json { news: News }

fn close(treasurer: Staff<Text>, request: Request, id: Str, closing: Closing) -> Response {
  database.write(request, treasurer, (state, tx) => {
    purpose = state.close_purpose(tx, id, closing.news)
    http.json_of(200, reply_for(state, id, purpose))
  })
}

fn reopen(treasurer: Staff<Text>, request: Request, id: Str) -> Response {
  database.write(request, treasurer, (state, tx) => {
    purpose = state.reopen_purpose(tx, id)
    http.json_of(200, reply_for(state, id, purpose))
  })
}

// ## Leaders

data LeaderReply is Json { person: Text, since: Moment }

fn list_leaders(
  treasurer: Staff<Text>,
  request: Request,
  id: Str,
  wanted: Wanted,
) -> Page<LeaderReply> {
  database.read(request, state => {
    leaders = state.leaders_of(treasurer, id, wanted)
    leaders.map(((person, leader)) => LeaderReply { person, since: leader.since })
  })
}

fn appoint_leader(treasurer: Staff<Text>, request: Request, id: Str, person: Str) -> Response {
  database.write(request, treasurer, (state, tx) => {
    state.appoint_leader(tx, id, person)
    http.empty(204)
  })
}

fn dismiss_leader(treasurer: Staff<Text>, request: Request, id: Str, person: Str) -> Response {
  database.write(request, treasurer, (state, tx) => {
    state.dismiss_leader(tx, id, person)
    tx.withhold_stored_responses(person)
    http.empty(204)
  })
}
