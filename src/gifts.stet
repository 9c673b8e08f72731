// The routes for gifts. The treasurer records them and sees them all, and a giver sees and moves
// their own.
import error
import json { Json }
import time
import url
import server/http { Created, Reply, Request, Response, SignedIn, Staff }
import server/verbs { Verbs }
import ./money { Amount }
import ./paging { Page, Wanted }
import ./state { database, Gift, GiftCorrection, long_change, NewGift, State }

pub fn add_routes(edit router: http.Router<Text>) {
  router.write("POST /gifts", record)
  router.read("GET /gifts", list_all)
  router.read("GET /my/gifts", list_own)
  router.write("POST /gifts/:id/move", move)
  router.with(long_change, group => {
    group.write("PATCH /gifts/:id", correct)
    group.write("PUT /gifts/:id/giver/:person", change_giver)
    group.write("DELETE /gifts/:id/giver", remove_giver)
  })
}

pub data GiftReply {
  id: Text,
  giver: Text?,
  purpose: Text?,
  purpose_name: Text?,
  received_on: time.Date,
  amount: Amount,
  spent: Amount,
  remaining: Amount,
  moved_from: Text?,
}

GiftReply is Json { writes_null = true }

fn reply_for(state: State, id: Str, gift: Gift) -> GiftReply {
  GiftReply {
    id,
    giver: gift.giver,
    purpose: gift.purpose,
    purpose_name: gift.purpose.map(purpose => state.purpose_name(purpose)),
    received_on: gift.received_on,
    amount: gift.amount,
    spent: gift.spent,
    remaining: gift.remaining(),
    moved_from: gift.moved_from,
  }
}

fn record(treasurer: Staff<Text>, request: Request, new: NewGift) -> Response {
  database.write(request, treasurer, (state, tx) => {
    (id, gift) = state.record_gift(edit tx, new)
    Created(reply_for(state, id, gift)).respond()
  })
}

// A null means general money, which nobody should choose just by leaving `purpose` out.
data Move is Json { purpose: Text?? }

fn move(caller: SignedIn<Text>, request: Request, id: Str, wanted: Move) -> Response {
  purpose = error.check_field("purpose", wanted.purpose, "is needed, and may be null")
  database.write(request, caller, (state, tx) => {
    (new_id, gift) = state.move_gift(edit tx, id, purpose)
    Created(reply_for(state, new_id, gift)).respond()
  })
}

fn correct(
  treasurer: Staff<Text>,
  request: Request,
  id: Str,
  correction: GiftCorrection,
) -> Response {
  database.write(request, treasurer, (state, tx) => {
    gift = state.correct_gift(tx, id, correction)
    http.json_of(200, reply_for(state, id, gift))
  })
}

fn change_giver(treasurer: Staff<Text>, request: Request, id: Str, person: Str) -> Response {
  database.write(request, treasurer, (state, tx) => {
    gift = state.set_giver(tx, id, person)
    http.json_of(200, reply_for(state, id, gift))
  })
}

fn remove_giver(treasurer: Staff<Text>, request: Request, id: Str) -> Response {
  database.write(request, treasurer, (state, tx) => {
    gift = state.set_giver(tx, id, none)
    http.json_of(200, reply_for(state, id, gift))
  })
}

// A slip in the filter is refused, since the list may be handed to that giver.
type GiverId = Text where not it.is_empty(), "can't be empty"
data Filter { giver: GiverId? }
Filter is http.Query { null_is_none = false }

// The library would ignore them.
fn refuse_unknown_parameters(request: Request) {
  query = request.target().cut('?').1 else return
  if url.parse_query(query).any(parameter => parameter.name is not "giver" | "from" | "limit") {
    fail error.bad_request("This list takes only giver, from and limit.", code: "unknown_name")
  }
}

fn list_all(
  treasurer: Staff<Text>,
  request: Request,
  only: Filter,
  wanted: Wanted,
) -> Page<GiftReply> {
  refuse_unknown_parameters(request)
  if only.giver is some(person) and database.members().get(person) is none {
    fail error.not_found()
  }

  database.read(request, state => {
    state.all_gifts(treasurer, only.giver, wanted).map(((id, gift)) => reply_for(state, id, gift))
  })
}

fn list_own(caller: SignedIn<Text>, request: Request, wanted: Wanted) -> Page<GiftReply> {
  database.read(request, state => own_page(state, caller, wanted))
}

// privacy.stet covers this, so keep any logic here and out of the handler. It doesn't cover a
// refusal, which is why this can't fail.
pub fn own_page(state: State, caller: SignedIn<Text>, wanted: Wanted) -> Page<GiftReply>
    fails nothing {
  state.own_gifts(caller, wanted).map(((id, gift)) => reply_for(state, id, gift))
}
