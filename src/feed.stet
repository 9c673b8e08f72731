// The route for a giver's feed. It names nobody, not even who posted the news, since they may be a
// giver too.
import json { Json }
import server/http { Request, SignedIn }
import server/verbs { Verbs }
import ./money { Amount, Money }
import ./paging { Page, Wanted }
import ./state { database, GiftLine, Reason, State, Update }

pub fn add_routes(edit router: http.Router<Text>) { router.read("GET /my/feed", list) }

pub data UpdateReply {
  id: Text,
  at: Moment,
  reason: Reason,
  expense: Text?,
  purpose_name: Text,
  news: Text,
  expense_amount: Amount?,
  previous_share: Money,
  share: Money,
  gifts: List<GiftLine>,
}

UpdateReply is Json { writes_null = true }

fn reply_for(state: State, id: Str, update: Update) -> UpdateReply {
  UpdateReply {
    id,
    at: update.at,
    reason: update.reason,
    expense: update.expense,
    purpose_name: state.purpose_name(state.purpose_of(update)),
    news: state.news_of(update),
    expense_amount: update.expense_amount,
    previous_share: update.previous_share,
    share: update.share,
    gifts: update.gifts,
  }
}

fn list(caller: SignedIn<Text>, request: Request, wanted: Wanted) -> Page<UpdateReply> {
  database.read(request, state => page(state, caller, wanted))
}

// privacy.stet covers this, so keep any logic here and out of the handler. It doesn't cover a
// refusal, which is why this can't fail.
pub fn page(state: State, caller: SignedIn<Text>, wanted: Wanted) -> Page<UpdateReply>
    fails nothing {
  claim every reply in result.items { state.is_heading_for(reply.purpose_name, reply.gifts) }

  state.own_feed(caller, wanted).map((((_, id), update)) => reply_for(state, id, update))
}
