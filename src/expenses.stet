// The routes for expenses. A purpose's leaders post them, and only the treasurer refiles one or
// sees who paid.
import json { Json }
import server/http { Created, Reply, Request, Response, SignedIn, Staff }
import server/verbs { Verbs }
import ./money { Amount, NewAmount }
import ./paging { Page, Wanted }
import ./state { State, database, Expense, ExpenseCorrection, long_change, News }

pub fn add_routes(edit router: http.Router<Text>) {
  router.read("GET /purposes/:id/expenses", list)
  router.read("GET /expenses/:id/shares", list_shares)
  router.with(long_change, group => {
    group.write("POST /purposes/:id/expenses", post)
    group.write("PATCH /expenses/:id", correct)
    group.write("PUT /expenses/:id/purpose/:purpose", refile)
  })
}

pub data ExpenseReply is Json {
  id: Text,
  purpose: Text,
  news: Text,
  amount: Amount,
  posted_by: Text,
  posted_at: Moment,
}

fn reply_for(id: Str, expense: Expense) -> ExpenseReply {
  Expense { purpose, news, amount, posted_by, posted_at } = expense
  ExpenseReply { id, purpose, news, amount, posted_by, posted_at }
}

data NewExpense is Json { news: News, amount: NewAmount }

fn post(caller: SignedIn<Text>, request: Request, id: Str, new: NewExpense) -> Response {
  database.write(request, caller, (state, tx) => {
    (expense_id, expense) = state.post_expense(edit tx, id, new.news, new.amount)
    Created(reply_for(expense_id, expense)).respond()
  })
}

fn list(caller: SignedIn<Text>, request: Request, id: Str, wanted: Wanted) -> Page<ExpenseReply> {
  database.read(request, state => page(state, caller, id, wanted))
}

// privacy.stet covers this, so keep any logic here and out of the handler.
pub fn page(
  state: State,
  caller: SignedIn<Text>,
  purpose: Str,
  wanted: Wanted,
) -> Page<ExpenseReply> {
  state.expenses_for(caller, purpose, wanted).map(row => reply_for(row.0, row.1))
}

fn correct(
  caller: SignedIn<Text>,
  request: Request,
  id: Str,
  correction: ExpenseCorrection,
) -> Response {
  database.write(request, caller, (state, tx) => {
    http.json_of(200, reply_for(id, state.correct_expense(tx, id, correction)))
  })
}

fn refile(treasurer: Staff<Text>, request: Request, id: Str, purpose: Str) -> Response {
  database.write(request, treasurer, (state, tx) => {
    http.json_of(200, reply_for(id, state.refile_expense(tx, id, purpose)))
  })
}

data ShareReply { gift: Text, giver: Text?, amount: Amount }
ShareReply is Json { writes_null = true }

fn list_shares(
  treasurer: Staff<Text>,
  request: Request,
  id: Str,
  wanted: Wanted,
) -> Page<ShareReply> {
  database.read(request, state => {
    state.shares_of(treasurer, id, wanted).map(((share, gift)) => {
      ShareReply { gift: share.gift, giver: gift.giver, amount: share.amount }
    })
  })
}
