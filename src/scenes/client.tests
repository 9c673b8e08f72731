// The requests that the scenes send, and ways to read their replies.
import json
import server/scenarios { Reply, TestClient, anonymous, as_user, move_clock, power_loss, start }
import ../money { Money }
import ../state

// ## Replies

pub fn refusal_in(reply: Reply) -> Text { "{reply.status()} {reply.text_at("error")}" }

// One field of each item on a page, as JSON.
pub fn column(page: Reply, field: Str) -> Text {
  List.filled_by(page.int_at("items.size"), i => page.json_at("items.{i}.{field}")).join(" ")
}

// ## People

pub fn try_log_in(name: Str) -> Reply {
  body = json.object().put("name", name).put("password", "{name} password")
  anonymous().post("/login", body.finish())
}

pub fn log_in(name: Str) -> TestClient { as_user(name).with_login(try_log_in(name)) }

pub fn invite(treasurer: TestClient, name: Str) -> Reply {
  treasurer.post("/people", json.object().put("name", name).finish())
}

pub fn invite_again(treasurer: TestClient, person: Str) -> Reply {
  treasurer.post("/people/{person}/invitation", "")
}

pub fn join(name: Str, invitation: Reply) -> Reply {
  body = json.object().put("code", invitation.text_at("code")).put("password", "{name} password")
  anonymous().post("/join", body.finish())
}

pub data Parishioner { id: Text, client: TestClient }

pub fn logged_in(name: Str) -> Parishioner {
  login = try_log_in(name)
  Parishioner { id: login.text_at("id"), client: as_user(name).with_login(login) }
}

pub fn joined(treasurer: TestClient, name: Str) -> Parishioner {
  expect join(name, invite(treasurer, name)).status() == 200
  logged_in(name)
}

pub fn change_password(client: TestClient, from: Str, to: Str = "a better password") -> Reply {
  client.put("/my/password", json.object().put("old_password", from).put("password", to).finish())
}

// ## Purposes

pub fn try_add_purpose(treasurer: TestClient, name: Str) -> Reply {
  treasurer.post("/purposes", json.object().put("name", name).finish())
}

pub fn add_purpose(treasurer: TestClient, name: Str) -> Text {
  try_add_purpose(treasurer, name).text_at("id")
}

pub fn appoint_leader(treasurer: TestClient, purpose: Str, person: Str) {
  expect treasurer.put("/purposes/{purpose}/leaders/{person}", "").status() == 204
}

pub fn dismiss_leader(treasurer: TestClient, purpose: Str, person: Str) {
  expect treasurer.delete("/purposes/{purpose}/leaders/{person}").status() == 204
}

pub fn close(treasurer: TestClient, purpose: Str, news: Str = "The roof is done") -> Reply {
  treasurer.put("/purposes/{purpose}/closing", json.object().put("news", news).finish())
}

pub fn reopen(treasurer: TestClient, purpose: Str) -> Reply {
  treasurer.delete("/purposes/{purpose}/closing")
}

// ## Gifts

// A scene begins on 2027-03-01.
const last_month = "2027-02-01"

pub fn try_record_gift(
  treasurer: TestClient,
  giver: Text?,
  amount: Money,
  purpose: Text? = none,
  on: Str = last_month,
) -> Reply {
  body = json.object().put("giver", giver).put("amount", amount).put("purpose", purpose)
  treasurer.post("/gifts", body.put("received_on", on).finish())
}

pub fn record_gift(
  treasurer: TestClient,
  giver: Parishioner,
  amount: Money,
  purpose: Text? = none,
  on: Str = last_month,
) -> Text {
  try_record_gift(treasurer, giver.id, amount, purpose, on).text_at("id")
}

// Records a gift that has no giver.
pub fn record_plate(
  treasurer: TestClient,
  amount: Money,
  purpose: Text? = none,
  on: Str = last_month,
) -> Text {
  try_record_gift(treasurer, none, amount, purpose, on).text_at("id")
}

pub fn correct_part(client: TestClient, gift: Str, amount: Money, part_only: Bool = true) -> Reply {
  client.patch(
    "/gifts/{gift}",
    json.object().put("amount", amount).put("part_only", part_only).finish(),
  )
}

pub fn set_giver(treasurer: TestClient, gift: Str, giver: Text?) -> Reply {
  person = giver else return treasurer.delete("/gifts/{gift}/giver")
  treasurer.put("/gifts/{gift}/giver/{person}", "")
}

pub fn move(giver: TestClient, gift: Str, purpose: Text?) -> Reply {
  giver.post("/gifts/{gift}/move", json.object().put("purpose", purpose).finish())
}

// ## Expenses

pub fn spend(leader: TestClient, purpose: Str, amount: Money, news: Str = "New slates") -> Reply {
  body = json.object().put("news", news).put("amount", amount)
  leader.post("/purposes/{purpose}/expenses", body.finish())
}

pub fn correct(client: TestClient, path: Str, amount: Money) -> Reply {
  client.patch(path, json.object().put("amount", amount).finish())
}

pub fn reword(client: TestClient, expense: Str, news: Str, amount: Money? = none) -> Reply {
  var body = json.object().put("news", news)
  if amount is some(corrected) { body = body.put("amount", corrected) }
  client.patch("/expenses/{expense}", body.finish())
}

pub fn refile(treasurer: TestClient, expense: Str, purpose: Str) -> Reply {
  treasurer.put("/expenses/{expense}/purpose/{purpose}", "")
}

// An expense's shares, in the order that their gifts were recorded.
pub fn shares_of(treasurer: TestClient, expense: Str) -> Text {
  column(treasurer.get("/expenses/{expense}/shares"), "amount")
}

data SeenShare { giver: Text, amount: Money }
data SeenShares is json.Json { items: List<SeenShare> }

// The same, each with its giver's id.
pub fn payers_of(treasurer: TestClient, expense: Str) -> List<(Text, Money)> {
  shares = json.decode<SeenShares>(treasurer.get("/expenses/{expense}/shares").body)
  shares.items.map(share => (copy share.giver, share.amount))
}

// ## Feeds

pub fn feed_of(giver: Parishioner) -> Reply { giver.client.get("/my/feed") }

pub data SeenUpdate {
  reason: Text,
  expense: Text?,
  purpose_name: Text,
  news: Text,
  expense_amount: Money?,
  previous_share: Money,
  share: Money,
  gifts: List<state.GiftLine>,
}

pub data SeenFeed is json.Json { items: List<SeenUpdate>, next: Text? }

// Every page of it, oldest first.
pub fn whole_feed_of(giver: Parishioner) -> List<SeenUpdate> {
  var updates = List<SeenUpdate>(), cursor = ""
  loop {
    page = json.decode<SeenFeed>(giver.client.get("/my/feed?from={cursor}").body)
    updates.extend(page.items)
    cursor = page.next else return updates.reversed()
  }
}

// Each update's reason and amounts, oldest first. Its gifts' lines are in parentheses.
pub fn told_to(giver: Parishioner) -> List<Text> {
  whole_feed_of(giver).map(update => {
    lines = update.gifts.map(line => "({line.previous_share}>{line.share}, {line.remaining} left)")
    "{update.reason} {update.previous_share}>{update.share} {lines.join(" ")}"
  })
}

// ## Retries, restarts and the clock

pub fn with_key(client: TestClient, key: Str = "key-0") -> TestClient {
  client.with_header("idempotency-key", key)
}

// Ages go by ids, which have to keep growing through each of these.
pub type Upset = restart | clock_set_back | restart_with_clock_set_back

pub fn Upset.happen(self) {
  if self is not :clock_set_back { power_loss() }
  if self is not :restart { move_clock(-1h) }
  if self is not :clock_set_back { start([]) }
}

pub fn before_and_after_restart(look: fn()) {
  look()
  Upset.restart.happen()
  look()
}
