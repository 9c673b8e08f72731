// Takes drawn steps on both the server and model.tests, and compares what they then show.
import json
import server/scenarios { Reply, TestClient }
import ../main { with_server }
import ../model { Books, Change }
import ../money { Money }
import ../state { GiftLine }
import ./client {
  add_purpose, close, column, correct, correct_part, joined, log_in, move, Parishioner, refile,
  refusal_in, reopen, reword, SeenUpdate, set_giver, spend, try_record_gift, Upset, whole_feed_of,
}

with scenarios

// ## Taking a step

// With so few values, steps often meet on the same giver, purpose, day or gift.
type Two = Int where 0 <= it <= 1
type Few = Int where 0 <= it <= 5
type Cents = Int where 0 <= it <= 12

type Step =
  | give(giver: Two, purpose: Two?, day: Two, cents: Cents)
  | post(purpose: Two, cents: Few)
  | correct_expense(which: Few, cents: Cents)
  | reword(which: Few, wording: Few, cents: Cents?)
  | refile(which: Few, to: Two)
  | correct_gift(which: Few, cents: Few, part_only: Bool)
  | set_giver(which: Few, giver: Two?)
  | close(purpose: Two, wording: Few)
  | reopen(purpose: Two)
  | move(from: Two, which: Few, to: Two?)
  | upset(Upset)

const purpose_names: List<Text> = ["Roof", "Organ"]

// The model, and the server's ids for its gifts and expenses.
data Trial {
  tess: TestClient,
  givers: List<Parishioner>,
  purposes: List<Text>,
  books: Books = Books {},
  gifts: List<Text> = [],
  expenses: List<Text> = [],
}

// Takes the step on the server and in the model, which have to agree on any refusal.
fn Trial.take_step(edit self, step: Step) {
  if step is :upset(upset) { upset.happen() }
  change = @change_for(step) else return
  reply = @send(change)
  @books = @books.after(change) catch refusal {
    expect refusal_in(reply) == "409 {refusal.name}"
    return
  }

  expect reply.status() == if change is :give(_) | :post(_, _, _) | :move(_, _) { 201 } else { 200 }
  if change is :give(_) | :move(_, _) { @gifts.push(reply.text_at("id")) }
  if change is :post(_, _, _) { @expenses.push(reply.text_at("id")) }
}

// Returns none if the step changes nothing in the books, as when there's no gift for it to pick.
fn Trial.change_for(self, step: Step) -> Change? {
  match step {
    :give(giver, purpose, day, cents) => :give(model.Gift { giver, purpose, day, cents: cents + 1 })
    :post(purpose, cents) => :post(purpose, "As posted", cents + 1)
    :correct_expense(which, cents) => :correct_expense(try pick(which, @expenses.size), none, cents)
    :reword(which, wording, cents) => {
      :correct_expense(try pick(which, @expenses.size), "Wording {wording}", cents)
    }
    :refile(which, to) => :refile(try pick(which, @expenses.size), to)
    :correct_gift(which, cents, part_only) => {
      :correct_gift(try pick(which, @gifts.size), cents, part_only)
    }
    :set_giver(which, giver) => :set_giver(try pick(which, @gifts.size), giver)
    :close(purpose, wording) => :close(purpose, "Closing {wording}")
    :reopen(purpose) => :reopen(purpose)
    :move(from, which, to) => {
      reserved = @books.gifts_where(gift => gift.purpose == some(from))
      :move(reserved[try pick(which, reserved.size)], to)
    }
    :upset(_) => none
  }
}

fn pick(which: Few, count: Int) -> Int? {
  if count == 0 { none } else { which % count }
}

fn Trial.send(self, change: Change) -> Reply {
  match change {
    :give(gift) => try_record_gift(
      @tess,
      @giver_id(gift.giver),
      Money.units(gift.cents),
      @purpose_id(gift.purpose),
      on: "2027-01-1{gift.day}",
    )
    :post(purpose, news, cents) => spend(@tess, @purposes[purpose], Money.units(cents), news)
    :correct_expense(expense, news, cents) => {
      amount = cents.map(units => Money.units(units))
      if news is some(wording) { return reword(@tess, @expenses[expense], wording, amount) }
      correct(@tess, "/expenses/{@expenses[expense]}", amount else panic("it corrects something"))
    }
    :refile(expense, purpose) => refile(@tess, @expenses[expense], @purposes[purpose])
    :correct_gift(gift, cents, part_only) => {
      correct_part(@tess, @gifts[gift], Money.units(cents), part_only)
    }
    :set_giver(gift, giver) => set_giver(@tess, @gifts[gift], @giver_id(giver))
    :close(purpose, news) => close(@tess, @purposes[purpose], news)
    :reopen(purpose) => reopen(@tess, @purposes[purpose])
    :move(gift, purpose) => {
      mover = if @books.gifts[gift].giver is some(giver) { @givers[giver].client } else { @tess }
      move(mover, @gifts[gift], @purpose_id(purpose))
    }
  }
}

fn Trial.giver_id(self, giver: Int?) -> Text? { giver.map(at => copy @givers[at].id) }
fn Trial.purpose_id(self, purpose: Int?) -> Text? { purpose.map(at => copy @purposes[at]) }

// ## Comparing

fn Trial.compare_gifts_of(self, giver: Int) {
  own = @books.gifts_where(gift => gift.giver == some(giver)).reversed()
  listed = @givers[giver].client.get("/my/gifts?limit=200")
  expect column(listed, "id") == own.map(at => json.quote(@gifts[at])).join(" ")
  for row, at in own {
    gift = @books.gifts[at]
    source = gift.moved_from.map(from => json.quote(@gifts[from])) else "null"
    expect listed.json_at("items.{row}.moved_from") == source
    expect listed.json_at("items.{row}.amount") == "{Money.units(gift.cents)}"
    expect listed.json_at("items.{row}.remaining") == "{Money.units(@books.remaining(at))}"
  }
}

fn Trial.compare_feed_of(self, giver: Int) {
  feed = whole_feed_of(@givers[giver])
  due = @books.updates.filter(update => update.giver == giver)
  expect feed == due.map(update => @as_seen(update))

  // Whichever updates were due, the latest for an expense gives what their gifts now pay.
  for at, id in @expenses {
    latest = feed.last_where(update => update.expense == some(id))
    expect (latest?.share else 0).units == @books.share_of(giver, at)
  }
}

fn Trial.as_seen(self, update: model.Update) -> SeenUpdate {
  (expense, expense_amount): (Text?, Money?) = match update.subject {
    :expense(at, cents) => (@expenses[at], Money.units(cents))
    :closing(_) => (none, none)
  }

  SeenUpdate {
    reason: update.reason,
    expense,
    purpose_name: purpose_names[@books.purpose_shown(update)],
    news: @books.news_shown(update),
    expense_amount,
    previous_share: Money.units(update.previous_share),
    share: Money.units(update.share),
    gifts: update.lines.map(line => GiftLine {
      gift: @gifts[line.gift],
      previous_share: Money.units(line.previous_share),
      share: Money.units(line.share),
      remaining: Money.units(line.remaining),
    }),
  }
}

fn Trial.compare_totals_for(self, giver: Int) {
  client = @givers[giver].client
  expect client.get("/general").body == @totals_as_json(none)
  purposes = client.get("/purposes")
  for at in 0..2 {
    expect purposes.json_at("items.{at}.spent") == "{Money.units(@books.spent_on(at))}"
    expect purposes.json_at("items.{at}.reserved") == @totals_as_json(at)
    expect purposes.json_at("items.{at}.closed") == "{@books.is_closed(at)}"
  }
}

fn Trial.totals_as_json(self, purpose: Int?) -> Text {
  (given, remaining) = @books.totals(purpose)
  json.object().put("given", Money.units(given)).put("remaining", Money.units(remaining)).finish()
}

fn Trial.compare_expenses_for(self, purpose: Int) {
  filed = @books.expenses_for(purpose).reversed()
  expenses = filed.map(at => copy @books.expenses[at])
  listed = @tess.get("/purposes/{@purposes[purpose]}/expenses?limit=200")
  expect column(listed, "id") == filed.map(at => json.quote(@expenses[at])).join(" ")
  expect column(listed, "news") == expenses.map(expense => json.quote(expense.news)).join(" ")
  expect column(listed, "amount")
    == expenses.map(expense => "{Money.units(expense.paid_by.size)}").join(" ")
}

// ## The tests

fn compare_with_model(steps: [Step]) {
  with_server(() => {
    tess = log_in("tess")
    var trial = Trial {
      tess,
      givers: [joined(tess, "ann"), joined(tess, "bo")],
      purposes: purpose_names.map(name => add_purpose(tess, name)),
    }

    for step in steps { trial.take_step(step) }

    // The feeds record every change to every share, so it's enough to compare at the end.
    for giver in 0..2 {
      trial.compare_gifts_of(giver)
      trial.compare_feed_of(giver)
      trial.compare_totals_for(giver)
    }

    for purpose in 0..2 { trial.compare_expenses_for(purpose) }
  })
}

test "what the givers see agrees with a model that hands out a cent at a time" (
  steps: [Step; 132],
) {
  set_time_limit(5m)
  compare_with_model(steps)
}

// Drawn steps seldom get this far. It leaves one gift in three parts, and another that's never
// moved.
const two_moves: List<Step> = [
  :give(0, some(0), 0, 9),
  :give(1, none, 1, 9),
  :post(0, 2),
  :close(0, 0),
  :move(0, 0, some(1)),
  :post(1, 2),
  :close(1, 0),
  :move(1, 0, none),
]

test "the server agrees with the model once a gift has been moved twice" (steps: [Step; 16]) {
  set_time_limit(5m)
  compare_with_model(two_moves + steps[..])
}

// An older general gift and a reserved one have both paid for this expense, and then stopped.
const refiled_bill: List<Step> = [
  :give(0, none, 0, 9),
  :give(0, some(0), 1, 2),
  :give(1, some(1), 1, 2),
  :post(0, 5),
  :correct_expense(0, 0),
  :refile(0, 1),
]

test "the server agrees with the model once a bill has left its reserved money's purpose" (
  steps: [Step; 16],
) {
  set_time_limit(5m)
  compare_with_model(refiled_bill + steps[..])
}
