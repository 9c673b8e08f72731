// Takes drawn steps on both the server and model.tests, and compares what they then show.
import json
import server/scenarios { TestClient }
import ../main { with_server }
import ../model { Books }
import ../money { Money }
import ./client {
  add_purpose, close, column, correct, correct_part, joined, log_in, move, Parishioner, refile,
  reopen, reword, SeenUpdate, set_giver, spend, try_record_gift, Upset, whole_feed_of,
}

with scenarios

// With so few values, steps often meet on the same giver, purpose, day or gift.
type Two = Int where 0 <= it <= 1
type Few = Int where 0 <= it <= 5
type Cents = Int where 0 <= it <= 12

type Step =
  | give(giver: Two, purpose: Two?, day: Two, cents: Cents)
  | post(purpose: Two, cents: Few)
  | correct_expense(which: Few, cents: Cents)
  | reword(which: Few, wording: Few, cents: Cents?)
  | refile(which: Few, to: Two)
  | correct_gift(which: Few, cents: Few, part_only: Bool)
  | set_giver(which: Few, giver: Two?)
  | close(purpose: Two, wording: Few)
  | reopen(purpose: Two)
  | move(from: Two, which: Few, to: Two?)
  | upset(Upset)

const purpose_names: List<Text> = ["Roof", "Organ"]

// The model, and the server's ids for its gifts and expenses.
data Trial {
  tess: TestClient,
  givers: List<Parishioner>,
  purposes: List<Text>,
  books: Books = Books {},
  gifts: List<Text> = [],
  expenses: List<Text> = [],
  feeds: List<List<Text>> = [[], []],
  closing_news: List<List<Text>> = [[], []],         // each purpose's, oldest first
  closings_told: List<List<(Int, Int)>> = [[], []],  // each giver's, as places in `closing_news`
}

// Takes the step on the server and in the model, which have to agree on whether it's refused.
fn Trial.take_step(edit self, step: Step) {
  var books = copy @books
  (is_done, reply) = match step {
    :give(giver, purpose, on, cents) => {
      books.gifts.push(model.Gift { giver, purpose, day: on, cents: cents + 1 })
      (amount, purpose_id) = (Money.units(cents + 1), purpose.map(at => copy @purposes[at]))
      recorded = try_record_gift(@tess, @givers[giver].id, amount, purpose_id, "2027-01-1{on}")
      if recorded.status() == 201 { @gifts.push(recorded.text_at("id")) }
      (not books.is_closed(purpose), recorded)
    }
    :post(purpose, cents) => {
      books.expenses.push(model.Expense { purpose, news: "As posted" })
      posted = spend(@tess, @purposes[purpose], Money.units(cents + 1), "As posted")
      if posted.status() == 201 { @expenses.push(posted.text_at("id")) }
      (
        not books.is_closed(purpose) and books.set_expense(books.expenses.size - 1, cents + 1),
        posted,
      )
    }
    :correct_expense(which, cents) => {
      if @expenses.is_empty() { return }
      at = which % @expenses.size
      (
        books.set_expense(at, cents),
        correct(@tess, "/expenses/{@expenses[at]}", Money.units(cents)),
      )
    }
    :reword(which, wording, cents) => {
      if @expenses.is_empty() { return }
      (at, news) = (which % @expenses.size, "Wording {wording}")
      books.expenses[at].news = news
      (
        if cents is some(corrected) { books.set_expense(at, corrected) } else { true },
        reword(@tess, @expenses[at], news, cents.map(corrected => Money.units(corrected))),
      )
    }
    :refile(which, to) => {
      if @expenses.is_empty() { return }
      at = which % @expenses.size
      (books.refile(at, to), refile(@tess, @expenses[at], @purposes[to]))
    }
    :correct_gift(which, cents, part_only) => {
      if @gifts.is_empty() { return }
      at = which % @gifts.size
      (
        books.set_gift(at, cents, part_only),
        correct_part(@tess, @gifts[at], Money.units(cents), part_only),
      )
    }
    :set_giver(which, giver) => {
      if @gifts.is_empty() { return }
      at = which % @gifts.size
      books.set_giver(at, giver)
      (true, set_giver(@tess, @gifts[at], giver.map(person => copy @givers[person].id)))
    }
    :close(purpose, wording) => {
      if books.is_closed(purpose) {
        _ = @closing_news[purpose].pop()
      } else {
        @add_expected_closing(purpose)
      }

      books.closed.add(purpose)
      @closing_news[purpose].push("Closing {wording}")
      (true, close(@tess, @purposes[purpose], "Closing {wording}"))
    }
    :reopen(purpose) => {
      books.closed.retain(other => other != purpose)
      (true, reopen(@tess, @purposes[purpose]))
    }
    :move(from, which, to) => {
      reserved =
        List.filled_by(@gifts.size, at => at).filter(at => books.gifts[at].purpose == some(from))
      if reserved.is_empty() { return }
      at = reserved[which % reserved.size]
      mover = if books.gifts[at].giver is some(giver) { @givers[giver].client } else { @tess }
      moved = move(mover, @gifts[at], to.map(purpose => copy @purposes[purpose]))
      if moved.status() == 201 { @gifts.push(moved.text_at("id")) }
      (books.move(at, to), moved)
    }
    :upset(upset) => return upset.happen()
  }

  if not is_done {
    expect reply.status() == 409
    return
  }

  expect reply.status()
    == if step is :give(_, _, _, _) | :post(_, _) | :move(_, _, _) { 201 } else { 200 }
  @add_expected_updates(books, reason: match step {
    :post(_, _) => "posted"
    :correct_expense(_, _) | :reword(_, _, _) => "corrected"
    :set_giver(_, _) => "giver_corrected"
    else => "reassigned"
  })

  @books = books
}

fn Trial.add_expected_updates(edit self, after: Books, reason: Str) {
  for giver in 0..2 {
    for expense in 0..after.expenses.size {
      var lines = "", previous_total = 0, total = 0
      for gift in 0..after.gifts.size {
        previous = @books.share_of(giver, expense, gift)
        share = after.share_of(giver, expense, gift)
        previous_total += previous
        total += share
        if previous != share {
          remaining = if after.gifts[gift].giver == some(giver) { after.remaining(gift) } else { 0 }
          lines.add(" {@gifts[gift]} {previous}>{share} {remaining}")
        }
      }

      if lines.is_empty() { continue }
      whole = after.expenses[expense].paid_by.size
      @feeds[giver].push("{reason} {@expenses[expense]} {previous_total}>{total} of {whole}{lines}")
    }
  }
}

fn Trial.add_expected_closing(edit self, purpose: Int) {
  for giver in 0..2 {
    var lines = "", total = 0
    for at, gift in @books.gifts {
      if gift.giver != some(giver) { continue }
      for expense in @books.expenses {
        if expense.purpose == purpose { total += expense.paid_by.count(payer => payer == at) }
      }

      remaining = @books.remaining(at)
      if gift.purpose == some(purpose) and remaining > 0 {
        spent = gift.cents - remaining
        lines.add(" {@gifts[at]} {spent}>{spent} {remaining}")
      }
    }

    if total == 0 and lines.is_empty() { continue }
    @feeds[giver].push("closed {purpose_names[purpose]} {total}>{total}{lines}")
    @closings_told[giver].push((purpose, @closing_news[purpose].size))
  }
}

fn SeenUpdate.summary(self) -> Text {
  lines = @gifts.map(line => {
    " {line.gift} {line.previous_share.units}>{line.share.units} {line.remaining.units}"
  })

  whole = if @expense_amount is some(amount) { " of {amount.units}" } else { "" }
  change = "{@previous_share.units}>{@share.units}{whole}"
  "{@reason} {@expense else @purpose_name} {change}{lines.join("")}"
}

// The model's totals for a purpose's reserved gifts, or for the general money, as JSON.
fn Trial.fund_totals(self, purpose: Int?) -> Text {
  var given = 0, remaining = 0
  for at, gift in @books.gifts {
    if gift.purpose != purpose { continue }
    given += gift.cents
    remaining += @books.remaining(at)
  }

  json.object().put("given", Money.units(given)).put("remaining", Money.units(remaining)).finish()
}

// The purpose of each reserved gift that the update lists.
fn Trial.purposes_reserved_in(self, update: SeenUpdate) -> List<Int> {
  update.gifts.filter_map(line => {
    @books.gifts[@gifts.find(line.gift) else panic("the model has every gift")].purpose
  })
}

// The feeds record every change to every share, so it's enough to compare at the end.
fn Trial.compare_view_of(self, giver: Int) {
  client = @givers[giver].client
  own = List.filled_by(@gifts.size, at => at).filter(at => @books.gifts[at].giver == some(giver))
  listed = client.get("/my/gifts?limit=200")
  expect column(listed, "id") == own.reversed().map(at => json.quote(@gifts[at])).join(" ")
  remainders = own.reversed().map(at => "{Money.units(@books.remaining(at))}")
  expect column(listed, "remaining") == remainders.join(" ")
  for row, at in own.reversed() {
    gift = @books.gifts[at]
    source = gift.moved_from.map(from => json.quote(@gifts[from])) else "null"
    expect listed.json_at("items.{row}.moved_from") == source
    expect listed.json_at("items.{row}.amount") == "{Money.units(gift.cents)}"
  }

  feed = whole_feed_of(@givers[giver])
  expect feed.map(update => update.summary()) == @feeds[giver]
  for at, expense in @books.expenses {
    updates = feed.filter(update => update.expense == some(@expenses[at]))
    expect updates.all(update => update.news == expense.news)
    for update in updates {
      reserved = @purposes_reserved_in(update)
      expect reserved.all(purpose => update.purpose_name == purpose_names[purpose])
      if reserved.is_empty() { expect update.purpose_name == purpose_names[expense.purpose] }
    }

    // Whichever updates were due, the latest gives what their gifts now pay.
    expect (updates.last()?.share else 0).units == own.sum(gift => @books.share(at, gift))
  }

  expect client.get("/general").body == @fund_totals(none)
  purposes = client.get("/purposes")
  for at in 0..2 {
    spent = @books.expenses.filter(each => each.purpose == at).sum(each => each.paid_by.size)
    expect purposes.json_at("items.{at}.spent") == "{Money.units(spent)}"
    expect purposes.json_at("items.{at}.reserved") == @fund_totals(at)
    expect purposes.json_at("items.{at}.closed") == "{@books.is_closed(at)}"
  }

  expect feed.filter(update => update.reason == "closed").map(update => copy update.news)
    == @closings_told[giver].map(((purpose, at)) => copy @closing_news[purpose][at])
}

fn Trial.compare_list_of(self, purpose: Int) {
  filed = List
    .filled_by(@expenses.size, at => at)
    .filter(at => @books.expenses[at].purpose == purpose)
    .reversed()
  expenses = filed.map(at => copy @books.expenses[at])
  listed = @tess.get("/purposes/{@purposes[purpose]}/expenses?limit=200")
  expect column(listed, "id") == filed.map(at => json.quote(@expenses[at])).join(" ")
  expect column(listed, "news") == expenses.map(expense => json.quote(expense.news)).join(" ")
  expect column(listed, "amount")
    == expenses.map(expense => "{Money.units(expense.paid_by.size)}").join(" ")
}

fn compare_with_model(steps: [Step]) {
  with_server(() => {
    tess = log_in("tess")
    var trial = Trial {
      tess,
      givers: [joined(tess, "ann"), joined(tess, "bo")],
      purposes: purpose_names.map(name => add_purpose(tess, name)),
    }

    for step in steps { trial.take_step(step) }
    for giver in 0..2 { trial.compare_view_of(giver) }
    for purpose in 0..2 { trial.compare_list_of(purpose) }
  })
}

test "what the givers see agrees with a model that hands out a cent at a time" (
  steps: [Step; 132],
) {
  set_time_limit(5m)
  compare_with_model(steps)
}

// Drawn steps seldom get this far. It leaves one gift in three parts, and another that's whole.
const two_moves: List<Step> = [
  :give(0, some(0), 0, 9),
  :give(1, none, 1, 9),
  :post(0, 2),
  :close(0, 0),
  :move(0, 0, some(1)),
  :post(1, 2),
  :close(1, 0),
  :move(1, 0, none),
]

test "the server agrees with the model once a gift has been moved twice" (steps: [Step; 16]) {
  set_time_limit(5m)
  compare_with_model(two_moves + steps[..])
}

// An older general gift and a reserved one have both paid for this expense, and then stopped.
const refiled_bill: List<Step> = [
  :give(0, none, 0, 9),
  :give(0, some(0), 1, 2),
  :give(1, some(1), 1, 2),
  :post(0, 5),
  :correct_expense(0, 0),
  :refile(0, 1),
]

test "the server agrees with the model once a bill has left its reserved money's purpose" (
  steps: [Step; 16],
) {
  set_time_limit(5m)
  compare_with_model(refiled_bill + steps[..])
}
