// These tests break each rule in `State.rules` on purpose. The routes never do, so nothing else
// would notice if a rule were weakened or removed.

fn gift_from(giver: Text?, purpose: Text?) -> Gift {
  Gift { giver, purpose, received_on: time.date(Moment.epoch()), amount: 100 }
}

fn gift_in(year: time.Year) -> Gift {
  Gift { ..gift_from("bo", none), received_on: time.Date { year, month: 1, day: 3 } }
}

fn update_about(gift: Str) -> Update {
  Update {
    at: Moment.epoch(),
    reason: :corrected,
    expense: "roof work",
    expense_amount: 0,
    previous_share: 5,
    share: 0,
    gifts: [GiftLine { gift, previous_share: 5, share: 0, remaining: 100 }],
  }
}

fn sample() -> State {
  var state = State {}
  state.purposes.insert("roof", Purpose { name: "Roof" })
  state.leaders.insert(("roof", "lee"), Leader { since: Moment.epoch() })
  state.gifts.insert("for roof", gift_from("ann", some("roof")))
  state.gifts.insert("general", gift_from("bo", none))
  for purpose in ["roof", "organ"] {
    expense = Expense {
      purpose,
      news: "Work",
      amount: 0,
      posted_by: "tess",
      posted_at: Moment.epoch(),
    }

    state.expenses.insert("{purpose} work", expense)
  }

  state.updates.insert(("bo", "1"), update_about("general"))
  state
}

// Raises an expense, and has this gift pay the difference.
fn State.add_share(edit self, expense: Str, gift: Str, extra: Amount) {
  @change_share(expense, gift, extra)
  @set_amount(expense, @expense(expense).amount + extra)
}

fn State.refile(edit self, id: Str, purpose: Str) {
  @expenses.put(id, Expense { ..@expense(id), purpose })
}

fn State.close_roof(edit self) {
  _ = @purposes.update("roof", roof => {
    roof.is_closed = true
    roof.latest_closing += 1
  })

  @closing_news.put(("roof", @latest_closing("roof")), "Done")
}

fn closed_sample() -> State {
  var state = sample()
  state.close_roof()
  state
}

// Returns the rule that `user_id` breaks by making this edit to the sample, or "" if there's none.
// Tess is the treasurer.
fn rule_broken_by(user_id: Str, make_edit: fn(edit State)) -> Text {
  rule_broken_from(sample(), user_id, make_edit)
}

fn rule_broken_from(before: State, user_id: Str, make_edit: fn(edit State)) -> Text {
  role = if user_id == "tess" { treasurer_role } else { 0 }
  var after = copy before, tx = saved_state.fake_tx(user_id, Moment.epoch(), role)
  make_edit(edit after)
  saved_state.run_rules(before, after, edit tx)
  if tx.broken_rule is some(broken) { "{broken.text()}" } else { "" }
}

// ## Purposes

test "only the treasurer changes a purpose, and it keeps its name" {
  rule = "only the treasurer changes a purpose, and it keeps its name"
  bells = Purpose { name: "Bells" }
  expect rule_broken_by("tess", state => state.purposes.put("bells", bells)) == ""
  expect rule_broken_by("ann", state => state.purposes.put("bells", bells)) == rule
  expect rule_broken_by("tess", state => state.purposes.put("roof", bells)) == rule
  expect rule_broken_by("tess", state => state.purposes.remove("roof")) == rule
  expect rule_broken_by("tess", state => state.close_roof()) == ""
  expect rule_broken_by("lee", state => state.close_roof()) == rule
}

test "only the treasurer appoints or dismisses a leader" {
  rule = "only the treasurer appoints or dismisses a leader"
  leader = Leader { since: Moment.epoch() }
  expect rule_broken_by("tess", state => state.leaders.put(("roof", "ann"), leader)) == ""
  expect rule_broken_by("lee", state => state.leaders.put(("roof", "ann"), leader)) == rule
  expect rule_broken_by("ann", state => state.leaders.remove(("roof", "lee"))) == rule
}

// ## Closings

fn State.reword_closing(edit self, closing: Int) { @closing_news.put(("roof", closing), "Dry") }

test "only the treasurer words closing news, and it's never removed" {
  rule = "only the treasurer words closing news, and it's never removed"
  closed = closed_sample()
  expect rule_broken_from(closed, "tess", state => state.reword_closing(1)) == ""
  expect rule_broken_from(closed, "lee", state => state.reword_closing(1)) == rule
  expect rule_broken_from(closed, "tess", state => state.closing_news.remove(("roof", 1))) == rule
}

fn reopened_sample() -> State {
  var state = closed_sample()
  _ = state.purposes.update("roof", roof => { roof.is_closed = false })
  state
}

test "a closing's news is final once it's reopened" {
  rule = "a closing's news is final once it's reopened"
  var before = reopened_sample()
  expect rule_broken_from(before, "tess", state => state.reword_closing(1)) == rule
  expect rule_broken_from(before, "tess", state => state.close_roof()) == ""

  // Either of these would make the first closing the latest again.
  first = closed_sample().purposes.get("roof") else panic("the sample has a roof")
  expect rule_broken_from(before, "tess", state => state.purposes.put("roof", first)) == rule
  before.close_roof()
  expect rule_broken_from(before, "tess", state => state.purposes.put("roof", first)) == rule

  expect rule_broken_from(before, "tess", state => state.reword_closing(1)) == rule
  expect rule_broken_from(before, "tess", state => state.reword_closing(2)) == ""
}

test "a closed purpose takes nothing new, and only the treasurer changes its expenses' amounts" {
  rule = "a closed purpose takes nothing new, and only the treasurer changes its expenses' amounts"
  closed = closed_sample()
  (gift, expense) = (closed.gift("for roof"), closed.expense("roof work"))
  expect rule_broken_from(closed, "tess", state => state.gifts.put("new", gift)) == rule
  expect rule_broken_from(closed, "tess", state => state.expenses.put("new", expense)) == rule
  expect rule_broken_from(closed, "tess", state => state.refile("organ work", "roof")) == rule
  expect rule_broken_from(closed, "tess", state => state.refile("roof work", "organ")) == ""
  expect rule_broken_from(closed, "tess", state => state.add_share("roof work", "general", 5)) == ""
  expect rule_broken_from(closed, "lee", state => state.add_share("roof work", "general", 5))
    == rule

  var paid = closed_sample()
  paid.gifts.insert("plate", gift_from(none, none))
  paid.add_share("roof work", "plate", 5)
  lowered: Amount = each(0, 4.99)
  expect rule_broken_from(paid, "tess", state => state.lower_to("roof work", lowered)) == ""
  expect rule_broken_from(paid, "lee", state => state.lower_to("roof work", lowered)) == rule
}

// ## Moves

// Moves the gift for the roof to general money.
fn State.move_for_roof(edit self) {
  gift = @gift("for roof")
  @gifts.put("rest", Gift { ..gift, purpose: none, moved_from: "for roof" })
  @gifts.put("for roof", Gift { ..gift, amount: 0 })
}

const rule_on_moves =
  "only a gift's giver moves it, out of a closed purpose, and nothing else changes"

test "only a gift's giver moves it, or the treasurer if it has none, and only once it's closed" {
  expect rule_broken_by("ann", state => state.move_for_roof()) == rule_on_moves

  var before = closed_sample()
  is_anonymous = each(false, true)
  if is_anonymous {
    _ = before.gifts.update("for roof", gift => { gift.giver = none })
  }

  mover = if is_anonymous { "tess" } else { "ann" }
  user = each("ann", "bo", "lee", "tess")
  expect rule_broken_from(before, user, state => state.move_for_roof())
    == if user == mover { "" } else { rule_on_moves }
}

fn rule_broken_by_move_and(id: Str, tamper: fn(edit Gift)) -> Text {
  rule_broken_from(closed_sample(), "ann", state => {
    state.move_for_roof()
    _ = state.gifts.update(id, gift => tamper(edit gift))
  })
}

test "a move takes just what's left, and changes nothing else" {
  id = each("for roof", "rest", "general")
  expect rule_broken_by_move_and(id, _ => {}) == ""
  expect rule_broken_by_move_and(id, gift => { gift.amount += 0.01 }) == rule_on_moves
  expect rule_broken_by_move_and(id, gift => { gift.giver = "lee" }) == rule_on_moves
  expect rule_broken_by_move_and(id, gift => { gift.received_on = gift_in(27).received_on })
    == rule_on_moves
  expect rule_broken_by_move_and("rest", gift => { gift.amount -= 0.01 }) == rule_on_moves
  expect rule_broken_by_move_and("rest", gift => { gift.spent = 0.01 }) == rule_on_moves
}

// ## Gifts

test "apart from a move, only the treasurer sets a gift's amount or giver" {
  rule = "apart from a move, only the treasurer sets a gift's amount or giver"
  id = each("general", "new")
  gift =
    each(Gift { ..gift_from("bo", none), amount: 5 }, gift_from(none, none), gift_from("ann", none))
  expect rule_broken_by("tess", state => state.gifts.put(id, gift)) == ""
  expect rule_broken_by("bo", state => state.gifts.put(id, gift)) == rule
}

test "a new gift is dated 1900 or later" {
  expect rule_broken_by("tess", state => state.gifts.put("new", gift_in(1900))) == ""
  expect rule_broken_by("tess", state => state.gifts.put("new", gift_in(each(27, 1899))))
    == "a new gift is dated 1900 or later"
}

test "a gift keeps its purpose, date and origin" {
  rule = "a gift keeps its purpose, date and origin"
  later = Gift { ..gift_from("bo", none), received_on: time.date(Moment.epoch() + 24h) }
  changed = each(gift_from("bo", some("roof")), later, Gift {
    ..gift_from("bo", none),
    moved_from: "for roof",
  })

  expect rule_broken_by("tess", state => state.gifts.put("general", changed)) == rule
  expect rule_broken_by("tess", state => state.gifts.remove("general")) == rule
}

test "a change of giver changes no share or amount" {
  rule = "a change of giver changes no share or amount"
  from_ann = gift_from("ann", none)
  expect rule_broken_by("tess", state => state.gifts.put("general", Gift { ..from_ann, amount: 5 }))
    == rule
  expect rule_broken_by("tess", state => {
    state.gifts.put("general", from_ann)
    state.add_share("roof work", each("general", "for roof"), 5)
  }) == rule
}

// ## Expenses

test "only its leaders change an expense, and it's never removed" {
  rule = "only its leaders change an expense, and it's never removed"
  expect rule_broken_by("lee", state => state.add_share("roof work", "general", 5)) == ""
  expect rule_broken_by("lee", state => state.add_share("organ work", "general", 5)) == rule
  expect rule_broken_by("ann", state => state.add_share("roof work", "general", 5)) == rule
  expect rule_broken_by("tess", state => state.expenses.remove("roof work")) == rule
}

// Returns the rule that `user_id` breaks by having another gift pay for this expense.
fn rule_broken_by_swapping(user_id: Str, expense: Str) -> Text {
  var before = sample()
  before.gifts.insert("plate", gift_from(none, none))
  before.gifts.insert("box", gift_from(none, none))
  before.add_share(expense, "plate", 5)
  rule_broken_from(before, user_id, state => {
    state.change_share(expense, "plate", -5)
    state.change_share(expense, "box", 5)
  })
}

test "only an expense's leaders change who pays for it" {
  rule = "only an expense's leaders change who pays for it"
  expect rule_broken_by_swapping("tess", "organ work") == ""
  expect rule_broken_by_swapping("lee", "roof work") == ""
  expect rule_broken_by_swapping("lee", "organ work") == rule
  expect rule_broken_by_swapping("ann", "roof work") == rule
}

// ## Shares

test "an expense's shares add up to it" {
  expect rule_broken_by("tess", state => {
    state.add_share("roof work", "general", 5)
    _ = state.expenses.update("roof work", expense => { expense.amount = each(4.99, 5.01) })
  }) == "an expense's shares add up to it"
}

test "a gift's shares add up to what's spent of it" {
  expect rule_broken_by("tess", state => {
    state.add_share("roof work", "general", 5)
    _ = state.gifts.update("general", gift => { gift.spent = each(4.99, 5.01) })
  }) == "a gift's shares add up to what's spent of it"
}

// ## Reserved money and refiling

test "only the treasurer refiles an expense, which changes no share or amount" {
  rule = "only the treasurer refiles an expense, which changes no share or amount"
  var before = sample()
  before.leaders.insert(("organ", "lee"), Leader { since: Moment.epoch() })
  expect rule_broken_from(before, "tess", state => state.refile("roof work", "organ")) == ""
  expect rule_broken_from(before, "lee", state => state.refile("roof work", "organ")) == rule
  expect rule_broken_by("tess", state => {
    state.refile("roof work", "organ")
    state.add_share(each("roof work", "organ work"), "general", 5)
  }) == rule
}

test "a reserved gift pays only for its purpose" {
  rule = "a reserved gift pays only for its purpose"
  expect rule_broken_by("tess", state => state.add_share("roof work", "for roof", 5)) == ""
  expect rule_broken_by("tess", state => state.add_share("organ work", "for roof", 5)) == rule
}

test "a refiling doesn't make a reserved gift pay for another purpose" {
  var before = sample()
  before.add_share("roof work", "general", 5)
  expect rule_broken_from(before, "tess", state => state.refile("roof work", "organ")) == ""

  before.gifts.insert("plate", gift_from(none, some("roof")))
  before.add_share("roof work", each("for roof", "plate"), 0.01)
  expect rule_broken_from(before, "tess", state => state.refile("roof work", "organ"))
    == "a reserved gift pays only for its purpose"
}

// ## Feeds

test "an update is only about its giver's gifts, and never changes" {
  rule = "an update is only about its giver's gifts, and never changes"
  to_bo = update_about("general")
  expect rule_broken_by("tess", state => state.add_share("roof work", "for roof", 5)) == ""
  expect rule_broken_by("tess", state => state.updates.put(("ann", "2"), to_bo)) == rule
  expect rule_broken_by("tess", state => state.updates.remove(("bo", "1"))) == rule

  edited = Update { ..to_bo, share: 1 }
  expect rule_broken_by("tess", state => state.updates.put(("bo", "1"), edited)) == rule
}

// `run_rules` would send the updates itself. So this sends them first, lets `tamper` edit the list
// of those that `giver` gets, and then runs the feeds' rules. Before the edit, each of Bo's three
// gifts pays 5 toward the roof.
fn rule_broken_by_telling(
  giver: Str,
  make_edit: fn(edit State),
  tamper: fn(edit List<Update>),
) -> Text {
  var tx = saved_state.fake_tx("tess", Moment.epoch(), treasurer_role)
  var start = sample()
  start.updates.remove(("bo", "1"))
  for id in ["second", "third"] { start.gifts.insert(id, gift_from("bo", none)) }

  var before = copy start
  for id in ["general", "second", "third"] { before.add_share("roof work", id, 5) }
  before.send_updates(start, edit tx)

  var after = copy before
  make_edit(edit after)
  after.send_updates(before, edit tx)

  var sent = List<Update>()
  for (key, update) in after.updates.all().under(giver).to_list() {
    if before.updates.has(key) { continue }
    after.updates.remove(key)
    sent.push(update)
  }

  tamper(edit sent)
  for update in sent { after.updates.insert((giver, tx.new_id()), update) }

  guard_feeds(before, after, edit tx)
  if tx.broken_rule is some(broken) { "{broken.text()}" } else { "" }
}

// Bo's share goes from 15 to 18, and two of his gifts change.
fn rule_broken_by_sending(tamper: fn(edit List<Update>)) -> Text {
  rule_broken_by_telling("bo", state => {
    state.add_share("roof work", "general", 1)
    state.add_share("roof work", "second", 2)
  }, tamper)
}

// One of Bo's gifts becomes Ann's.
fn rule_broken_by_changing_giver(giver: Str, tamper: fn(edit List<Update>)) -> Text {
  rule_broken_by_telling(
    giver,
    state => state.gifts.put("second", Gift { ..state.gift("second"), giver: "ann" }),
    tamper,
  )
}

test "both sides of a change of giver are told, and each only of their own amounts" {
  giver = each("ann", "bo")
  expect rule_broken_by_changing_giver(giver, _ => {}) == ""
  expect rule_broken_by_changing_giver(giver, sent => sent.clear())
    == "a giver whose share changes gets an update"

  // Each is sent what the other should have been.
  rule = "an update gives the true amounts of shares that changed"
  expect rule_broken_by_changing_giver(giver, sent => {
    sent[0].gifts[0].remaining = 95 - sent[0].gifts[0].remaining
  }) == rule

  expect rule_broken_by_changing_giver(giver, sent => { sent[0].share = 15 - sent[0].share })
    == rule
}

test "nobody else hears of a change of giver, nor the new giver of the former's other gifts" {
  rule = "an update is only about its giver's gifts, and never changes"
  expect rule_broken_by_changing_giver("lee", sent => sent.push(update_about("second"))) == rule
  expect rule_broken_by_changing_giver("ann", sent => { sent[0].gifts[0].gift = "third" }) == rule
}

test "a giver whose share changes gets an update" {
  rule = "a giver whose share changes gets an update"
  expect rule_broken_by_sending(_ => {}) == ""
  expect rule_broken_by_sending(sent => sent.clear()) == rule
  expect rule_broken_by_sending(sent => {
    sent[0].gifts.truncate(1)
    sent[0].share = 16
  }) == rule
}

test "a change sends a giver one update for each expense" {
  expect rule_broken_by_sending(sent => sent.push(copy sent[0]))
    == "a change sends a giver one update for each expense"
}

test "no amount in an update may be a cent out" {
  rule = "an update gives the true amounts of shares that changed"
  slip: Money = each(-0.01, 0.01)
  expect rule_broken_by_sending(sent => { sent[0].share += slip }) == rule
  expect rule_broken_by_sending(sent => { sent[0].previous_share += slip }) == rule
  expect rule_broken_by_sending(sent => { sent[0].expense_amount = 18 + slip }) == rule
  expect rule_broken_by_sending(sent => { sent[0].gifts[1].remaining += slip }) == rule

  // In these, the update still agrees with itself.
  expect rule_broken_by_sending(sent => {
    sent[0].gifts[1].share += slip
    sent[0].share += slip
  }) == rule

  expect rule_broken_by_sending(sent => {
    sent[0].gifts[1].previous_share += slip
    sent[0].share -= slip
  }) == rule

  expect rule_broken_by_sending(sent => {
    sent[0].previous_share += slip
    sent[0].share += slip
  }) == rule
}

test "an update may not list a share that didn't change, list one twice, or list none" {
  rule = "an update gives the true amounts of shares that changed"
  to_ann = update_about("for roof")
  expect rule_broken_by("tess", state => state.updates.put(("ann", "2"), to_ann)) == rule

  unchanged = GiftLine { gift: "third", previous_share: 5, share: 5, remaining: 95 }
  expect rule_broken_by_sending(sent => sent[0].gifts.push(unchanged)) == rule
  expect rule_broken_by_sending(sent => {
    sent[0].gifts.push(copy sent[0].gifts[1])
    sent[0].share = 20
  }) == rule

  idle = Update { ..update_about("general"), expense: "organ work", previous_share: 0, gifts: [] }
  expect rule_broken_by_sending(sent => sent.push(idle)) == rule
}

// Bo's general gifts pay 15 toward the roof. Ann pays nothing, and has two gifts reserved for it.
fn rule_broken_by_closing(giver: Str, tamper: fn(edit List<Update>)) -> Text {
  rule_broken_by_telling(giver, state => {
    state.gifts.insert("more for roof", gift_from("ann", some("roof")))
    state.close_roof()
  }, tamper)
}

fn closed_update() -> Update {
  Update {
    at: Moment.epoch(),
    reason: :closed,
    expense: none,
    expense_amount: none,
    closed_purpose: "roof",
    closing: 1,
    previous_share: 0,
    share: 0,
    gifts: [],
  }
}

test "only closing an open purpose sends a closed update" {
  before = each(sample(), closed_sample())
  expect rule_broken_from(before, "tess", state => state.updates.put(("ann", "2"), closed_update()))
    == "only closing an open purpose sends a closed update"
}

test "a closing tells each of its givers once, and nobody else" {
  rule = "a closing tells each of its givers once, with the true amounts"
  giver = each("ann", "bo")
  expect rule_broken_by_closing(giver, _ => {}) == ""
  expect rule_broken_by_closing(giver, sent => sent.clear()) == rule
  expect rule_broken_by_closing(giver, sent => sent.push(copy sent[0])) == rule
  expect rule_broken_by_closing(giver, sent => { sent[0].closing -= 1 }) == rule
  expect rule_broken_by_closing("lee", sent => sent.push(closed_update())) == rule
}

test "a closed update lists just what's left, and no amount in it may be a cent out" {
  rule = "a closing tells each of its givers once, with the true amounts"
  general = GiftLine { gift: "third", previous_share: 5, share: 5, remaining: 95 }
  expect rule_broken_by_closing("bo", sent => sent[0].gifts.push(general)) == rule
  expect rule_broken_by_closing("ann", sent => sent[0].gifts.truncate(1)) == rule
  expect rule_broken_by_closing("ann", sent => { sent[0].gifts[1].gift = "for roof" }) == rule

  expect rule_broken_by_closing("ann", sent => { sent[0].gifts[0].previous_share += 0.01 }) == rule
  expect rule_broken_by_closing("ann", sent => { sent[0].gifts[0].share += 0.01 }) == rule

  slip: Money = each(-0.01, 0.01)
  expect rule_broken_by_closing("ann", sent => { sent[0].gifts[0].remaining += slip }) == rule
  expect rule_broken_by_closing("bo", sent => { sent[0].previous_share += slip }) == rule
  expect rule_broken_by_closing("bo", sent => {
    sent[0].previous_share += slip
    sent[0].share += slip
  }) == rule
}
