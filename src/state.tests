// These tests break each rule in `State.rules` on purpose. The routes never do, so nothing else
// would notice if a rule were weakened or removed.

fn gift_from(giver: Str, purpose: Text?) -> Gift {
  Gift { giver, purpose, received_on: time.date(Moment.epoch()), amount: 100 }
}

fn update_about(gift: Str) -> Update {
  Update {
    at: Moment.epoch(),
    reason: :corrected,
    expense: "roof work",
    expense_amount: 0,
    previous_share: 5,
    share: 0,
    gifts: [GiftLine { gift, previous_share: 5, share: 0, remaining: 100 }],
  }
}

fn sample() -> State {
  var state = State {}
  state.purposes.insert("roof", Purpose { name: "Roof" })
  state.leaders.insert(("roof", "lee"), Leader { since: Moment.epoch() })
  state.gifts.insert("for roof", gift_from("ann", some("roof")))
  state.gifts.insert("general", gift_from("bo", none))
  for purpose in ["roof", "organ"] {
    expense = Expense {
      purpose,
      news: "Work",
      amount: 0,
      posted_by: "tess",
      posted_at: Moment.epoch(),
    }

    state.expenses.insert("{purpose} work", expense)
  }

  state.updates.insert(("bo", "1"), update_about("general"))
  state
}

// Returns the rule that `user_id` breaks by making this edit to the sample, or "" if there's none.
// Tess is the treasurer.
fn rule_broken_by(user_id: Str, make_edit: fn(edit State)) -> Text {
  before = sample()
  role = if user_id == "tess" { treasurer_role } else { 0 }
  var after = copy before, tx = saved_state.fake_tx(user_id, Moment.epoch(), role)
  make_edit(edit after)
  saved_state.run_rules(before, after, edit tx)
  if tx.broken_rule is some(broken) { "{broken.text()}" } else { "" }
}

test "only the treasurer adds a purpose, and it never changes" {
  rule = "only the treasurer adds a purpose, and it never changes"
  bells = Purpose { name: "Bells" }
  expect rule_broken_by("tess", state => state.purposes.put("bells", bells)) == ""
  expect rule_broken_by("ann", state => state.purposes.put("bells", bells)) == rule
  expect rule_broken_by("tess", state => state.purposes.put("roof", bells)) == rule
  expect rule_broken_by("tess", state => state.purposes.remove("roof")) == rule
}

test "only the treasurer appoints or dismisses a leader" {
  rule = "only the treasurer appoints or dismisses a leader"
  leader = Leader { since: Moment.epoch() }
  expect rule_broken_by("tess", state => state.leaders.put(("roof", "ann"), leader)) == ""
  expect rule_broken_by("lee", state => state.leaders.put(("roof", "ann"), leader)) == rule
  expect rule_broken_by("ann", state => state.leaders.remove(("roof", "lee"))) == rule
}

test "only the treasurer sets a gift's amount" {
  rule = "only the treasurer sets a gift's amount"
  (id, gift) = (each("general", "new"), Gift { ..gift_from("bo", none), amount: 5 })
  expect rule_broken_by("tess", state => state.gifts.put(id, gift)) == ""
  expect rule_broken_by("bo", state => state.gifts.put(id, gift)) == rule
}

test "a gift keeps its giver, purpose and date" {
  rule = "a gift keeps its giver, purpose and date"
  later = Gift { ..gift_from("bo", none), received_on: time.date(Moment.epoch() + 24h) }
  changed = each(gift_from("ann", none), gift_from("bo", some("roof")), later)
  expect rule_broken_by("tess", state => state.gifts.put("general", changed)) == rule
  expect rule_broken_by("tess", state => state.gifts.remove("general")) == rule
}

test "an expense keeps its purpose, and only its leaders change it" {
  rule = "an expense keeps its purpose, and only its leaders change it"
  expect rule_broken_by("lee", state => state.change_share("roof work", "general", 5)) == ""
  expect rule_broken_by("lee", state => state.change_share("organ work", "general", 5)) == rule
  expect rule_broken_by("ann", state => state.change_share("roof work", "general", 5)) == rule
  expect rule_broken_by("tess", state => state.expenses.remove("roof work")) == rule
  expect rule_broken_by("tess", state => {
    _ = state.expenses.update("roof work", expense => { expense.purpose = "organ" })
  }) == rule
}

test "an expense's shares add up to it" {
  expect rule_broken_by("tess", state => {
    state.change_share("roof work", "general", 5)
    _ = state.expenses.update("roof work", expense => { expense.amount = each(4.99, 5.01) })
  }) == "an expense's shares add up to it"
}

test "a gift's shares add up to what's spent of it" {
  expect rule_broken_by("tess", state => {
    state.change_share("roof work", "general", 5)
    _ = state.gifts.update("general", gift => { gift.spent = each(4.99, 5.01) })
  }) == "a gift's shares add up to what's spent of it"
}

test "a reserved gift pays only for its purpose" {
  rule = "a reserved gift pays only for its purpose"
  expect rule_broken_by("tess", state => state.change_share("roof work", "for roof", 5)) == ""
  expect rule_broken_by("tess", state => state.change_share("organ work", "for roof", 5)) == rule
}

// `run_rules` sends the updates too, so the only way to break this rule is to take one away.
test "a giver whose share changes gets an update" {
  expect rule_broken_by("tess", state => {
    state.change_share("roof work", "general", 5)
    state.updates.remove(("bo", "1"))
  }) == "a giver whose share changes gets an update"
}

test "an update is only about its giver's gifts, and never changes" {
  rule = "an update is only about its giver's gifts, and never changes"
  (to_ann, to_bo) = (update_about("for roof"), update_about("general"))
  expect rule_broken_by("tess", state => state.updates.put(("ann", "2"), to_ann)) == ""
  expect rule_broken_by("tess", state => state.updates.put(("ann", "2"), to_bo)) == rule
  expect rule_broken_by("tess", state => state.updates.remove(("bo", "1"))) == rule

  edited = Update { ..to_bo, share: 1 }
  expect rule_broken_by("tess", state => state.updates.put(("bo", "1"), edited)) == rule
}
