// These tests break each rule in `State.rules` on purpose. The routes never do, so nothing else
// would notice if a rule were weakened or removed.

fn sample() -> State {
  var state = State {}
  state.purposes.insert("roof", Purpose { name: "Roof" })
  state
}

// Returns the rule that `user_id` breaks by making this edit to the sample, or "" if there's none.
// Tess is the treasurer.
fn rule_broken_by(user_id: Str, make_edit: fn(edit State)) -> Text {
  before = sample()
  role = if user_id == "tess" { treasurer_role } else { 0 }
  var after = copy before, tx = saved_state.fake_tx(user_id, Moment.epoch(), role)
  make_edit(edit after)
  saved_state.run_rules(before, after, edit tx)
  if tx.broken_rule is some(broken) { "{broken.text()}" } else { "" }
}

test "only the treasurer adds a purpose, and it never changes" {
  rule = "only the treasurer adds a purpose, and it never changes"
  bells = Purpose { name: "Bells" }
  expect rule_broken_by("tess", state => state.purposes.put("bells", bells)) == ""
  expect rule_broken_by("ann", state => state.purposes.put("bells", bells)) == rule
  expect rule_broken_by("tess", state => state.purposes.put("roof", bells)) == rule
  expect rule_broken_by("tess", state => state.purposes.remove("roof")) == rule
}
