// Writes the givers' feeds. It works from what a change did to the shares, and runs as part of
// every change, so no route can forget to tell a giver.
part of state

fn State.send_updates(edit self, before: State, edit tx: Tx) {
  for expense_id, lines_by_giver in @changed_shares(before) {
    expense_amount = @expense(expense_id).amount
    shares = @shares_by_giver(expense_id)
    for giver, lines in lines_by_giver {
      share = shares.get(giver) else 0
      update = Update {
        at: tx.now,
        reason: if before.expenses.has(expense_id) { :corrected } else { :posted },
        expense: expense_id,
        expense_amount,
        previous_share: share - lines.sum(line => line.share - line.previous_share),
        share,
        gifts: lines,
      }

      @updates.insert((giver, tx.new_id()), update)
    }
  }
}

// A line for each share that has changed, by expense and then by giver.
fn State.changed_shares(self, before: State) -> Map<Text, Map<Text, List<GiftLine>>> {
  var changes = Map<Text, Map<Text, List<GiftLine>>>()
  _ = @shares.all_changes(before.shares, ((expense_id, gift_id), was, now) => {
    gift = @gift(gift_id)
    giver = gift.giver else return true
    line = GiftLine {
      gift: gift_id,
      previous_share: was?.amount else 0,
      share: now?.amount else 0,
      remaining: gift.remaining(),
    }

    changes.get_or_insert(expense_id, Map()).get_or_insert(giver, []).push(line)
    true
  })

  changes
}

fn State.shares_by_giver(self, expense_id: Str) -> Map<Text, Money> {
  var totals = Map<Text, Money>()
  for row in @shares.all().under(expense_id) {
    share = row.value()
    if @gift(share.gift).giver is some(giver) { totals.get_or_insert(giver, 0) += share.amount }
  }

  totals
}
