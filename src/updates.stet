// Writes the givers' updates, and looks up the purpose and news that each one shows. Writing works
// from what a change did to the shares, their givers and the purposes, and runs as part of every
// change, so no route can forget to tell a giver.
part of state

fn State.send_updates(edit self, before: State, edit tx: Tx) {
  @tell_of_shares(before, edit tx)
  for purpose in @closed_since(before) { @tell_of_closing(purpose, edit tx) }
}

// ## Shares

// What's to be told, by expense and then by giver.
type Lines = Map<Text, Map<Text, List<GiftLine>>>

fn State.tell_of_shares(edit self, before: State, edit tx: Tx) {
  // `State.rules` doesn't let one change alter both shares and givers.
  keeps_shares = @shares.all_changes(before.shares, (_, _, _) => false)
  if keeps_shares {
    @send_lines(@changed_givers(before), edit tx, (_, _) => :giver_corrected)
  } else {
    @send_lines(@changed_shares(before), edit tx, (expense_id, amount) => {
      reason_for_shares(before.expenses.get(expense_id)?.amount, amount)
    })
  }
}

// `reason_for` is given each expense's id and amount.
fn State.send_lines(edit self, changes: Lines, edit tx: Tx, reason_for: fn(Str, Amount) -> Reason) {
  if changes.is_empty() { return }

  // Ids count up, so one for each update would show a giver how many others were told before them.
  change_id = tx.new_id()
  for expense_id, lines_by_giver in changes {
    expense_amount = @expense(expense_id).amount
    reason = reason_for(expense_id, expense_amount)
    shares = @shares_by_giver([expense_id])
    for giver, lines in lines_by_giver {
      share = shares.get(giver) else 0
      update = Update {
        at: tx.now,
        reason,
        expense: expense_id,
        expense_amount,
        previous_share: share - lines.sum(line => line.share - line.previous_share),
        share,
        gifts: lines,
      }

      @updates.insert((giver, "{change_id}-{expense_id}"), update)
    }
  }
}

// Why an expense's shares have changed.
fn reason_for_shares(previous_amount: Amount?, amount: Amount) -> Reason {
  if previous_amount is none { return :posted }
  if previous_amount == some(amount) { :reassigned } else { :corrected }
}

// A line for each share that has changed, by expense and then by giver. Expenses and lines are in
// the order of their ids.
fn State.changed_shares(self, before: State) -> Lines {
  var edits = List<((Text, Text), Amount, Amount)>()
  _ = @shares.all_changes(before.shares, (key, was, now) => {
    edits.push((key, was?.amount else 0, now?.amount else 0))
    true
  })

  edits.sort()
  var changes = Lines()
  for ((expense_id, gift_id), previous_share, share) in edits {
    gift = @gift(gift_id)
    giver = gift.giver else continue
    line = GiftLine { gift: gift_id, previous_share, share, remaining: gift.remaining() }
    changes.get_or_insert(expense_id, Map()).get_or_insert(giver, []).push(line)
  }

  changes
}

// For each share of a gift whose giver has changed, a line for its former giver and one for its new
// one. Lines are in the order of their gifts' ids.
fn State.changed_givers(self, before: State) -> Lines {
  var changed = List<Text>()
  _ = @gifts.all_changes(before.gifts, (id, was, now) => {
    if was is some(first) and now is some(gift) and gift.giver != first.giver { changed.push(id) }
    true
  })

  var changes = Lines()
  for id in changed.sorted() {
    (was, now) = (before.gift(id), @gift(id))
    for share in @shares.all_with_key(it => it.gift, id).values() {
      edit lines = changes.get_or_insert(share.expense, Map())
      if was.giver is some(giver) {
        lost = GiftLine { gift: id, previous_share: share.amount, share: 0, remaining: 0 }
        lines.get_or_insert(giver, []).push(lost)
      }

      if now.giver is some(giver) {
        gained = GiftLine {
          gift: id,
          previous_share: 0,
          share: share.amount,
          remaining: now.remaining(),
        }

        lines.get_or_insert(giver, []).push(gained)
      }
    }
  }

  changes
}

fn State.shares_by_giver(self, expense_ids: [Text]) -> Map<Text, Money> {
  var totals = Map<Text, Money>()
  for expense_id in expense_ids {
    for row in @shares.all().under(expense_id) {
      share = row.value()
      if @gift(share.gift).giver is some(giver) { totals.get_or_insert(giver, 0) += share.amount }
    }
  }

  totals
}

// ## Closings

fn State.closed_since(self, before: State) -> List<Text> {
  var closed = List<Text>()
  _ = @purposes.all_changes(before.purposes, (id, _, _) => {
    if @is_closed(id) and not before.is_closed(id) { closed.push(id) }
    true
  })

  closed
}

// Tells whoever pays toward the purpose's expenses, or has money left that's reserved for it.
fn State.tell_of_closing(edit self, purpose: Str, edit tx: Tx) {
  shares = @shares_by_giver(@expenses.all_with_key(it => it.purpose, purpose).keys())
  var lines_by_giver = @leftovers_by_giver(purpose)
  for giver, _ in shares { _ = lines_by_giver.get_or_insert(giver, []) }

  // They all get the same id, as they do for an expense.
  id = "{tx.new_id()}-{purpose}"
  closing = @latest_closing(purpose)
  for giver, lines in lines_by_giver {
    share = shares.get(giver) else 0
    update = Update {
      at: tx.now,
      reason: :closed,
      expense: none,
      expense_amount: none,
      closed_purpose: purpose,
      closing,
      previous_share: share,
      share,
      gifts: lines.sorted_by(line => line.gift[..]),
    }

    @updates.insert((giver, id), update)
  }
}

fn State.leftovers_by_giver(self, purpose: Str) -> Map<Text, List<GiftLine>> {
  var lines = Map<Text, List<GiftLine>>()
  for row in @gifts.all_by(it => it.unspent).under(purpose) {
    gift = row.value()
    giver = gift.giver else continue
    line = GiftLine {
      gift: row.key(),
      previous_share: gift.spent,
      share: gift.spent,
      remaining: gift.remaining(),
    }

    lines.get_or_insert(giver, []).push(line)
  }

  lines
}

// ## What an update shows

// An expense may have been refiled since a reserved gift paid for it, so the gift's purpose comes
// first. One update never lists gifts that are reserved for two purposes.
pub fn State.purpose_of(self, update: Update) -> Text {
  @reserved_purpose_in(update.gifts) else update.closed_purpose else @expense_of(update).purpose
}

// The purpose of the first of these gifts that has one.
fn State.reserved_purpose_in(self, lines: [GiftLine]) -> Text? {
  spec first = lines.first_where(line => @gifts.row(line.gift)?.purpose is not none)
  claim result == if first is some(line) { @gifts.row(line.gift)?.purpose } else { none }

  for line in lines {
    purpose = @gifts.read(line.gift, gift => gift.purpose) else panic("a gift is never removed")
    if purpose is not none { return purpose }
  }

  none
}

// Whoever was sent an update may read its news.
pub fn State.news_of(self, update: Update) -> News {
  purpose = update.closed_purpose else return @expense_of(update).news
  @closing_news.get((purpose, update.closing)) else panic("closing news is never removed")
}

fn State.expense_of(self, update: Update) -> Expense {
  @expense(update.expense else panic("only a closed update has no expense"))
}
