// The rules that run after every change, whichever route made it. If one is broken, nothing is
// saved. NOTES.md has them under the same subjects.
part of state

pub State is saved_state.Stored {
  keeps_members = true

  fn add_to_change(before: State, edit after: State, edit tx: Tx) {
    after.send_updates(before, edit tx)
  }

  fn rules(before: State, after: State, edit tx: Tx) {
    // A new table won't compile until it's listed here, so that it isn't left without rules.
    State {
      inviters: _,
      purposes: _,
      closing_news: _,
      leaders: _,
      gifts: _,
      expenses: _,
      shares: _,
      updates: _,
    } = after

    // Purposes
    treasurer_changes_purposes(before, after, edit tx)
    treasurer_chooses_leaders(before, after, edit tx)

    // Closings
    treasurer_words_closings(before, after, edit tx)
    reopening_makes_news_final(before, after, edit tx)
    closed_purposes_take_nothing(before, after, edit tx)

    // Moves
    givers_move_what_is_left(before, after, edit tx)

    // Gifts
    treasurer_records_gifts(before, after, edit tx)
    gifts_date_from_1900(before, after, edit tx)
    gifts_keep_their_terms(before, after, edit tx)
    new_givers_change_no_amount(before, after, edit tx)

    // Expenses
    leaders_change_expenses(before, after, edit tx)
    leaders_change_shares(before, after, edit tx)

    // Shares
    shares_add_up_to_expenses(before, after, edit tx)
    shares_add_up_to_what_is_spent(before, after, edit tx)

    // Reserved money and refiling
    treasurer_refiles(before, after, edit tx)
    reserved_gifts_pay_for_their_purpose(before, after, edit tx)

    // Feeds
    guard_feeds(before, after, edit tx)

    // These are only proved, since a check would have to read the gifts that didn't change.
    if not tx.skips_proof {
      proved require after.spends_in_order_since(before)
      proved require if before.keeps_parts_together() { after.keeps_parts_together() }
      proved require if before.honors_reservations() { after.honors_reservations() }
    }
  }
}

fn is_by_treasurer(tx: Tx) -> Bool { tx.role >= treasurer_role }

// ## Purposes

inline fn treasurer_changes_purposes(before: State, after: State, edit tx: Tx) {
  holds = after.purposes.all_changes(before.purposes, (_, was, now) => {
    is_by_treasurer(tx) and (was is none or was?.name == now?.name)
  })

  kept = tx.keeps_rule("only the treasurer changes a purpose, and it keeps its name", holds)
  proved require kept
}

inline fn treasurer_chooses_leaders(before: State, after: State, edit tx: Tx) {
  holds = after.leaders.all_changes(before.leaders, (_, _, _) => is_by_treasurer(tx))
  kept = tx.keeps_rule("only the treasurer appoints or dismisses a leader", holds)
  proved require kept
}

// ## Closings

inline fn treasurer_words_closings(before: State, after: State, edit tx: Tx) {
  holds = after.closing_news.all_changes(before.closing_news, (_, _, now) => {
    is_by_treasurer(tx) and now is not none
  })

  kept = tx.keeps_rule("only the treasurer words closing news, and it's never removed", holds)
  proved require kept
}

// Only the latest closing is reworded, while it lasts, and the next gets a number of its own.
inline fn reopening_makes_news_final(before: State, after: State, edit tx: Tx) {
  counts_closings = after.purposes.all_changes(before.purposes, (id, was, now) => {
    added = if after.is_closed(id) and not before.is_closed(id) { 1 } else { 0 }
    now?.latest_closing == some((was?.latest_closing else 0) + added)
  })

  rewords_latest = after.closing_news.all_changes(before.closing_news, ((id, closing), was, _) => {
    was is none
      or (before.is_closed(id) and before.purposes.get(id)?.latest_closing == some(closing))
  })

  kept = tx.keeps_rule(
    "a closing's news is final once it's reopened",
    counts_closings and rewords_latest,
  )
  proved require kept
}

inline fn closed_purposes_take_nothing(before: State, after: State, edit tx: Tx) {
  takes_no_gift = after.gifts.all_changes(before.gifts, (_, was, now) => {
    was is not none or not before.is_closed(now?.purpose)
  })

  takes_no_expense = after.expenses.all_changes(before.expenses, (_, was, now) => {
    expense = now else return true
    not before.is_closed(expense.purpose)
      or (was is some(first)
        and first.purpose == expense.purpose
        and (is_by_treasurer(tx) or expense.amount == first.amount))
  })

  kept = tx.keeps_rule(
    "a closed purpose takes nothing new, and only the treasurer changes its expenses' amounts",
    takes_no_gift and takes_no_expense,
  )
  proved require kept
}

// ## Moves

inline fn givers_move_what_is_left(before: State, after: State, edit tx: Tx) {
  holds = after.gifts.all_changes(before.gifts, (id, was, now) => {
    source = now?.moved_from else return true
    was is not none or (before.lets_move(tx, source) and after.only_splits(before, source, id))
  })

  kept = tx.keeps_rule(
    "only a gift's giver moves it, out of a closed purpose, and nothing else changes",
    holds,
  )
  proved require kept
}

// The treasurer stands in for the giver of a gift that has none.
fn State.lets_move(self, tx: Tx, gift_id: Str) -> Bool {
  gift = @gifts.get(gift_id) else return false
  @is_closed(gift.purpose)
    and if gift.giver is some(giver) { giver == tx.user_id } else { is_by_treasurer(tx) }
}

// The new gift has all that was left of its source, and no other gift has changed, nor any share.
fn State.only_splits(self, before: State, source_id: Str, new_id: Str) -> Bool {
  source = before.gifts.get(source_id) else return false
  new = @gifts.get(new_id) else return false
  @gifts.get(source_id) == some(Gift { ..source, amount: source.spent })
    and new.giver == source.giver
    and new.received_on == source.received_on
    and new.amount == source.amount - source.spent
    and new.spent == 0
    and @gifts.all_changes(before.gifts, (id, _, _) => { id == source_id or id == new_id })
    and @shares.all_changes(before.shares, (_, _, _) => false)
}

fn is_made_by_a_move(was: Gift?, now: Gift?) -> Bool { was is none and now?.moved_from is not none }

// ## Gifts

// `givers_move_what_is_left` says all that a change may do if it has a move.
inline fn treasurer_records_gifts(before: State, after: State, edit tx: Tx) {
  holds = is_by_treasurer(tx)
    or after.has_moved_a_gift_since(before)
    or after.gifts.all_changes(before.gifts, (_, was, now) => {
      was?.amount == now?.amount and was?.giver == now?.giver
    })

  kept = tx.keeps_rule("apart from a move, only the treasurer sets a gift's amount or giver", holds)
  proved require kept
}

fn State.has_moved_a_gift_since(self, before: State) -> Bool {
  // A table has no test for any change, only for all.
  not @gifts.all_changes(before.gifts, (_, was, now) => not is_made_by_a_move(was, now))
}

// Gifts that were saved before this rule may be older, and so may what's moved from them.
inline fn gifts_date_from_1900(before: State, after: State, edit tx: Tx) {
  holds = after.gifts.all_changes(before.gifts, (_, was, now) => {
    gift = now else return true
    was is not none or is_made_by_a_move(was, now) or gift.received_on.year >= 1900
  })

  kept = tx.keeps_rule("a new gift is dated 1900 or later", holds)
  proved require kept
}

inline fn gifts_keep_their_terms(before: State, after: State, edit tx: Tx) {
  holds = after.gifts.all_changes(before.gifts, (_, was, now) => {
    first = was else return true
    now is some(gift)
      and gift.purpose == first.purpose
      and gift.received_on == first.received_on
      and gift.moved_from == first.moved_from
  })

  kept = tx.keeps_rule("a gift keeps its purpose, date and origin", holds)
  proved require kept
}

inline fn new_givers_change_no_amount(before: State, after: State, edit tx: Tx) {
  keeps_givers = after.gifts.all_changes(before.gifts, (_, was, now) => {
    was is none or was?.giver == now?.giver
  })

  holds = keeps_givers or after.has_same_money_as(before)
  kept = tx.keeps_rule("a change of giver changes no share or amount", holds)
  proved require kept
}

fn State.has_same_money_as(self, before: State) -> Bool {
  @shares.all_changes(before.shares, (_, _, _) => false)
    and @expenses.all_changes(before.expenses, (_, was, now) => was?.amount == now?.amount)
    and @gifts.all_changes(before.gifts, (_, was, now) => {
      was?.amount == now?.amount and was?.spent == now?.spent
    })
}

// ## Expenses

inline fn leaders_change_expenses(before: State, after: State, edit tx: Tx) {
  holds = after.expenses.all_changes(before.expenses, (_, _, now) => {
    now is some(expense)
      and (is_by_treasurer(tx) or before.leaders.has((expense.purpose, tx.user_id)))
  })

  kept = tx.keeps_rule("only its leaders change an expense, and it's never removed", holds)
  proved require kept
}

// Shares can be reassigned from one gift to another while their expense stays as it was.
inline fn leaders_change_shares(before: State, after: State, edit tx: Tx) {
  holds = after.shares.all_changes(before.shares, (key, _, _) => {
    is_by_treasurer(tx)
      or (after.expenses.get(key.0) is some(expense)
        and before.leaders.has((expense.purpose, tx.user_id)))
  })

  kept = tx.keeps_rule("only an expense's leaders change who pays for it", holds)
  proved require kept
}

// ## Shares

inline fn shares_add_up_to_expenses(before: State, after: State, edit tx: Tx) {
  kept = tx.keeps_rule("an expense's shares add up to it", after.shares_match_expenses(before))
  proved require kept
}

// Gift's own `where` keeps what's spent within its amount.
inline fn shares_add_up_to_what_is_spent(before: State, after: State, edit tx: Tx) {
  kept =
    tx.keeps_rule("a gift's shares add up to what's spent of it", after.shares_match_gifts(before))
  proved require kept
}

// The claims on these two let a route's proof use what books.stet and shares.stet claim.
fn State.shares_match_expenses(self, before: State) -> Bool {
  claim if @keeps_amounts_since(before) { result }

  @shares.totals_match(
    before.shares,
    key: share => share.expense,
    amount: share => share.amount.units,
    totals: @expenses,
    totals_before: before.expenses,
    total: expense => expense.amount.units,
  )
}

fn State.shares_match_gifts(self, before: State) -> Bool {
  claim if @keeps_spending_since(before) { result }

  @shares.totals_match(
    before.shares,
    key: share => share.gift,
    amount: share => share.amount.units,
    totals: @gifts,
    totals_before: before.gifts,
    total: gift => gift.spent.units,
  )
}

// ## Reserved money and refiling

inline fn treasurer_refiles(before: State, after: State, edit tx: Tx) {
  refiles_nothing = after.expenses.all_changes(before.expenses, (_, was, now) => {
    was is none or was?.purpose == now?.purpose
  })

  holds = refiles_nothing or (is_by_treasurer(tx) and after.has_same_money_as(before))
  kept =
    tx.keeps_rule("only the treasurer refiles an expense, which changes no share or amount", holds)
  proved require kept
}

// Gifts keep their purposes, so a share only has to be checked when it grows, or when its expense
// is refiled.
inline fn reserved_gifts_pay_for_their_purpose(before: State, after: State, edit tx: Tx) {
  grown_shares_suit = after.shares.all_changes(before.shares, (key, was, now) => {
    share = now else return true
    if key != (share.expense, share.gift) { return false }
    if share.amount <= (was?.amount else 0) { return true }
    after.gifts.get(share.gift) is some(gift)
      and after.expenses.get(share.expense) is some(expense)
      and (gift.purpose is none or gift.purpose == some(expense.purpose))
  })

  refiled_shares_suit = after.expenses.all_changes(before.expenses, (id, was, now) => {
    if was is none or was?.purpose == now?.purpose { return true }
    after.shares.all().under(id).keys().all(key => {
      after.gifts.get(key.1) is some(gift)
        and (gift.purpose is none or gift.purpose == now?.purpose)
    })
  })

  kept = tx.keeps_rule(
    "a reserved gift pays only for its purpose",
    grown_shares_suit and refiled_shares_suit,
  )
  proved require kept
}

// ## Feeds

// This checks the work of updates.stet, so it shares no code with it.
fn guard_feeds(before: State, after: State, edit tx: Tx) {
  updates = after.updates
  feeds_are_private = updates.all_changes(before.updates, ((giver, _), was, now) => {
    was is none
      and now is some(update)
      and update.gifts.all(
        line => after.is_from(giver, line.gift) or before.is_from(giver, line.gift)
      )
  })

  tx.guard_rule("an update is only about its giver's gifts, and never changes", feeds_are_private)

  updates_are_true = updates.all_changes(before.updates, ((giver, _), _, now) => {
    update = now else return true
    expense = update.expense else return true
    after.has_true_lines(before, giver, expense, update.gifts)
      and after.has_true_totals(before, giver, expense, update)
  })

  tx.guard_rule("an update gives the true amounts of shares that changed", updates_are_true)

  one_update_each = updates.all_changes(before.updates, ((giver, _), _, now) => {
    expense = now?.expense else return true
    updates.count_by(it => it.giver_and_expense, (giver, expense))
      == before.updates.count_by(it => it.giver_and_expense, (giver, expense)) + 1
  })

  tx.guard_rule("a change sends a giver one update for each expense", one_update_each)
  tx.guard_rule("a giver whose share changes gets an update", after.tells_every_change(before))

  closings_are_real = updates.all_changes(before.updates, (_, _, now) => {
    purpose = now?.closed_purpose else return true
    after.is_closed(purpose) and not before.is_closed(purpose)
  })

  tx.guard_rule("only closing an open purpose sends a closed update", closings_are_real)

  closings_are_told = after.purposes.all_changes(before.purposes, (id, _, _) => {
    before.is_closed(id) or not after.is_closed(id) or after.tells_of_closing(before, id)
  })

  tx.guard_rule("a closing tells each of its givers once, with the true amounts", closings_are_told)
}

fn State.is_from(self, giver: Str, gift_id: Str) -> Bool {
  @gifts.read(gift_id, gift => gift.giver == some(giver)) == some(true)
}

// The other rules give a person no more than one line for a share, and only if it is or was theirs.
// So it's enough to count the lines.
fn State.tells_every_change(self, before: State) -> Bool {
  var told = Map<(Text, Text), Int>()
  _ = @updates.all_changes(before.updates, (_, _, now) => {
    update = now else return true
    expense = update.expense else return true
    for line in update.gifts { told.increment((expense, line.gift)) }
    true
  })

  tells_of_shares = @shares.all_changes(before.shares, (key, _, _) => {
    told.has(key) or @gifts.get(key.1)?.giver is none
  })

  tells_of_shares and @gifts.all_changes(before.gifts, (id, was, now) => {
    if was is none or was?.giver == now?.giver { return true }
    sides = [was?.giver, now?.giver].count(giver => giver is not none)
    @shares.all_with_key(it => it.gift, id).keys().all(key => told.get(key) == some(sides))
  })
}

// It has a line, each is for a share that changed, and none comes twice. While a gift isn't this
// giver's, they have no share by it, and nothing remains of it for them.
fn State.has_true_lines(self, before: State, giver: Str, expense: Str, lines: [GiftLine]) -> Bool {
  not lines.is_empty() and has_rising_ids(lines) and lines.all(line => {
    key = (expense, line.gift)
    gift = @gifts.get(line.gift) else return false
    previous = if before.is_from(giver, line.gift) {
      before.shares.get(key)?.amount else 0
    } else {
      0
    }

    line.share != line.previous_share
      and line.previous_share == previous
      and if gift.giver == some(giver) {
        line.share == (@shares.get(key)?.amount else 0)
          and line.remaining == gift.amount - gift.spent
      } else {
        line.share == 0 and line.remaining == 0
      }
  })
}

fn has_rising_ids(lines: [GiftLine]) -> Bool {
  every i in 1..lines.size { lines[i - 1].gift < lines[i].gift }
}

// Every change to a share is told, so an update goes on from the giver's last one for its expense.
fn State.has_true_totals(self, before: State, giver: Str, expense: Str, update: Update) -> Bool {
  earlier = before.updates.all_with_key(it => it.giver_and_expense, (giver, expense))
  last_told = earlier.reversed().limit(1).values().first()?.share else 0
  change = update.gifts.sum(line => line.share - line.previous_share)
  update.previous_share == last_told
    and update.share == last_told + change
    and @expenses.get(expense)?.amount == update.expense_amount
}

// This takes each real share and leftover away from what was told, and then nothing may be left.
fn State.tells_of_closing(self, before: State, purpose: Str) -> Bool {
  closing = @purposes.get(purpose)?.latest_closing
  var shares_told = Map<Text, Money>(), lines_told = 0
  is_each_true = @updates.all_changes(before.updates, ((giver, _), _, now) => {
    update = now else return true
    if update.closed_purpose != some(purpose) { return true }
    if some(update.closing) != closing { return false }
    if shares_told.has(giver) or not @has_true_leftovers(giver, purpose, update) { return false }
    shares_told[giver] = update.share
    lines_told += update.gifts.size
    true
  })

  for expense in @expenses.all_with_key(it => it.purpose, purpose) {
    for row in @shares.all().under(expense.key()) {
      share = row.value()
      giver = @gifts.get(share.gift)?.giver else continue
      shares_told.get_or_insert(giver, 0) -= share.amount
    }
  }

  for gift in @gifts.all_with_key(it => it.remaining, purpose) {
    if gift.value().giver is not none { lines_told -= 1 }
  }

  is_each_true and lines_told == 0 and shares_told.all((_, left) => left == 0)
}

// It has something to tell, shows no change of share, and lists only gifts that can be moved.
fn State.has_true_leftovers(self, giver: Str, purpose: Str, update: Update) -> Bool {
  (update.share > 0 or not update.gifts.is_empty())
    and update.previous_share == update.share
    and has_rising_ids(update.gifts)
    and update.gifts.all(line => {
      gift = @gifts.get(line.gift) else return false
      gift.giver == some(giver)
        and gift.purpose == some(purpose)
        and line.previous_share == gift.spent
        and line.share == gift.spent
        and line.remaining == gift.amount - gift.spent
        and line.remaining > 0
    })
}
