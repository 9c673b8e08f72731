// The changes that the routes make to the parish's books. shares.stet works out who pays.
part of state

// ## Purposes

pub fn State.add_purpose(edit self, edit tx: Tx, name: NewPurposeName) -> (Text, Purpose) {
  require_treasurer(tx)
  (id, purpose) = (tx.new_id(), Purpose { name })
  if @purposes.has_conflict(id, purpose) {
    fail error.conflict("There's already a purpose with that name.", code: "taken")
  }

  @purposes.insert(id, purpose)
  (id, purpose)
}

pub fn State.close_purpose(edit self, tx: Tx, id: Str, news: News) -> Purpose {
  claim succeeds == (tx.role >= treasurer_role and (old self).purposes.row(id) is not none)
  claim if succeeds {
    (old self).purposes.row(id) is some(was)
      and result == Purpose { ..was, is_closed: true, latest_closing: result.latest_closing }
      and result.latest_closing == was.latest_closing + if was.is_closed { 0 } else { 1 }
      and @purposes.row(id) == some(result)
      and @closing_news.row((id, result.latest_closing)) == some(news)
      and (was.is_closed or (old self).closing_news.row((id, result.latest_closing)) is none)
  }

  // It touches no gift, share or expense, and no other purpose or closing.
  claim identical(self, State { ..old self, purposes: @purposes, closing_news: @closing_news })
  claim @purposes.differs_only_at(old @purposes, id)
  claim if succeeds {
    @closing_news.differs_only_at(old @closing_news, (id, result.latest_closing))
  }

  claim if fails { identical(self, old self) }

  require_treasurer(tx)
  var purpose = error.found(@purposes.get(id))
  if purpose.is_closed {
    @closing_news.put((id, purpose.latest_closing), news)
    return purpose
  }

  purpose.is_closed = true
  purpose.latest_closing += 1
  @purposes.put(id, purpose)
  @closing_news.insert((id, purpose.latest_closing), news)
  purpose
}

pub fn State.reopen_purpose(edit self, tx: Tx, id: Str) -> Purpose {
  claim succeeds == (tx.role >= treasurer_role and (old self).purposes.row(id) is not none)
  claim if succeeds { not result.is_closed and @purposes.row(id) == some(result) }

  // It touches nothing else, so earlier updates keep their closing news.
  claim identical(self, State { ..old self, purposes: @purposes })
  claim @purposes.differs_only_at(old @purposes, id)

  require_treasurer(tx)
  purpose = Purpose { ..error.found(@purposes.get(id)), is_closed: false }
  @purposes.put(id, purpose)
  purpose
}

pub fn State.appoint_leader(edit self, tx: Tx, purpose: Str, person: Str) {
  require_treasurer(tx)
  if not @purposes.has(purpose) or tx.members.get(person) is none { fail error.not_found() }
  if not @leaders.has((purpose, person)) {
    @leaders.insert((purpose, person), Leader { since: tx.now })
  }
}

pub fn State.dismiss_leader(edit self, tx: Tx, purpose: Str, person: Str) {
  require_treasurer(tx)
  if not @leaders.has((purpose, person)) { fail error.not_found() }
  @leaders.remove((purpose, person))
}

// ## Gifts

pub data NewGift is Json { giver: Text?, purpose: Text?, received_on: time.Date, amount: NewAmount }

pub fn State.record_gift(edit self, edit tx: Tx, new: NewGift) -> (Text, Gift) {
  // It saves a new gift, which is just what was asked for.
  claim if succeeds {
    result.1 == Gift {
      giver: new.giver,
      purpose: new.purpose,
      received_on: new.received_on,
      amount: new.amount,
      spent: 0,
    }
      and @gifts.row(result.0) == some(result.1)
      and (old self).gifts.row(result.0) is none
      and @keeps_gifts_but(result.0, old self)
  }

  require_treasurer(tx)
  NewGift { giver, purpose, received_on, amount } = new
  if giver is some(person) and tx.members.get(person) is none {
    fail error.bad_request("There's no such person.", code: "unknown_giver")
  }

  if purpose is some(reserved_for) and not @purposes.has(reserved_for) { fail unknown_purpose() }

  // A mistyped year would put the gift ahead of all the others.
  if received_on.year < 1900 {
    fail error.bad_request("A gift can't be dated before 1900.", code: "early_date")
  }

  // The parish's time zone isn't known, and the earliest one is 14 hours ahead of UTC.
  if received_on > time.date(tx.now + 14h) {
    fail error.bad_request("That day hasn't come yet.", code: "future_date")
  }

  if @is_closed(purpose) { fail purpose_closed() }

  id = tx.new_id()
  gift = Gift { giver, purpose, received_on, amount }
  @gifts.insert(id, gift)
  (id, gift)
}

// Makes a new gift of all that remains of this one, for another purpose or as general money.
pub fn State.move_gift(edit self, edit tx: Tx, id: Str, purpose: Text?) -> (Text, Gift) {
  claim if succeeds {
    (old self).gifts.row(id) is some(was)
      and @gifts.row(id) == some(Gift { ..was, amount: was.spent })
      and (old self).gifts.row(result.0) is none
      and @gifts.row(result.0) == some(result.1)
      and result.1.giver == was.giver
      and result.1.purpose == purpose
      and result.1.received_on == was.received_on
      and result.1.amount == was.amount - was.spent
      and result.1.spent == 0
      and result.1.moved_from == some(id)
  }

  // No share changes, and nobody gains or loses a cent.
  claim identical(self, State { ..old self, gifts: @gifts })
  claim every giver: Text? { @keeps_totals_of(giver, old self) }

  // A refusal depends on no other gift, and doesn't tell a giver that someone else's exists.
  spec refusal = (old self).refusal_to_move(old tx, id, purpose)
  claim if fails problem { identical(refusal, some(problem)) } else { refusal is none }

  gift = error.found(@gifts.get(id))
  require_mover(tx, gift)
  if not @is_closed(gift.purpose) { fail not_closed() }
  if purpose is some(chosen) and not @purposes.has(chosen) { fail unknown_purpose() }
  if @is_closed(purpose) { fail purpose_closed() }
  if gift.remaining() == 0 { fail nothing_left() }

  rest_id = tx.new_id()
  rest = Gift {
    ..gift,
    purpose,
    amount: gift.remaining(),
    spent: 0,
    moved_from: id,
    first_part: gift.first_part else id,
  }

  @gifts.insert(rest_id, rest)
  @gifts.put(id, Gift { ..gift, amount: gift.spent })
  (rest_id, rest)
}

// Parts that are linked by moves are still one person's gift, so they all get the new giver.
pub fn State.set_giver(edit self, tx: Tx, id: Str, giver: Text?) -> Gift {
  claim if succeeds {
    (old self).gifts.row(id) is some(was)
      and result == Gift { ..was, giver }
      and @gifts.row(id) == some(result)
  }

  // Nothing else changes, so each part keeps its shares and its place in the order of spending.
  claim every other: Text {
    if succeeds and (old self).is_part_of(other, id) and (old self).gifts.row(other) is some(was) {
      @gifts.row(other) == some(Gift { ..was, giver })
    } else {
      @gifts.row(other) == (old self).gifts.row(other)
    }
  }

  claim identical(self, State { ..old self, gifts: @gifts })

  require_treasurer(tx)
  if giver is some(person) and tx.members.get(person) is none { fail error.not_found() }
  if not @gifts.has(id) { fail error.not_found() }

  parts = @parts_of(id)
  for done, part_id in parts {
    invariant every other: Text {
      if parts[..done].has(other) and (old self).gifts.row(other) is some(was) {
        @gifts.row(other) == some(Gift { ..was, giver })
      } else {
        @gifts.row(other) == (old self).gifts.row(other)
      }
    }

    @gifts.put(part_id, Gift { ..@gift(part_id), giver })
  }

  @gift(id)
}

// This gift, and all that are linked to it by moves.
fn State.parts_of(self, id: Str) -> List<Text> {
  claim result.has(id)
  claim every other: Text { result.has(other) == @is_part_of(other, id) }

  first = @gift(id).first_part else id
  [first] + @gifts.all_with_key(it => it.first_part, first).keys()
}

// By `part_only`, the treasurer says that she means this part alone, of a gift that was moved.
pub data GiftCorrection is Json { amount: Amount, part_only: Bool = false }

// If more of the gift has been spent than it now comes to, the difference is reassigned.
pub fn State.correct_gift(edit self, tx: Tx, id: Str, correction: GiftCorrection) -> Gift {
  spec amount = correction.amount
  claim if succeeds {
    @gifts.row(id)?.amount == some(amount) and @keeps_gifts_but(id, old self)
  }

  // Neither end of a move is corrected unless she says so.
  claim if (old self).keeps_parts_together() and (old self).is_end_of_a_move(id) {
    correction.part_only or (fails and identical(self, old self))
  }

  // Work that's been paid for stays paid for. No expense is even written back as it was, since a
  // change can write only so much, and a gift may have paid for thousands with long news.
  claim identical(@expenses, old @expenses)

  // The shares still add up, for each expense and for each gift.
  claim if succeeds {
    @keeps_amounts_since(old self) and @keeps_spending_since(old self)
  }

  // It reassigns no more than it has to, and from the latest expense back.
  claim if succeeds { @spent(id) == min(amount, (old self).spent(id)) }
  claim @only_reassigns_from(id, old self) and @reassigns_latest_first(id, old self)
  claim if succeeds { @spends_in_order_since(old self) }

  // If it has one part or she says so, she's refused only if it's still overspent once no other
  // gift can take any more.
  spec is_clear = correction.part_only or (old self).has_one_part(id)
  claim if fails
      and is_clear
      and tx.role >= treasurer_role
      and (old self).gifts.row(id) is not none {
    @spent(id) > amount and every expense: Text { @has_nothing_to_reassign(expense, id) }
  }

  require_treasurer(tx)
  if not @gifts.has(id) { fail error.not_found() }
  if not correction.part_only { @require_one_part(id) }
  if @gift(id).spent > correction.amount { @reassign_excess(id, correction.amount) }

  var gift = @gift(id)
  if gift.spent > correction.amount { fail not_enough_money() }
  gift.amount = correction.amount
  @gifts.put(id, gift)
  gift
}

fn State.require_one_part(self, id: Str) {
  parts = @parts_of(id)
  if parts.all(part => part == id) { return }

  (count, total) = (parts.size, parts.sum(part => @gift(part).amount))
  fail error.conflict(
    "Its {count} parts add up to {total}. To correct this part alone, add \"part_only\": true.",
    code: "has_parts",
  )
}

// ## Expenses

pub fn State.post_expense(
  edit self,
  edit tx: Tx,
  purpose: Str,
  news: News,
  amount: NewAmount,
) -> (Text, Expense) {
  // It saves and returns a new expense, which is just what was asked for.
  claim if succeeds {
    result.1
        == Expense { purpose, news, amount, posted_by: (old tx).user_id, posted_at: (old tx).now }
      and @expenses.row(result.0) == some(result.1)
      and (old self).expenses.row(result.0) is none
      and @keeps_gifts_but(none, old self)
  }

  // The shares still add up, for each expense and for each gift.
  claim if succeeds {
    @keeps_amounts_since(old self) and @keeps_spending_since(old self)
  }

  // Other expenses keep their shares.
  claim if succeeds { @only_raises_shares_of(result.0, old self) }

  // An open purpose accepts it whenever the money is there, and a refusal says no more than the
  // totals do.
  spec refusal = (old self).refusal_to_post(old tx, purpose, amount)
  claim if fails problem { identical(refusal, some(problem)) } else { refusal is none }

  if not @purposes.has(purpose) { fail error.not_found() }
  @require_leader(tx.user_id, tx.role, purpose)
  if @is_closed(purpose) { fail purpose_closed() }

  id = tx.new_id()
  @expenses.insert(id, Expense {
    purpose,
    news,
    amount: 0,
    posted_by: tx.user_id,
    posted_at: tx.now,
  })

  @raise_to(id, amount)
  (id, @expense(id))
}

// What's left out stays as it is. A null is refused, since it may be meant to erase the news.
pub data ExpenseCorrection { news: News?, amount: Amount? }
  where news is not none or amount is not none, "needs news, an amount or both"

ExpenseCorrection is Json { null_is_none = false }

pub fn State.correct_expense(edit self, tx: Tx, id: Str, correction: ExpenseCorrection) -> Expense {
  spec amount = correction.amount else (old self).expense_amount(id)
  claim if succeeds {
    (old self).expenses.row(id) is some(was)
      and result == Expense { ..was, news: correction.news else was.news, amount }
      and @expenses.row(id) == some(result)
      and @keeps_gifts_but(none, old self)
  }

  // New wording alone changes no share.
  claim if correction.amount is none {
    identical(@shares, old @shares)
      and identical(@gifts, old @gifts)
      and @expenses.differs_only_at(old @expenses, id)
  }

  // The shares still add up, for each expense and for each gift.
  claim if succeeds {
    @keeps_amounts_since(old self) and @keeps_spending_since(old self)
  }

  // Only the difference is drawn or given back. So raising an expense lowers nobody's share,
  // lowering it raises nobody's, and other expenses keep theirs.
  claim if amount >= (old self).expense_amount(id) { @only_raises_shares_of(id, old self) }
  claim if amount <= (old self).expense_amount(id) { @only_lowers_shares_of(id, old self) }

  // General money goes back before reserved money, and newer gifts before older ones.
  claim @gives_back_in_order(id, old self)

  // It's accepted whenever the money for the difference is there, unless a leader is changing its
  // amount while its purpose is closed.
  spec refusal = (old self).refusal_to_correct(tx, id, amount)
  claim if fails problem { identical(refusal, some(problem)) } else { refusal is none }

  expense = error.found(@expenses.get(id))
  @require_leader(tx.user_id, tx.role, expense.purpose)
  if correction.amount is some(new) {
    if new != expense.amount and tx.role < treasurer_role and @is_closed(expense.purpose) {
      fail purpose_closed()
    }

    if new < expense.amount { @lower_to(id, new) } else { @raise_to(id, new) }
  }

  if correction.news is some(news) { @expenses.put(id, Expense { ..@expense(id), news }) }
  @expense(id)
}

// It keeps its shares, so it can't leave a purpose whose reserved money pays for it.
pub fn State.refile_expense(edit self, tx: Tx, id: Str, purpose: Str) -> Expense {
  claim if succeeds {
    (old self).expenses.row(id) is some(was)
      and result == Expense { ..was, purpose }
      and @expenses.row(id) == some(result)
  }

  // It touches no gift, share or other expense.
  claim identical(self, State { ..old self, expenses: @expenses })
  claim @expenses.differs_only_at(old @expenses, id)

  // A refusal changes nothing, and nor does naming the purpose that it has.
  claim if fails or (old self).expenses.row(id)?.purpose == some(purpose) {
    identical(self, old self)
  }

  spec refusal = (old self).refusal_to_refile(tx, id, purpose)
  claim if fails problem { identical(refusal, some(problem)) } else { refusal is none }

  require_treasurer(tx)
  expense = error.found(@expenses.get(id))
  if not @purposes.has(purpose) { fail error.not_found() }
  if purpose == expense.purpose { return expense }
  if @is_closed(purpose) { fail purpose_closed() }
  if @uses_reserved_money(id) { fail reserved_money() }

  refiled = Expense { ..expense, purpose }
  @expenses.put(id, refiled)
  refiled
}

fn State.uses_reserved_money(self, expense_id: Str) -> Bool {
  @shares.all().under(expense_id).keys().any(key => @gift(key.1).purpose is not none)
}
