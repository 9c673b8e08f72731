// The terms that the claims use. None of this runs.
part of state

spec fn State.expense_amount(self, id: Str) -> Money { @expenses.row(id)?.amount else 0 }

spec fn State.suits(self, gift_id: Str, purpose: Str) -> Bool {
  @gifts.row(gift_id) is some(gift) and (gift.purpose is none or gift.purpose == some(purpose))
}

spec fn State.may_pay(self, gift_id: Str, expense_id: Str) -> Bool {
  @expenses.row(expense_id) is some(expense) and @suits(gift_id, expense.purpose)
}

// No gift or expense has changed, but for what's spent.
spec fn State.keeps_terms_of(self, before: State) -> Bool {
  (every id: Text {
    match (before.gifts.row(id), @gifts.row(id)) {
      (some(was), some(now)) => was.giver == now.giver
        and was.purpose == now.purpose
        and was.received_on == now.received_on
        and was.amount == now.amount
        and was.moved_from == now.moved_from
        and was.first_part == now.first_part
      (was, now) => was is none and now is none
    }
  })
    and every id: Text {
      match (before.expenses.row(id), @expenses.row(id)) {
        (some(was), some(now)) => now == Expense { ..was, amount: now.amount }
        (was, now) => was is none and now is none
      }
    }
}

// No gift has come, gone or changed its amount, but for this one.
spec fn State.keeps_gifts_but(self, changed: Text?, before: State) -> Bool {
  every id: Text {
    changed == some(id) or @gifts.row(id)?.amount == before.gifts.row(id)?.amount
  }
}

// This giver's gifts come to what they did, and as much is left of them.
spec fn State.keeps_totals_of(self, giver: Text?, before: State) -> Bool {
  given = @gifts.sum_change(before.gifts, gift => {
    if gift.giver == giver { gift.amount.units } else { 0 }
  })

  left = @gifts.sum_change(before.gifts, gift => {
    if gift.giver == giver { gift.amount.units - gift.spent.units } else { 0 }
  })

  given == 0 and left == 0
}

// Each share that has changed is under its own key, and each that has grown suits its gift.
spec fn State.honors_reservations_since(self, before: State) -> Bool {
  every key: (Text, Text) {
    if @shares.row(key) is some(share) and before.shares.row(key) != some(share) {
      key == (share.expense, share.gift)
        and (share.amount <= (before.shares.row(key)?.amount else 0) or @may_pay(key.1, key.0))
    }
  }
}

// No gift pays for anything that it wasn't given for, however its share or that expense got there.
spec fn State.honors_reservations(self) -> Bool {
  every key: (Text, Text) {
    if @shares.row(key) is not none { @may_pay(key.1, key.0) }
  }
}

pub proof fn new_parish_honors_reservations() { claim State {}.honors_reservations() }

// What's spent of each gift has changed by as much as its shares have.
spec fn State.keeps_spending_since(self, before: State) -> Bool {
  every id: Text {
    @shares.sum_change(before.shares, share => if share.gift == id {
      share.amount.units
    } else {
      0
    }) == (@gifts.row(id)?.spent else 0).units - (before.gifts.row(id)?.spent else 0).units
  }
}

// Each expense's amount has changed by as much as its shares have.
spec fn State.keeps_amounts_since(self, before: State) -> Bool {
  every id: Text {
    @cents_added_to(id, before) == @expense_amount(id).units - before.expense_amount(id).units
  }
}

// This expense's shares have grown by `change` in all, and any other's come to what they did.
spec fn State.adds_to_shares(self, before: State, expense_id: Str, change: Money) -> Bool {
  every id: Text {
    @cents_added_to(id, before) == if id == expense_id { change.units } else { 0 }
  }
}

spec fn State.cents_added_to(self, expense_id: Str, before: State) -> Int? {
  @shares.sum_change(before.shares, share => if share.expense == expense_id {
    share.amount.units
  } else {
    0
  })
}

// ## The order of spending

spec fn State.share(self, expense_id: Str, gift_id: Str) -> Money {
  @shares.row((expense_id, gift_id))?.amount else 0
}

spec fn State.spent(self, gift_id: Str) -> Money { @gifts.row(gift_id)?.spent else 0 }

spec fn State.left(self, gift_id: Str) -> Money {
  if @gifts.row(gift_id) is some(gift) { gift.amount - gift.spent } else { 0 }
}

// Reserved money goes before general money, and then the older gift, and then the lower id.
spec fn State.goes_before(self, first_id: Str, second_id: Str) -> Bool {
  first = @gifts.row(first_id) else return false
  second = @gifts.row(second_id) else return false
  if (first.purpose is none) != (second.purpose is none) { return second.purpose is none }
  if first.received_on != second.received_on { return first.received_on < second.received_on }
  first_id < second_id
}

spec fn State.is_in_fund(self, gift_id: Str, fund: Str) -> Bool {
  @gifts.row(gift_id) is some(gift) and (gift.purpose else general_fund) == fund
}

spec fn State.is_true_to_gift(self, offer: Offer) -> Bool {
  @gifts.row(offer.gift) is some(gift)
    and offer.is_reserved == (gift.purpose is not none)
    and offer.received_on == gift.received_on
}

spec fn State.is_all_that_is_left(self, offer: Offer) -> Bool {
  @is_true_to_gift(offer) and offer.amount == @left(offer.gift)
}

spec fn has_gift(offers: [Offer], gift_id: Str) -> Bool {
  any offer in offers { offer.gift == gift_id }
}

// A gift may be left out only if the offers are enough, and all go before it.
spec fn State.is_found_or_not_needed(self, gift_id: Str, offers: [Offer], wanted: Money) -> Bool {
  has_gift(offers, gift_id)
    or (offers.sum(offer => offer.amount) >= wanted
      and every offer in offers { @goes_before(offer.gift, gift_id) })
}

// Where a share has grown, each suitable gift that goes before its own has nothing left.
spec fn State.spends_in_order_since(self, before: State) -> Bool { @passes_over_only(before, none) }

// The same, but for one gift.
spec fn State.passes_over_only(self, before: State, without: Text?) -> Bool {
  every expense: Text {
    every payer: Text {
      every other: Text {
        if @share(expense, payer) > before.share(expense, payer)
            and @may_pay(other, expense)
            and @goes_before(other, payer) {
          @left(other) == 0 or without == some(other)
        }
      }
    }
  }
}

spec fn State.uses_up(self, portions: [Portion], gift_id: Str) -> Bool {
  any portion in portions {
    portion.offer.gift == gift_id and portion.taken == @left(gift_id)
  }
}

// The portions have been taken from their gifts, and no other share has changed.
spec fn State.has_paid(self, before: State, expense_id: Str, portions: [Portion]) -> Bool {
  (every portion in portions {
    @left(portion.offer.gift) <= before.left(portion.offer.gift) - portion.taken
  })
    and (every gift: Text {
      @spent(gift) == before.spent(gift)
        or (@spent(gift) > before.spent(gift) and draws_on(portions, gift))
    })
    and every expense: Text {
      every gift: Text {
        if @shares.row((expense, gift)) != before.shares.row((expense, gift)) {
          expense == expense_id
            and draws_on(portions, gift)
            and @share(expense, gift) > before.share(expense, gift)
        }
      }
    }
}

spec fn draws_on(portions: [Portion], gift_id: Str) -> Bool {
  any portion in portions { portion.offer.gift == gift_id and portion.taken > 0 }
}

// ## Corrections

spec fn State.only_lowers_shares_of(self, expense_id: Str, before: State) -> Bool {
  every expense: Text {
    every gift: Text {
      if @share(expense, gift) != before.share(expense, gift) {
        expense == expense_id and @share(expense, gift) < before.share(expense, gift)
      }
    }
  }
}

spec fn State.only_raises_shares_of(self, expense_id: Str, before: State) -> Bool {
  before.only_lowers_shares_of(expense_id, self)
}

// Where a share has shrunk, no gift that goes after its own still pays for the expense.
spec fn State.gives_back_in_order(self, expense_id: Str, before: State) -> Bool {
  every repaid: Text {
    every other: Text {
      if @share(expense_id, repaid) < before.share(expense_id, repaid)
          and before.goes_before(repaid, other) {
        @share(expense_id, other) == 0
      }
    }
  }
}

// This gift pays no more toward any expense than it did, and no other gift pays less.
spec fn State.only_reassigns_from(self, gift_id: Str, before: State) -> Bool {
  (every expense: Text {
    @share(expense, gift_id) <= before.share(expense, gift_id)
      and (before.pays_for(expense, gift_id) or not @pays_for(expense, gift_id))
  })
    and (every other: Text { other == gift_id or @left(other) <= before.left(other) })
    and every expense: Text {
      every other: Text {
        other == gift_id or @share(expense, other) >= before.share(expense, other)
      }
    }
}

// Where this gift's share has shrunk, no more of it could be reassigned in a later expense.
spec fn State.reassigns_latest_first(self, gift_id: Str, before: State) -> Bool {
  every earlier: Text {
    every later: Text {
      if earlier < later and @share(earlier, gift_id) < before.share(earlier, gift_id) {
        @has_nothing_to_reassign(later, gift_id)
      }
    }
  }
}

// The gift has no share of this expense, or else no other suitable gift has anything left.
spec fn State.has_nothing_to_reassign(self, expense_id: Str, gift_id: Str) -> Bool {
  not @pays_for(expense_id, gift_id) or every other: Text {
    if other != gift_id and @may_pay(other, expense_id) { @left(other) == 0 }
  }
}

// `State.rules` keeps each share under its own key.
spec fn State.pays_for(self, expense_id: Str, gift_id: Str) -> Bool {
  @shares.row((expense_id, gift_id)) is some(share)
    and share.expense == expense_id
    and share.gift == gift_id
}

// ## The parts of a gift

spec fn State.is_part_of(self, part_id: Str, gift_id: Str) -> Bool {
  first = @gifts.row(gift_id)?.first_part else gift_id
  part_id == first or @gifts.row(part_id)?.first_part == some(first)
}

spec fn State.has_one_part(self, id: Str) -> Bool {
  every other: Text { other == id or not @is_part_of(other, id) }
}

// A move made this gift, or made another from it.
spec fn State.is_end_of_a_move(self, id: Str) -> Bool {
  @gifts.row(id)?.moved_from is not none
    or any other: Text { @gifts.row(other)?.moved_from == some(id) }
}

// A moved gift has the same giver and first part as the one that it came from, and a first part
// wasn't itself moved. So gifts that are linked by any number of moves have one giver.
spec fn State.keeps_parts_together(self) -> Bool {
  every id: Text {
    if @gifts.row(id) is some(gift) {
      (if gift.moved_from is some(source_id) {
        @gifts.row(source_id) is some(source)
          and gift.giver == source.giver
          and gift.first_part == some(source.first_part else source_id)
      })
        and if gift.first_part is some(first_id) {
          @gifts.row(first_id) is some(first) and first.first_part is none
        }
    }
  }
}

// This covers a new parish, and one whose gifts were all saved before any could be moved.
pub proof fn unmoved_gifts_are_together(state: State) {
  require every id: Text {
    state.gifts.row(id)?.moved_from is none and state.gifts.row(id)?.first_part is none
  }

  claim state.keeps_parts_together()
}

// ## Refusals

spec fn State.refusal_to_post(self, tx: Tx, purpose: Str, amount: Amount) -> error.Error? {
  if @purposes.row(purpose) is none { return error.not_found() }
  @refusal_to_spend(tx, purpose, amount.units, must_be_open: true)
}

spec fn State.refusal_to_correct(self, tx: Tx, id: Str, amount: Amount) -> error.Error? {
  expense = @expenses.row(id) else return error.not_found()
  extra = amount.units - expense.amount.units
  @refusal_to_spend(
    tx,
    expense.purpose,
    extra,
    must_be_open: extra != 0 and tx.role < treasurer_role,
  )
}

spec fn State.refusal_to_spend(
  self,
  tx: Tx,
  purpose: Str,
  cents: Int,
  must_be_open: Bool,
) -> error.Error? {
  if tx.role < treasurer_role and @leaders.row((purpose, tx.user_id)) is none {
    return not_a_leader()
  }

  if must_be_open and @purposes.row(purpose)?.is_closed == some(true) { return purpose_closed() }
  if cents > 0 and cents > @cents_for(purpose) { not_enough_money() } else { none }
}

spec fn State.refusal_to_move(self, tx: Tx, id: Str, purpose: Text?) -> error.Error? {
  gift = @gifts.row(id) else return error.not_found()
  is_treasurer = tx.role >= treasurer_role
  may_move = if gift.giver is some(giver) { giver == tx.user_id } else { is_treasurer }
  if not may_move {
    return if is_treasurer { error.forbidden() } else { error.not_found() }
  }

  if not @is_closed(gift.purpose) { return not_closed() }
  if purpose is some(chosen) {
    row = @purposes.row(chosen) else return unknown_purpose()
    if row.is_closed { return purpose_closed() }
  }

  if gift.spent == gift.amount { nothing_left() } else { none }
}

spec fn State.refusal_to_refile(self, tx: Tx, id: Str, purpose: Str) -> error.Error? {
  if tx.role < treasurer_role { return error.forbidden() }
  expense = @expenses.row(id) else return error.not_found()
  chosen = @purposes.row(purpose) else return error.not_found()
  if purpose == expense.purpose { return none }
  if chosen.is_closed { return purpose_closed() }
  if @has_only_general_money(id) { none } else { reserved_money() }
}

spec fn State.has_only_general_money(self, expense_id: Str) -> Bool {
  every gift: Text {
    if @shares.row((expense_id, gift)) is not none { @is_in_fund(gift, general_fund) }
  }
}

// All that's left of the general gifts and of those that are reserved for this purpose.
spec fn State.cents_for(self, purpose: Str) -> Int {
  claim result >= 0

  @gifts.entries().sum(row => usable_cents(row.1, purpose))
}

spec fn State.cents_for_expense(self, expense_id: Str) -> Int {
  expense = @expenses.row(expense_id) else return 0
  @cents_for(expense.purpose)
}

spec fn usable_cents(gift: Gift, purpose: Str) -> Int {
  if gift.purpose is none or gift.purpose == some(purpose) {
    gift.amount.units - gift.spent.units
  } else {
    0
  }
}

// Portions that use up every suitable gift come to at least all that those gifts had.
proof fn used_up_gifts_fit(rows: [(Text, Gift)], purpose: Str, portions: [Portion]) {
  require every j in 0..rows.size {
    every i in 0..j { rows[i].0 != rows[j].0 }
  }

  require every row in rows {
    usable_cents(row.1, purpose) == 0 or any portion in portions {
      portion.offer.gift == row.0 and portion.taken.units == usable_cents(row.1, purpose)
    }
  }

  claim rows.sum(row => usable_cents(row.1, purpose))
    <= portions.sum(portion => portion.taken).units
  decreases rows.size

  last = rows.last() else return
  at = portions.find_where(
    portion => portion.offer.gift == last.0 and portion.taken.units == usable_cents(last.1, purpose)
  )
  used_up_gifts_fit(
    rows[..rows.size - 1],
    purpose,
    if at is some(used) { portions.without(used) } else { portions },
  )
}

// ## Feeds

// If any of these gifts is reserved, this is the name of such a gift's purpose.
pub spec fn State.is_heading_for(self, name: Str, lines: [GiftLine]) -> Bool {
  (every line in lines { @gifts.row(line.gift)?.purpose is none }) or any line in lines {
    @gifts.row(line.gift)?.purpose is some(id) and @purposes.row(id)?.name == some(name)
  }
}

// ## What a parishioner may know

// The purposes, their closing news, leaders and expenses, and what each fund was given and has
// left.
pub spec fn State.has_same_public_facts(self, other: State) -> Bool {
  identical(@purposes, other.purposes)
    and identical(@closing_news, other.closing_news)
    and identical(@leaders, other.leaders)
    and identical(@expenses, other.expenses)
    and every fund: Text {
      @gifts.sum_by(it => it.given, fund) == other.gifts.sum_by(it => it.given, fund)
        and @gifts.sum_by(it => it.remaining, fund) == other.gifts.sum_by(it => it.remaining, fund)
    }
}

// A proof can't tell which rows the store puts on a page. So these two compare the pages that it
// makes from nothing but this person's rows.
pub spec fn State.has_same_gifts_from(self, person: Str, other: State, wanted: Wanted) -> Bool {
  identical(page_of(@gifts_from(person), wanted), page_of(other.gifts_from(person), wanted))
}

// This includes the purposes of the gifts that they list. Each gift was this person's at the time,
// and its purpose never changes.
pub spec fn State.has_same_updates_to(self, person: Str, other: State, wanted: Wanted) -> Bool {
  page = page_of(@updates_to(person), wanted)
  identical(page, page_of(other.updates_to(person), wanted)) and every item in page.items {
    every line in item.1.gifts {
      @gifts.row(line.gift)?.purpose == other.gifts.row(line.gift)?.purpose
    }
  }
}
