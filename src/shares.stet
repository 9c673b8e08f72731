// How shares are drawn from gifts, given back and reassigned, for the changes in books.stet.
// Nothing here tests who is asking.
part of state

// ## Changing an expense's amount

// Draws the difference from the gifts that are next in line.
fn State.raise_to(edit self, expense_id: Str, amount: Amount) {
  require amount >= @expense(expense_id).amount
  claim if succeeds {
    @expense_amount(expense_id) == amount
      and @keeps_amounts_since(old self)
      and @keeps_spending_since(old self)
  }

  claim @keeps_terms_of(old self) and @spends_in_order_since(old self)
  claim @only_raises_shares_of(expense_id, old self)
  claim if amount == (old self).expense_amount(expense_id) {
    succeeds and @only_lowers_shares_of(expense_id, old self)
  }

  claim if (old self).expenses.row(expense_id) is some(expense) {
    succeeds == (amount.units - expense.amount.units <= (old self).cents_for(expense.purpose))
  }

  extra = amount - @expense(expense_id).amount
  portions = @plan_payment(expense_id, extra)
  if portions.sum(portion => portion.taken) < extra {
    proof if @expenses.row(expense_id) is some(expense) {
      used_up_gifts_fit(@gifts.entries(), expense.purpose, portions)
    }

    fail not_enough_money()
  }

  @pay(expense_id, portions)
  @set_amount(expense_id, amount)
}

// Draws the lower amount from the expense's own shares, and gives the rest back.
fn State.lower_to(edit self, expense_id: Str, amount: Amount) {
  require amount < @expense(expense_id).amount
  claim @expense_amount(expense_id) == amount
  claim @keeps_amounts_since(old self) and @keeps_spending_since(old self)
  claim @keeps_terms_of(old self) and @only_lowers_shares_of(expense_id, old self)
  claim @gives_back_in_order(expense_id, old self)

  offers = @shares_as_offers(expense_id)
  if offers.sum(offer => offer.amount) != @expense(expense_id).amount {
    panic("an expense's shares add up to it")
  }

  portions = allocation.draw(amount, offers)
  spec previous = @expense_amount(expense_id)
  prove portions.map(each => each.offer).sum(offer => offer.amount) == previous
  prove portions.sum(each => each.offer.amount) == previous
  prove every portion in portions { offers.has(portion.offer) }
  prove every offer in offers {
    any portion in portions { portion.offer == offer }
  }

  prove every portion in portions {
    @is_true_to_gift(portion.offer)
      and portion.offer.amount == @share(expense_id, portion.offer.gift)
  }

  for done, portion in portions {
    invariant @adds_to_shares(
      old self,
      expense_id,
      portions[..done].sum(each => each.taken) - portions[..done].sum(each => each.offer.amount),
    )
    invariant @keeps_spending_since(old self)
    invariant @keeps_terms_of(old self) and @only_lowers_shares_of(expense_id, old self)
    invariant every each in portions[..done] { @share(expense_id, each.offer.gift) <= each.taken }
    invariant every gift: Text {
      if @share(expense_id, gift) < (old self).share(expense_id, gift) {
        any each in portions { each.offer.gift == gift and each.taken < each.offer.amount }
      }
    }

    @change_share(expense_id, portion.offer.gift, portion.taken - portion.offer.amount)
  }

  @set_amount(expense_id, amount)
}

fn State.shares_as_offers(self, expense_id: Str) -> List<Offer> {
  claim every offer in result {
    @is_true_to_gift(offer) and offer.amount == @share(expense_id, offer.gift)
  }

  claim every gift: Text { @share(expense_id, gift) == 0 or has_gift(result, gift) }

  shares = @shares.all().under(expense_id).to_list()
  shares.map((((_, gift), share)) => offer_from(gift, @gift(gift), share.amount))
}

fn State.set_amount(edit self, expense_id: Str, amount: Amount) {
  @expenses.put(expense_id, Expense { ..@expense(expense_id), amount })
}

// ## Reassigning a lowered gift's shares

// Reassigns a gift's shares to other gifts, latest expense first, until no more than `limit` of it
// is spent. What no other gift can pay stays where it is.
fn State.reassign_excess(edit self, gift_id: Str, limit: Amount) {
  claim identical(@expenses, old @expenses) and @keeps_amounts_since(old self)
  claim @keeps_terms_of(old self) and @honors_reservations_since(old self)
  claim @keeps_spending_since(old self)
  claim @passes_over_only(old self, gift_id)
  claim @spent(gift_id) >= min(limit, (old self).spent(gift_id))
  claim @only_reassigns_from(gift_id, old self) and @reassigns_latest_first(gift_id, old self)
  claim @spent(gift_id) <= limit
    or every expense: Text { @has_nothing_to_reassign(expense, gift_id) }

  expenses = @expenses_paid_by(gift_id)
  for done, expense_id in expenses {
    invariant @only_reassigns_from(gift_id, old self) and @reassigns_latest_first(gift_id, old self)
    invariant @spent(gift_id) <= limit
      or every i in 0..done { @has_nothing_to_reassign(expenses[i], gift_id) }

    excess = @gift(gift_id).spent - limit
    if excess <= 0 { return }

    @reassign_share(expense_id, gift_id, min(excess, @share_amount(expense_id, gift_id)))
  }
}

// The latest is first.
fn State.expenses_paid_by(self, gift_id: Str) -> List<Text> {
  claim every expense: Text {
    if @pays_for(expense, gift_id) { result.has(expense) }
  }

  claim every j in 0..result.size {
    every i in 0..j { result[i] >= result[j] }
  }

  @shares.all_with_key(it => it.gift, gift_id).reversed().keys().map(key => key.0)
}

// Reassigns `wanted` of one share to other gifts, or all that they can pay if that's less.
fn State.reassign_share(edit self, expense_id: Str, gift_id: Str, wanted: Amount) {
  claim identical(@expenses, old @expenses) and @keeps_amounts_since(old self)
  claim @keeps_terms_of(old self) and @honors_reservations_since(old self)
  claim @keeps_spending_since(old self) and @passes_over_only(old self, gift_id)
  claim @only_reassigns_from(gift_id, old self)
  claim every other: Text {
    other == expense_id or @share(other, gift_id) == (old self).share(other, gift_id)
  }

  claim @spent(gift_id) >= (old self).spent(gift_id) - wanted
  claim @has_nothing_to_reassign(expense_id, gift_id)
    or (@spent(gift_id) == (old self).spent(gift_id) - wanted
      and @share(expense_id, gift_id) == (old self).share(expense_id, gift_id) - wanted)

  portions = @plan_payment(expense_id, wanted, without: gift_id)
  @change_share(expense_id, gift_id, -portions.sum(portion => portion.taken))
  @pay(expense_id, portions)
}

// ## Finding the gifts that pay

// Draws `wanted` from the gifts that may pay for an expense, or all that they have if that's less.
// The gift `without` is passed over.
fn State.plan_payment(
  self,
  expense_id: Str,
  wanted: Amount,
  without: Text? = none,
) -> List<Portion> {
  claim every portion in result { @may_pay(portion.offer.gift, expense_id) }
  claim result.sum(portion => portion.taken) <= wanted
  claim every portion in result { without != some(portion.offer.gift) }

  // A suitable gift is used up, unless enough is drawn from it and the gifts that go before it.
  claim every id: Text {
    if @may_pay(id, expense_id)
        and @left(id) > 0
        and without != some(id)
        and not @uses_up(result, id) {
      result.sum(portion => portion.taken) == wanted and every portion in result {
        portion.taken == 0 or not @goes_before(id, portion.offer.gift)
      }
    }
  }

  offers = @offers_for(@expense(expense_id).purpose, wanted, without)
  portions = allocation.draw(wanted, offers)
  prove every portion in portions { offers.has(portion.offer) }
  portions
}

// Finds the gifts that are next in line for a purpose: enough to cover `wanted`, or else all.
fn State.offers_for(self, purpose: Str, wanted: Amount, without: Text?) -> List<Offer> {
  claim every offer in result {
    @is_all_that_is_left(offer) and @suits(offer.gift, purpose) and without != some(offer.gift)
  }

  claim every id: Text {
    if @suits(id, purpose) and @left(id) > 0 and without != some(id) {
      @is_found_or_not_needed(id, result, wanted)
    }
  }

  reserved = @offers_in(purpose, wanted, without)
  rest = wanted - reserved.sum(offer => offer.amount)
  if rest <= 0 { reserved } else { reserved + @offers_in(general_fund, rest, without) }
}

// The same within one fund. A proof knows an index's order from a list but not in a loop, so this
// reads ever longer lists.
fn State.offers_in(self, fund: Str, wanted: Money, without: Text?) -> List<Offer> {
  claim every offer in result {
    @is_all_that_is_left(offer) and @is_in_fund(offer.gift, fund) and without != some(offer.gift)
  }

  claim every id: Text {
    if @is_in_fund(id, fund) and @left(id) > 0 and without != some(id) {
      @is_found_or_not_needed(id, result, wanted)
    }
  }

  var count: u32 = 2
  loop {
    oldest = @oldest_offers(fund, count)
    offers = oldest.filter(offer => without != some(offer.gift))
    if oldest.size < count or offers.sum(offer => offer.amount) >= wanted { return offers }
    count *= 2
  }
}

fn State.oldest_offers(self, fund: Str, count: u32) -> List<Offer> {
  claim every offer in result {
    @is_all_that_is_left(offer) and @is_in_fund(offer.gift, fund)
  }

  claim every id: Text {
    if @is_in_fund(id, fund) and @left(id) > 0 and not has_gift(result, id) {
      result.size >= count and every offer in result { @goes_before(offer.gift, id) }
    }
  }

  rows = @gifts.all_by(it => it.unspent).under(fund).limit(count).to_list()
  rows.map(((id, gift)) => offer_from(id, gift, gift.remaining()))
}

fn offer_from(id: Str, gift: Gift, amount: Amount) -> Offer {
  Offer { gift: id, is_reserved: gift.purpose is not none, received_on: gift.received_on, amount }
}

// ## Saving shares

fn State.pay(edit self, expense_id: Str, portions: [Portion]) {
  proved require every portion in portions { @may_pay(portion.offer.gift, expense_id) }
  claim @adds_to_shares(old self, expense_id, portions.sum(each => each.taken))
  claim @keeps_terms_of(old self) and @honors_reservations_since(old self)
  claim @keeps_spending_since(old self)
  claim @has_paid(old self, expense_id, portions)
  claim @cents_for_expense(expense_id)
    == (old self).cents_for_expense(expense_id) - portions.sum(each => each.taken).units

  for done, portion in portions {
    invariant @adds_to_shares(old self, expense_id, portions[..done].sum(each => each.taken))
    invariant @keeps_terms_of(old self) and @honors_reservations_since(old self)
    invariant @keeps_spending_since(old self)
    invariant @has_paid(old self, expense_id, portions[..done])
    invariant @cents_for_expense(expense_id)
      == (old self).cents_for_expense(expense_id) - portions[..done].sum(each => each.taken).units

    @change_share(expense_id, portion.offer.gift, portion.taken)
  }
}

// This is the only place where a share changes. What's spent of its gift changes with it, so they
// always agree. The caller sets the expense's amount, if that changes.
fn State.change_share(edit self, expense_id: Str, gift_id: Str, change: Money) {
  if change == 0 { return }
  var gift = @gift(gift_id)
  gift.spent += change
  @gifts.put(gift_id, gift)

  key = (expense_id, gift_id)
  amount = @share_amount(expense_id, gift_id) + change
  if amount == 0 {
    @shares.remove(key)
  } else {
    @shares.put(key, Share { expense: expense_id, gift: gift_id, amount })
  }
}
