// The changes to the parish's books.
part of state

// ## Purposes

// Returns the new purpose's id.
pub fn State.add_purpose(edit self, edit tx: Tx, purpose: Purpose) -> Text {
  require_treasurer(tx)
  id = tx.new_id()
  if @purposes.has_conflict(id, purpose) {
    fail error.conflict("There's already a purpose with that name.", code: "taken")
  }

  @purposes.insert(id, purpose)
  id
}

pub fn State.appoint_leader(edit self, tx: Tx, purpose: Str, person: Str) {
  require_treasurer(tx)
  if not @purposes.has(purpose) or tx.members.get(person) is none { fail error.not_found() }
  if not @leaders.has((purpose, person)) {
    @leaders.insert((purpose, person), Leader { since: tx.now })
  }
}

pub fn State.dismiss_leader(edit self, tx: Tx, purpose: Str, person: Str) {
  require_treasurer(tx)
  if not @leaders.has((purpose, person)) { fail error.not_found() }
  @leaders.remove((purpose, person))
}

// ## Gifts

pub data NewGift is Json { giver: Text?, purpose: Text?, received_on: time.Date, amount: NewAmount }

pub fn State.record_gift(edit self, edit tx: Tx, new: NewGift) -> (Text, Gift) {
  require_treasurer(tx)
  NewGift { giver, purpose, received_on, amount } = new
  if giver is some(person) and tx.members.get(person) is none {
    fail error.bad_request("There's no such person.", code: "unknown_giver")
  }

  if purpose is some(reserved_for) and not @purposes.has(reserved_for) {
    fail error.bad_request("There's no such purpose.", code: "unknown_purpose")
  }

  // The parish's time zone isn't known, and the earliest one is 14 hours ahead of UTC.
  if received_on > time.date(tx.now + 14h) {
    fail error.bad_request("That day hasn't come yet.", code: "future_date")
  }

  id = tx.new_id()
  gift = Gift { giver, purpose, received_on, amount }
  @gifts.insert(id, gift)
  (id, gift)
}

// If more of the gift has been spent than it now comes to, other gifts take over the difference.
pub fn State.correct_gift(edit self, tx: Tx, id: Str, amount: Amount) -> Gift {
  require_treasurer(tx)
  if not @gifts.has(id) { fail error.not_found() }
  if @gift(id).spent > amount { @relieve(id, amount) }

  var gift = @gift(id)
  if gift.spent > amount { fail not_enough_money() }
  gift.amount = amount
  @gifts.put(id, gift)
  gift
}

// Moves a gift's shares to other gifts, latest expense first, until no more than `limit` of it is
// spent. What no other gift can pay stays where it is.
fn State.relieve(edit self, gift_id: Str, limit: Amount) {
  for share in @shares.all_with_key(it => it.gift, gift_id).reversed().values() {
    excess = @gift(gift_id).spent - limit
    if excess <= 0 { return }

    // Taking it all out first keeps the expense within an Amount's range.
    wanted = min(excess, share.amount)
    @change_share(share.expense, gift_id, -wanted)
    moved = @pay_toward(share.expense, wanted, without: gift_id)
    @change_share(share.expense, gift_id, wanted - moved)
  }
}

// ## Expenses

pub fn State.post_expense(
  edit self,
  edit tx: Tx,
  purpose: Str,
  news: News,
  amount: NewAmount,
) -> (Text, Expense) {
  if not @purposes.has(purpose) { fail error.not_found() }
  @require_leader(tx.user_id, tx.role, purpose)
  id = tx.new_id()
  @expenses.insert(id, Expense {
    purpose,
    news,
    amount: 0,
    posted_by: tx.user_id,
    posted_at: tx.now,
  })

  if @pay_toward(id, amount) < amount { fail not_enough_money() }
  (id, @expense(id))
}

// A correction moves only the difference. So raising an expense lowers nobody's share, and lowering
// it raises nobody's.
pub fn State.correct_expense(edit self, tx: Tx, id: Str, amount: Amount) -> Expense {
  expense = error.found(@expenses.get(id))
  @require_leader(tx.user_id, tx.role, expense.purpose)
  if amount < expense.amount {
    @cut_down(id, amount)
  } else {
    extra = amount - expense.amount
    if @pay_toward(id, extra) < extra { fail not_enough_money() }
  }

  @expense(id)
}

// Draws the lower amount from the expense's own shares, and gives the rest back. So general money
// goes back before reserved money, and newer gifts before older ones.
fn State.cut_down(edit self, expense_id: Str, amount: Amount) {
  shares = @shares.all().under(expense_id).values()
  offers = shares.map(share => offer_from(share.gift, @gift(share.gift), share.amount))
  for portion in allocation.draw(amount, offers) {
    @change_share(expense_id, portion.offer.gift, portion.taken - portion.offer.amount)
  }
}

fn not_enough_money() -> error.Error {
  error.conflict("The gifts that may pay for this don't cover it.", code: "not_enough_money")
}

// Adds `wanted` to an expense from the gifts that may pay for it, or all that they have if that's
// less. Returns how much it added. The gift `without` is passed over.
fn State.pay_toward(edit self, expense_id: Str, wanted: Amount, without: Text? = none) -> Money {
  portions = allocation.draw(wanted, @offers_for(@expense(expense_id).purpose, wanted, without))
  for portion in portions { @change_share(expense_id, portion.offer.gift, portion.taken) }
  portions.sum(portion => portion.taken)
}

// Finds the gifts that are next in line to pay for a purpose, and stops once they cover `wanted`.
fn State.offers_for(self, purpose: Str, wanted: Amount, without: Text?) -> List<Offer> {
  var offers = List<Offer>(), found: Money = 0
  for fund in [purpose, general_fund] {
    for row in @gifts.all_by(it => it.unspent).under(fund) {
      if found >= wanted { return offers }
      if without == some(row.key()) { continue }
      gift = row.value()
      offers.push(offer_from(row.key(), gift, gift.remaining()))
      found += gift.remaining()
    }
  }

  offers
}

fn offer_from(id: Str, gift: Gift, amount: Amount) -> Offer {
  Offer { gift: id, is_reserved: gift.purpose is not none, received_on: gift.received_on, amount }
}

// This is the only place where money moves. A share, its gift's spending and its expense's amount
// change together, so they always agree.
fn State.change_share(edit self, expense_id: Str, gift_id: Str, change: Money) {
  if change == 0 { return }
  var gift = @gift(gift_id), expense = @expense(expense_id)
  gift.spent += change
  expense.amount += change
  @gifts.put(gift_id, gift)
  @expenses.put(expense_id, expense)

  key = (expense_id, gift_id)
  amount = (@shares.get(key)?.amount else 0) + change
  if amount == 0 {
    @shares.remove(key)
  } else {
    @shares.put(key, Share { expense: expense_id, gift: gift_id, amount })
  }
}
