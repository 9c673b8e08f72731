// The changes to the parish's books.
part of state

// ## Purposes

// Returns the new purpose's id.
pub fn State.add_purpose(edit self, edit tx: Tx, purpose: Purpose) -> Text {
  require_treasurer(tx)
  id = tx.new_id()
  if @purposes.has_conflict(id, purpose) {
    fail error.conflict("There's already a purpose with that name.", code: "taken")
  }

  @purposes.insert(id, purpose)
  id
}

pub fn State.appoint_leader(edit self, tx: Tx, purpose: Str, person: Str) {
  require_treasurer(tx)
  if not @purposes.has(purpose) or tx.members.get(person) is none { fail error.not_found() }
  if not @leaders.has((purpose, person)) {
    @leaders.insert((purpose, person), Leader { since: tx.now })
  }
}

pub fn State.dismiss_leader(edit self, tx: Tx, purpose: Str, person: Str) {
  require_treasurer(tx)
  if not @leaders.has((purpose, person)) { fail error.not_found() }
  @leaders.remove((purpose, person))
}

// ## Gifts

pub data NewGift is Json { giver: Text?, purpose: Text?, received_on: time.Date, amount: NewAmount }

pub fn State.record_gift(edit self, edit tx: Tx, new: NewGift) -> (Text, Gift) {
  require_treasurer(tx)
  NewGift { giver, purpose, received_on, amount } = new
  if giver is some(person) and tx.members.get(person) is none {
    fail error.bad_request("There's no such person.", code: "unknown_giver")
  }

  if purpose is some(reserved_for) and not @purposes.has(reserved_for) {
    fail error.bad_request("There's no such purpose.", code: "unknown_purpose")
  }

  // The parish's time zone isn't known, and the earliest one is 14 hours ahead of UTC.
  if received_on > time.date(tx.now + 14h) {
    fail error.bad_request("That day hasn't come yet.", code: "future_date")
  }

  id = tx.new_id()
  gift = Gift { giver, purpose, received_on, amount }
  @gifts.insert(id, gift)
  (id, gift)
}
