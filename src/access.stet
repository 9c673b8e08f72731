// Who may see and do what. Only the server library can make a `SignedIn` or a `Staff`, so a route
// can't ask as someone else. The only staff are the treasurers.
part of state

// The role that server/members keeps for a treasurer. Everyone else has 0.
pub const treasurer_role = 1

fn require_treasurer(tx: Tx) {
  if tx.role < treasurer_role { fail error.forbidden() }
}

// The treasurer may do all that a leader may.
fn State.require_leader(self, person: Str, role: Int, purpose: Str) {
  if role < treasurer_role and not @leaders.has((purpose, person)) { fail not_a_leader() }
}

// Only the treasurer may know that someone else's gift exists.
fn require_mover(tx: Tx, gift: Gift) {
  if gift.giver == some(tx.user_id) { return }
  if tx.role < treasurer_role { fail error.not_found() }
  if gift.giver is not none { fail error.forbidden() }
}

// ## Invitations

pub fn State.note_invitation(edit self, tx: Tx, invitee: Str) {
  require_treasurer(tx)
  @inviters.put(invitee, tx.user_id)
}

// Call this whenever a treasurer is shut out, since whoever used their account may have kept codes.
pub fn State.end_invitations_from(edit self, person: Str) {
  for (invitee, inviter) in @inviters.all().to_list() {
    if inviter == person { @inviters.remove(invitee) }
  }
}

// The library has checked the code, but doesn't know who made it.
pub fn State.accept_invitation(edit self, tx: Tx) {
  is_open = @inviters.get(tx.user_id) is some(inviter)
    and tx.members.get(inviter) is some(member)
    and member.role >= treasurer_role
  if not is_open {
    fail error.forbidden("Ask the treasurer for a new code.", code: "bad_code")
  }

  @inviters.remove(tx.user_id)
}

// ## Purposes

// Every parishioner may see these.
pub fn State.list_purposes(self, wanted: Wanted) -> Page<(Text, Purpose)> {
  page_of(@purposes.all(), wanted)
}

pub fn State.leaders_of(
  self,
  _: Staff<Text>,
  purpose: Str,
  wanted: Wanted,
) -> Page<(Text, Leader)> {
  if not @purposes.has(purpose) { fail error.not_found() }
  rows = @leaders.all().under(purpose)
  page = rows.page(wanted.from, wanted.limit, ((_, person), leader) => (person, leader))
  Page { items: page.items, next: page.next }
}

// ## Gifts

pub fn State.own_gifts(self, caller: SignedIn<Text>, wanted: Wanted) -> Page<(Text, Gift)> {
  claim every row in result.items { row.1.giver == some(caller.id) }

  page_of(@gifts_from(caller.id), wanted)
}

// Everyone's gifts, or else one giver's.
pub fn State.all_gifts(self, _: Staff<Text>, giver: Text?, wanted: Wanted) -> Page<(Text, Gift)> {
  if giver is some(person) { return page_of(@gifts_from(person), wanted) }
  page_of(@gifts.all().reversed(), wanted)
}

// A walk over one giver's gifts, newest first.
fn State.gifts_from(
  self,
  giver: Str,
) -> store.Iter<Text, Gift, store.InMemory, store.ByIndex<Text>> {
  from self
  claim every id: Text {
    result.plan.rows.has(id) == (@gifts.row(id)?.giver == some(giver))
  }

  @gifts.all_with_key(it => it.giver, giver).reversed()
}

// ## Expenses

pub fn State.expenses_for(
  self,
  caller: SignedIn<Text>,
  purpose: Str,
  wanted: Wanted,
) -> Page<(Text, Expense)> {
  if not @purposes.has(purpose) { fail error.not_found() }
  @require_leader(caller.id, caller.role, purpose)
  page_of(@expenses.all_with_key(it => it.purpose, purpose).reversed(), wanted)
}

// Leaders are givers too, so not even they see who paid for an expense.
pub fn State.shares_of(self, _: Staff<Text>, expense: Str, wanted: Wanted) -> Page<(Share, Gift)> {
  if not @expenses.has(expense) { fail error.not_found() }
  rows = @shares.all().under(expense)
  page = rows.page(wanted.from, wanted.limit, (_, share) => (share, @gift(share.gift)))
  Page { items: page.items, next: page.next }
}

// ## Feeds

// The caller's updates, newest first, each with its key.
pub fn State.own_feed(
  self,
  caller: SignedIn<Text>,
  wanted: Wanted,
) -> Page<((Text, Text), Update)> {
  claim every item in result.items {
    item.0.0 == caller.id and @updates.row(item.0) is some(update) and identical(update, item.1)
  }

  page_of(@updates_to(caller.id), wanted)
}

fn State.updates_to(self, giver: Str) -> store.Iter<(Text, Text), Update> {
  from self
  claim every key: (Text, Text) {
    result.plan.rows.has(key) == (key.0 == giver and @updates.row(key) is not none)
  }

  @updates.all().under(giver).reversed()
}

// ## Totals

// Every parishioner may see these. They leave out how many gifts there are, since a total of one
// gift would be known to be somebody's amount.
pub data FundTotals is Json { given: Money, remaining: Money }

pub fn State.general_totals(self) -> FundTotals { @fund_totals(general_fund) }

pub fn State.fund_totals(self, fund: Str) -> FundTotals {
  FundTotals {
    given: Money.units(@gifts.sum_by(it => it.given, fund)),
    remaining: Money.units(@gifts.sum_by(it => it.remaining, fund)),
  }
}

// This counts general money as well as reserved.
pub fn State.spent_on(self, purpose: Str) -> Money {
  Money.units(@expenses.sum_by(it => it.purpose, purpose))
}
