// The stored data. books.stet changes it, shares.stet works out who pays, updates.stet tells the
// givers, and rules.stet checks every change. access.stet says who may see and do what, terms.stet
// has the claims' terms, and refusals.stet the refusals that they name.
//
// The tables are private to these files, so a route reaches them only through their functions.
part access, books, refusals, rules, shares, terms, updates

import error
import json { Json }
import time
import unicode
import server/account
import server/http { SignedIn, Staff }
import server/saved_state { Tx }
import server/store
import ./allocation { Offer, Portion }
import ./money { Amount, Money, NewAmount }
import ./paging { Page, page_of, Wanted }

pub type State {
  inviters: store.Table<Text, Text> = store.Table(),  // who made each open invitation, by invitee
  purposes: store.Table<Text, Purpose, store.InMemory, PurposeIndexes> = store.Table(),
  closing_news: store.Table<(Text, Int), News> = store.Table(),  // by purpose and closing
  leaders: store.Table<(Text, Text), Leader> = store.Table(),    // by purpose and person
  gifts: store.Table<Text, Gift, store.InMemory, GiftIndexes> = store.Table(),
  expenses: store.Table<Text, Expense, store.InMemory, ExpenseIndexes> = store.Table(),

  // By expense and gift.
  shares: store.Table<(Text, Text), Share, store.InMemory, ShareIndexes> = store.Table(),

  // By giver and id.
  updates: store.Table<(Text, Text), Update, store.InMemory, UpdateIndexes> = store.Table(),
}

pub State is store.Tables { closing_news as store.key_version(2, by: as_closing_zero) }

// A purpose once had one news for all of its closings, which now count as its closing 0.
fn as_closing_zero(purpose: Text) -> (Text, Int)? { (purpose, 0) }

pub const database = saved_state.Database<State>.new()

// For the routes that send updates. One roof may take years of weekly gifts, and all of its shares
// are saved in one change.
pub const long_change = http.Options { cpu: 20s, memory: 384 << 20 }

// ## Purposes

pub type PurposeName = Text
  where not unicode.trim(it).is_empty() and it.char_count() <= 80, "must have 1 to 80 characters"

// Names that are already saved needn't meet this. Spaces at either end are allowed, since they
// don't make a name differ from another.
pub type NewPurposeName = PurposeName
  where account.is_visible_name(it.trim_chars(" ")), "can't have invisible or control characters"

// Something that the parish spends money on, such as the roof. Its closing news may be long, so
// that's kept apart from this row, which every list reads. Its closings are numbered from 1.
pub data Purpose { name: PurposeName, is_closed: Bool = false, latest_closing: Int = 0 }

data PurposeIndexes { name: store.Index<Text> }

PurposeIndexes is store.Indexes<Text, Purpose> {
  fn add_keys(edit self, _id: Text, purpose: Purpose) {
    @name.add_unique(unicode.name_key(purpose.name))
  }
}

pub fn State.purpose_name(self, id: Str) -> Text {
  @purposes.get(id)?.name else panic("a purpose is never removed")
}

fn State.latest_closing(self, purpose: Str) -> Int {
  @purposes.get(purpose)?.latest_closing else panic("a purpose is never removed")
}

// General money, which has no purpose, is never closed.
fn State.is_closed(self, purpose: Text?) -> Bool {
  // The rules use this too, so a slip here would get past them.
  claim result == (purpose is some(id) and @purposes.row(id) is some(row) and row.is_closed)

  purpose is some(id) and @purposes.get(id)?.is_closed == some(true)
}

// Someone who leads a purpose's committee, and so may post its expenses.
pub data Leader { since: Moment }

// ## Gifts

// A gift with no `giver` is anonymous, and one with no `purpose` is general money. One with
// `moved_from` is what was left of that gift when it was moved out of a closed purpose.
// Its `first_part` is the recorded gift that began the moves, which links all of the parts.
pub data Gift {
  giver: Text?,
  purpose: Text?,
  received_on: time.Date,
  amount: Amount,
  spent: Amount = 0,
  moved_from: Text? = none,
  first_part: Text? = none,
} where spent <= amount, purpose != some(general_fund)

pub fn Gift.remaining(self) -> Amount { @amount - @spent }

// A fund is the gifts that are reserved for one purpose, and has that purpose's id, or else it's
// the general money.
const general_fund = ""

// `unspent` has the gifts that have money left, by fund, and in the order that they're to be spent.
// Its key ends with the id, since a proof doesn't know the order of rows that share a key.
// `given` and `remaining` keep each fund's totals, in cents.
data GiftIndexes {
  giver: store.Index<Text>,
  first_part: store.Index<Text>,
  unspent: store.Index<(Text, time.Date, Text)>,
  given: store.Index<Text>,
  remaining: store.Index<Text>,
}

GiftIndexes is store.Indexes<Text, Gift> {
  fn add_keys(edit self, id: Text, gift: Gift) {
    if gift.giver is some(giver) { @giver.add(giver) }
    if gift.first_part is some(first) { @first_part.add(first) }

    fund = gift.purpose else general_fund
    @given.add_amount(fund, gift.amount.units)
    if gift.remaining() > 0 {
      @unspent.add((fund, gift.received_on, id))
      @remaining.add_amount(fund, gift.remaining().units)
    }
  }
}

fn State.gift(self, id: Str) -> Gift { @gifts.get(id) else panic("a gift is never removed") }

// ## Expenses

pub type News = Text
  where not unicode.trim(it).is_empty() and it.char_count() <= 4_000,
    "must have 1 to 4000 characters"

pub data Expense { purpose: Text, news: News, amount: Amount, posted_by: Text, posted_at: Moment }

// This also keeps each purpose's total, in cents.
data ExpenseIndexes { purpose: store.Index<Text> }

ExpenseIndexes is store.Indexes<Text, Expense> {
  fn add_keys(edit self, _id: Text, expense: Expense) {
    @purpose.add_amount(expense.purpose, expense.amount.units)
  }
}

fn State.expense(self, id: Str) -> Expense {
  @expenses.get(id) else panic("an expense is never removed")
}

// What one gift pays toward one expense. It repeats its key, because the rules that add shares up
// are only given the row.
pub data Share { expense: Text, gift: Text, amount: NewAmount }

fn State.share_amount(self, expense: Str, gift: Str) -> Amount {
  share = @shares.get((expense, gift)) else return 0
  if share.expense != expense or share.gift != gift { panic("a share is kept under its own key") }
  share.amount
}

data ShareIndexes { gift: store.Index<Text> }

ShareIndexes is store.Indexes<(Text, Text), Share> {
  fn add_keys(edit self, _key: (Text, Text), share: Share) { @gift.add(share.gift) }
}

// ## Updates

// Why an update was sent. It's `reassigned` if the expense is the same, but a gift that paid for it
// was lowered, and `giver_corrected` if such a gift's giver was changed.
pub type Reason = posted | corrected | reassigned | giver_corrected | closed

// One entry in a giver's feed, with the amounts as they were at the time. `share` is what all of
// their gifts pay toward the expense, and `gifts` has those whose shares changed.
//
// A `closed` one has a `closed_purpose` in place of an expense, and the number of that `closing`.
// Its shares cover all of that purpose's expenses, so they may be more than an Amount, and `gifts`
// has those that can be moved.
pub data Update {
  at: Moment,
  reason: Reason,
  expense: Text?,
  expense_amount: Amount?,
  closed_purpose: Text? = none,
  closing: Int = 0,
  previous_share: Money,
  share: Money,
  gifts: List<GiftLine>,
}
  where (reason is :closed) == (expense is none)
    and (expense is none) == (expense_amount is none)
    and (expense is none) != (closed_purpose is none)

// For someone who has just lost the gift to another giver, `share` and `remaining` are 0.
pub data GiftLine { gift: Text, previous_share: Amount, share: Amount, remaining: Amount }

data UpdateIndexes { giver_and_expense: store.Index<(Text, Text)> }

UpdateIndexes is store.Indexes<(Text, Text), Update> {
  fn add_keys(edit self, key: (Text, Text), update: Update) {
    if update.expense is some(expense) { @giver_and_expense.add((key.0, expense)) }
  }
}
