// The stored data. books.stet changes it, rules.stet checks every change, and access.stet says who
// may see and do what.
//
// The tables are private to these four files, so a route reaches them only through their functions.
part access, books, rules

import error
import json { Json }
import time
import unicode
import server/http { SignedIn, Staff }
import server/saved_state { Tx }
import server/store
import ./money { Amount, NewAmount }
import ./paging { Page, Wanted }

pub type State {
  purposes: store.Table<Text, Purpose, store.InMemory, PurposeIndexes> = store.Table(),
  leaders: store.Table<(Text, Text), Leader> = store.Table(),  // by purpose and person
  gifts: store.Table<Text, Gift, store.InMemory, GiftIndexes> = store.Table(),
}

pub State is store.Tables

pub const database = saved_state.Database<State>.new()

// ## Purposes

pub type PurposeName = Text
  where not unicode.trim(it).is_empty() and it.char_count() <= 80, "must have 1 to 80 characters"

// Something that the parish spends money on, such as the roof.
pub data Purpose { name: PurposeName }

data PurposeIndexes { name: store.Index<Text> }

PurposeIndexes is store.Indexes<Text, Purpose> {
  fn add_keys(edit self, _id: Text, purpose: Purpose) {
    @name.add_unique(unicode.name_key(purpose.name))
  }
}

pub fn State.purpose_name(self, id: Str) -> Text {
  @purposes.get(id)?.name else panic("a purpose is never removed")
}

// Someone who leads a purpose's committee, and so may post its expenses.
pub data Leader { since: Moment }

// ## Gifts

// A gift with no `giver` is anonymous, and one with no `purpose` is general money.
pub data Gift {
  giver: Text?,
  purpose: Text?,
  received_on: time.Date,
  amount: Amount,
  spent: Amount = 0,
} where spent <= amount

pub fn Gift.remaining(self) -> Amount { @amount - @spent }

data GiftIndexes { giver: store.Index<Text> }

GiftIndexes is store.Indexes<Text, Gift> {
  fn add_keys(edit self, _id: Text, gift: Gift) {
    if gift.giver is some(giver) { @giver.add(giver) }
  }
}
