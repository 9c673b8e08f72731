// The stored data, and the rules that every change to it has to follow.
//
// The tables are private to this module, so a route reaches them only through its functions.
import error
import unicode
import server/saved_state { Tx }
import server/store

// The role that server/members keeps for a treasurer. Everyone else has 0.
pub const treasurer_role = 1

pub type PurposeName = Text
  where not unicode.trim(it).is_empty() and it.char_count() <= 80, "must have 1 to 80 characters"

// Something that the parish spends money on, such as the roof.
pub data Purpose { name: PurposeName }

data PurposeIndexes { name: store.Index<Text> }

PurposeIndexes is store.Indexes<Text, Purpose> {
  fn add_keys(edit self, _id: Text, purpose: Purpose) {
    @name.add_unique(unicode.name_key(purpose.name))
  }
}

pub type State {
  purposes: store.Table<Text, Purpose, store.InMemory, PurposeIndexes> = store.Table(),
}

pub State is store.Tables

pub const database = saved_state.Database<State>.new()

pub State is saved_state.Stored {
  keeps_members = true

  // This runs after every change, whichever route made it. If a rule is broken, nothing is saved.
  fn rules(before: State, after: State, edit tx: Tx) {
    // A new table won't compile until it's listed here.
    State { purposes } = after
    is_treasurer = tx.role >= treasurer_role

    purposes_are_added =
      purposes.all_changes(before.purposes, (_, was, _) => { is_treasurer and was is none })

    tx.guard_rule("only the treasurer adds a purpose, and it never changes", purposes_are_added)
  }
}

// Returns the new purpose's id.
pub fn State.add_purpose(edit self, edit tx: Tx, purpose: Purpose) -> Text {
  id = tx.new_id()
  if @purposes.has_conflict(id, purpose) {
    fail error.conflict("There's already a purpose with that name.", code: "taken")
  }

  @purposes.insert(id, purpose)
  id
}
