// Proves what the replies to a parishioner's GETs may depend on. Nothing calls this code.
//
// Each proof compares two parishes, which may differ in any way at all in other people's gifts,
// shares and updates, as long as the totals agree. Add one for each new GET that isn't only for the
// treasurer.
import error
import server/http { SignedIn }
import ./expenses
import ./feed
import ./gifts
import ./paging { Page, Wanted }
import ./purposes
import ./state { State }

pub proof fn feed_hides_others(one: State, other: State, caller: SignedIn<Text>, wanted: Wanted) {
  require one.has_same_public_facts(other), one.has_same_updates_to(caller.id, other, wanted)
  claim if feed.page(one, caller, wanted) returns first {
    if feed.page(other, caller, wanted) returns second { first == second }
  }
}

pub proof fn own_gifts_hide_others(
  one: State,
  other: State,
  caller: SignedIn<Text>,
  wanted: Wanted,
) {
  require one.has_same_public_facts(other), one.has_same_gifts_from(caller.id, other, wanted)
  claim if gifts.own_page(one, caller, wanted) returns first {
    if gifts.own_page(other, caller, wanted) returns second { first == second }
  }
}

pub proof fn totals_hide_givers(one: State, other: State, wanted: Wanted) {
  require one.has_same_public_facts(other)
  claim one.general_totals() == other.general_totals()
  claim purposes.page(one, wanted) == purposes.page(other, wanted)
}

pub proof fn expenses_hide_givers(
  one: State,
  other: State,
  caller: SignedIn<Text>,
  purpose: Str,
  wanted: Wanted,
) {
  require one.has_same_public_facts(other)
  claim identical(
    ask_for_expenses(one, caller, purpose, wanted),
    ask_for_expenses(other, caller, purpose, wanted),
  )
}

// A refusal could give something away too.
type Outcome = replied(Page<expenses.ExpenseReply>) | refused(error.Error)

fn ask_for_expenses(state: State, caller: SignedIn<Text>, purpose: Str, wanted: Wanted) -> Outcome
    fails nothing {
  :replied(expenses.page(state, caller, purpose, wanted) catch refusal { return :refused(refusal) })
}
