// The rules that run after every change, whichever route made it. If one is broken, nothing is
// saved.
part of state

pub State is saved_state.Stored {
  keeps_members = true

  fn rules(before: State, after: State, edit tx: Tx) {
    // A new table won't compile until it's listed here.
    State { purposes, leaders, gifts } = after
    is_treasurer = tx.role >= treasurer_role

    purposes_are_added =
      purposes.all_changes(before.purposes, (_, was, _) => { is_treasurer and was is none })

    tx.guard_rule("only the treasurer adds a purpose, and it never changes", purposes_are_added)

    treasurer_appoints = leaders.all_changes(before.leaders, (_, _, _) => is_treasurer)
    tx.guard_rule("only the treasurer appoints or dismisses a leader", treasurer_appoints)

    treasurer_records = gifts.all_changes(before.gifts, (_, was, now) => {
      is_treasurer or was?.amount == now?.amount
    })

    tx.guard_rule("only the treasurer sets a gift's amount", treasurer_records)

    gifts_keep_terms = gifts.all_changes(before.gifts, (_, was, now) => {
      first = was else return true
      now is some(gift)
        and gift.giver == first.giver
        and gift.purpose == first.purpose
        and gift.received_on == first.received_on
    })

    tx.guard_rule("a gift keeps its giver, purpose and date", gifts_keep_terms)
  }
}
