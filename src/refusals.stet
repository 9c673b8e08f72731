// The refusals that the claims name, by way of terms.stet, as well as the code. So a slip in one of
// these would get past the proofs, and the scenes check each one's status and code.
part of state

fn unknown_purpose() -> error.Error {
  error.bad_request("There's no such purpose.", code: "unknown_purpose")
}

fn not_a_leader() -> error.Error {
  error.forbidden("Only this purpose's leaders may do that.", code: "not_a_leader")
}

fn purpose_closed() -> error.Error {
  error.conflict("That purpose is closed.", code: "purpose_closed")
}

fn not_enough_money() -> error.Error {
  error.conflict("The gifts that may pay for this don't cover it.", code: "not_enough_money")
}

fn not_closed() -> error.Error {
  error.conflict("Only a gift whose purpose is closed can be moved.", code: "not_closed")
}

fn nothing_left() -> error.Error {
  error.conflict("Nothing remains of that gift.", code: "nothing_left")
}

fn reserved_money() -> error.Error {
  error.conflict(
    "Money that's reserved for its present purpose pays for this. Cancel it first.",
    code: "reserved_money",
  )
}
