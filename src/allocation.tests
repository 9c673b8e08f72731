fn offer(gift: Str, is_reserved: Bool, day: Int, amount: Amount) -> Offer {
  received_on = time.Date.of(2027, 1, day) else panic("that's a day in January")
  Offer { gift, is_reserved, received_on, amount }
}

fn drawn(wanted: Amount, offers: [Offer]) -> Text {
  draw(wanted, offers).map(portion => "{portion.offer.gift} {portion.taken}").join(", ")
}

test "older gifts go first, whatever order they're listed in" {
  offers = [offer("a", false, 9, 50), offer("b", false, 2, 30.01), offer("c", false, 20, 5)]
  expect drawn(40, offers) == "b 30.01, a 9.99, c 0.00"
}

test "reserved money goes before general money, however old that is" {
  offers = [offer("general", false, 1, 50), offer("reserved", true, 31, 30)]
  expect drawn(30.01, offers) == "reserved 30.00, general 0.01"
}

test "gifts of one day go in the order of their ids" {
  expect drawn(6, [offer("2", true, 1, 5), offer("1", true, 1, 5)]) == "1 5.00, 2 1.00"
}

test "a draw takes all that there is when that's too little" {
  expect drawn(1_000_000_000, [offer("a", false, 1, 5)]) == "a 5.00"
  expect drawn(1, []) == ""
}
