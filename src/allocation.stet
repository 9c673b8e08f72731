// Decides how much each gift pays toward an expense.
import time
import ./money { Amount }

// Money that a gift could put toward an expense.
pub data Offer { gift: Text, is_reserved: Bool, received_on: time.Date, amount: Amount }

// How much of an offer is taken, which may be nothing.
pub data Portion { offer: Offer, taken: Amount }

// Takes `wanted` from the offers, or all that they have if that's less. Gifts that came on the same
// day go in the order of their ids, which is the order in which they were recorded.
pub fn draw(wanted: Amount, offers: [Offer]) -> List<Portion> {
  // The portions add up, to the cent.
  claim result.sum(portion => portion.taken) == min(wanted, offers.sum(offer => offer.amount))

  // Each offer is used once, and for no more than it has.
  claim is_permutation(result.map(portion => portion.offer), offers)
  claim every portion in result { portion.taken <= portion.offer.amount }

  // If they come short, nothing is left.
  claim if result.sum(portion => portion.taken) < wanted {
    every portion in result { portion.taken == portion.offer.amount }
  }

  // No gift is touched while one that should go first has anything left.
  claim every first in result {
    every later in result {
      if goes_before(first.offer, later.offer) and later.taken > 0 {
        first.taken == first.offer.amount
      }
    }
  }

  in_order = offers.sorted_by(offer => (not offer.is_reserved, offer.received_on, offer.gift[..]))
  var portions = List<Portion>(), left = wanted
  for done, offer in in_order {
    invariant portions.map(portion => portion.offer) == in_order[..done]
    invariant portions.sum(portion => portion.taken) + left == wanted
    invariant left == max(wanted - in_order[..done].sum(each => each.amount), 0)

    taken = min(left, offer.amount)
    portions.push(Portion { offer, taken })
    left -= taken
  }

  portions
}

spec fn goes_before(a: Offer, b: Offer) -> Bool {
  if a.is_reserved != b.is_reserved { return a.is_reserved }
  a.received_on < b.received_on or (a.received_on == b.received_on and a.gift < b.gift)
}
