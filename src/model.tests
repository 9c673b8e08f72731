// A slow, plain version of the books, which hands out one cent at a time. It shares no code with
// the server. Givers, purposes, gifts and expenses are all numbers.

pub data Gift { giver: Int?, purpose: Int?, day: Int, cents: Int, moved_from: Int? = none }

// `paid_by` has the gift that paid each cent.
pub data Expense { purpose: Int, news: Text, paid_by: List<Int> = [] }

// A method that returns false was refused, and its books are to be thrown away.
pub data Books { gifts: List<Gift> = [], expenses: List<Expense> = [], closed: Set<Int> = Set() }

pub fn Books.is_closed(self, purpose: Int?) -> Bool { purpose is some(at) and @closed.has(at) }

pub fn Books.share(self, expense: Int, gift: Int) -> Int {
  (@expenses.get(expense) else return 0).paid_by.count(payer => payer == gift)
}

// What this person pays toward an expense by this gift, which is nothing unless it's theirs.
pub fn Books.share_of(self, giver: Int, expense: Int, gift: Int) -> Int {
  if @gifts.get(gift)?.giver == some(giver) { @share(expense, gift) } else { 0 }
}

pub fn Books.remaining(self, gift: Int) -> Int {
  @gifts[gift].cents - @expenses.sum(expense => expense.paid_by.count(payer => payer == gift))
}

// The lower this is, the sooner the gift is spent.
fn Books.turn(self, gift: Int) -> (Int, Int, Int) {
  (if @gifts[gift].purpose is none { 1 } else { 0 }, @gifts[gift].day, gift)
}

fn Books.next_payer(self, purpose: Int) -> Int? {
  suitable = List.filled_by(@gifts.size, gift => gift).filter(gift => {
    @remaining(gift) > 0 and (@gifts[gift].purpose else purpose) == purpose
  })

  try suitable.min_by(gift => @turn(gift))
}

pub fn Books.set_expense(edit self, expense: Int, cents: Int) -> Bool {
  while @expenses[expense].paid_by.size < cents {
    payer = @next_payer(@expenses[expense].purpose) else return false
    @expenses[expense].paid_by.push(payer)
  }

  while @expenses[expense].paid_by.size > cents {
    last = @expenses[expense].paid_by.find_max_by(gift => @turn(gift)) else panic("it has a cent")
    _ = @expenses[expense].paid_by.remove(last)
  }

  true
}

pub fn Books.set_gift(edit self, gift: Int, cents: Int, part_only: Bool) -> Bool {
  is_linked =
    @gifts[gift].moved_from is not none or @gifts.any(other => other.moved_from == some(gift))
  if is_linked and not part_only { return false }

  @gifts[gift].cents = cents
  for expense in reverse 0..@expenses.size {
    while @remaining(gift) < 0 {
      cent = @expenses[expense].paid_by.find(gift) else break
      payer = @next_payer(@expenses[expense].purpose) else break
      @expenses[expense].paid_by[cent] = payer
    }
  }

  @remaining(gift) >= 0
}

pub fn Books.move(edit self, gift: Int, purpose: Int?) -> Bool {
  rest = @remaining(gift)
  if not @is_closed(@gifts[gift].purpose) or @is_closed(purpose) or rest == 0 { return false }
  @gifts[gift].cents -= rest
  @gifts.push(Gift { ..@gifts[gift], purpose, cents: rest, moved_from: gift })
  true
}

// Every cent keeps its payer, and so has to be one that could be spent on the new purpose.
pub fn Books.refile(edit self, expense: Int, purpose: Int) -> Bool {
  if @expenses[expense].purpose == purpose { return true }
  @expenses[expense].purpose = purpose
  not @is_closed(purpose)
    and @expenses[expense].paid_by.all(payer => (@gifts[payer].purpose else purpose) == purpose)
}

// The change spreads along each move, in both directions.
pub fn Books.set_giver(edit self, gift: Int, giver: Int?) {
  if @gifts[gift].giver == giver { return }
  @gifts[gift].giver = giver
  for other in 0..@gifts.size {
    if @gifts[other].moved_from == some(gift) or @gifts[gift].moved_from == some(other) {
      @set_giver(other, giver)
    }
  }
}
