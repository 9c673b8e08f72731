// A slow, plain version of NOTES.md's rules on money and feeds, which hands out one cent at a time.
// It shares no code with the server, and sends no requests. Givers, purposes, gifts and expenses
// are all numbers. A treasurer makes each change but a move, which the gift's giver makes if it has
// one.

pub data Gift { giver: Int?, purpose: Int?, day: Int, cents: Int, moved_from: Int? = none }

// `paid_by` has the gift that paid each cent.
pub data Expense { purpose: Int, news: Text, paid_by: List<Int> = [] }

pub data Closing { purpose: Int, news: Text }

pub type Subject = expense(at: Int, cents: Int) | closing(at: Int)
pub data Line { gift: Int, previous_share: Int, share: Int, remaining: Int }

pub data Update {
  giver: Int,
  reason: Text,
  subject: Subject,
  previous_share: Int,
  share: Int,
  lines: List<Line>,
}

// Each list has its oldest first.
pub data Books {
  gifts: List<Gift> = [],
  expenses: List<Expense> = [],
  closed: Set<Int> = Set(),
  closings: List<Closing> = [],
  updates: List<Update> = [],
}

pub type Change =
  | give(Gift)
  | post(purpose: Int, news: Text, cents: Int)
  | correct_expense(expense: Int, news: Text?, cents: Int?)
  | refile(expense: Int, purpose: Int)
  | correct_gift(gift: Int, cents: Int, part_only: Bool)
  | set_giver(gift: Int, giver: Int?)
  | close(purpose: Int, news: Text)
  | reopen(purpose: Int)
  | move(gift: Int, purpose: Int?)

pub type Refusal =
  | purpose_closed
  | not_enough_money
  | has_parts
  | not_closed
  | nothing_left
  | reserved_money

// Returns the books as the change leaves them, or else fails with a Refusal.
pub fn Books.after(self, change: Change) -> Books {
  var books = copy self
  match change {
    :give(gift) => books.give(gift)
    :post(purpose, news, cents) => {
      books.post(purpose, news, cents)
      books.tell_of_shares(self, "posted")
    }
    :correct_expense(expense, news, cents) => {
      if news is some(wording) { books.expenses[expense].news = wording }
      if cents is some(corrected) { books.set_expense(expense, corrected) }
      books.tell_of_shares(self, "corrected")
    }
    :refile(expense, purpose) => books.refile(expense, purpose)
    :correct_gift(gift, cents, part_only) => {
      books.set_gift(gift, cents, part_only)
      books.tell_of_shares(self, "reassigned")
    }
    :set_giver(gift, giver) => {
      books.set_giver(gift, giver)
      books.tell_of_shares(self, "giver_corrected")
    }
    :close(purpose, news) => books.close(purpose, news)
    :reopen(purpose) => books.closed.retain(other => other != purpose)
    :move(gift, purpose) => books.move(gift, purpose)
  }

  books
}

// ## Gifts

fn Books.give(edit self, gift: Gift) {
  if @is_closed(gift.purpose) { fail Refusal.purpose_closed }
  @gifts.push(gift)
}

pub fn Books.gifts_where(self, is_wanted: fn(Gift) -> Bool) -> List<Int> {
  List.filled_by(@gifts.size, at => at).filter(at => is_wanted(@gifts[at]))
}

pub fn Books.remaining(self, gift: Int) -> Int {
  @gifts[gift].cents - @expenses.sum(expense => expense.paid_by.count(payer => payer == gift))
}

// ## Expenses and their shares

pub fn Books.expenses_for(self, purpose: Int) -> List<Int> {
  List.filled_by(@expenses.size, at => at).filter(at => @expenses[at].purpose == purpose)
}

fn Books.share(self, expense: Int, gift: Int) -> Int {
  (@expenses.get(expense) else return 0).paid_by.count(payer => payer == gift)
}

// What all of this person's gifts pay toward an expense.
pub fn Books.share_of(self, giver: Int, expense: Int) -> Int {
  @gifts_where(gift => gift.giver == some(giver)).sum(gift => @share(expense, gift))
}

// The lower this is, the sooner the gift is spent.
fn Books.turn(self, gift: Int) -> (Int, Int, Int) {
  (if @gifts[gift].purpose is none { 1 } else { 0 }, @gifts[gift].day, gift)
}

fn Books.next_payer(self, purpose: Int) -> Int? {
  suitable = @gifts_where(gift => (gift.purpose else purpose) == purpose)
  unspent = suitable.filter(gift => @remaining(gift) > 0)
  try unspent.min_by(gift => @turn(gift))
}

fn Books.post(edit self, purpose: Int, news: Str, cents: Int) {
  if @is_closed(purpose) { fail Refusal.purpose_closed }
  @expenses.push(Expense { purpose, news })
  @set_expense(@expenses.size - 1, cents)
}

fn Books.set_expense(edit self, expense: Int, cents: Int) {
  while @expenses[expense].paid_by.size < cents {
    payer = @next_payer(@expenses[expense].purpose) else fail Refusal.not_enough_money
    @expenses[expense].paid_by.push(payer)
  }

  while @expenses[expense].paid_by.size > cents {
    last = @expenses[expense].paid_by.find_max_by(gift => @turn(gift)) else panic("it has a cent")
    _ = @expenses[expense].paid_by.remove(last)
  }
}

fn Books.set_gift(edit self, gift: Int, cents: Int, part_only: Bool) {
  has_parts =
    @gifts[gift].moved_from is not none or @gifts.any(other => other.moved_from == some(gift))
  if has_parts and not part_only { fail Refusal.has_parts }

  @gifts[gift].cents = cents
  for expense in reverse 0..@expenses.size {
    while @remaining(gift) < 0 {
      cent = @expenses[expense].paid_by.find(gift) else break
      payer = @next_payer(@expenses[expense].purpose) else break
      @expenses[expense].paid_by[cent] = payer
    }
  }

  if @remaining(gift) < 0 { fail Refusal.not_enough_money }
}

// ## Updates

// Everyone who has a gift, in any order.
fn Books.givers(self) -> Set<Int> { Set.of(@gifts.filter_map(gift => gift.giver)) }

// While a gift isn't this person's, they have no share by it, and nothing remains of it for them.
fn Books.line_for(self, before: Books, giver: Int, expense: Int, gift: Int) -> Line {
  was_theirs = before.gifts.get(gift)?.giver == some(giver)
  is_theirs = @gifts[gift].giver == some(giver)
  Line {
    gift,
    previous_share: if was_theirs { before.share(expense, gift) } else { 0 },
    share: if is_theirs { @share(expense, gift) } else { 0 },
    remaining: if is_theirs { @remaining(gift) } else { 0 },
  }
}

fn Books.tell_of_shares(edit self, before: Books, reason: Str) {
  for giver in @givers().union(before.givers()) {
    for expense in 0..@expenses.size {
      all_lines = List.filled_by(@gifts.size, gift => @line_for(before, giver, expense, gift))
      lines = all_lines.filter(line => line.share != line.previous_share)
      if lines.is_empty() { continue }
      @updates.push(Update {
        giver,
        reason,
        subject: :expense(expense, @expenses[expense].paid_by.size),
        previous_share: before.share_of(giver, expense),
        share: @share_of(giver, expense),
        lines,
      })
    }
  }
}

pub fn Books.news_shown(self, update: Update) -> Text {
  match update.subject {
    :expense(at, _) => @expenses[at].news
    :closing(at) => @closings[at].news
  }
}

// An update that lists reserved gifts shows their purpose, so they all have to have the same one.
pub fn Books.purpose_shown(self, update: Update) -> Int {
  reserved = update.lines.filter_map(line => @gifts[line.gift].purpose)
  expect reserved.all(purpose => purpose == reserved[0])
  reserved.first() else match update.subject {
    :expense(at, _) => @expenses[at].purpose
    :closing(at) => @closings[at].purpose
  }
}

// ## Changing a giver

// The change spreads along each move, in both directions.
fn Books.set_giver(edit self, gift: Int, giver: Int?) {
  if @gifts[gift].giver == giver { return }
  @gifts[gift].giver = giver
  for other in 0..@gifts.size {
    if @gifts[other].moved_from == some(gift) or @gifts[gift].moved_from == some(other) {
      @set_giver(other, giver)
    }
  }
}

// ## Closings

pub fn Books.is_closed(self, purpose: Int?) -> Bool { purpose is some(at) and @closed.has(at) }

fn Books.close(edit self, purpose: Int, news: Str) {
  if @is_closed(purpose) {
    latest = @closings.find_last_where(each => each.purpose == purpose) else panic("it was closed")
    @closings[latest].news = news
    return
  }

  @closed.add(purpose)
  @closings.push(Closing { purpose, news })
  for giver in @givers() { @tell_of_closing(giver, purpose) }
}

fn Books.tell_of_closing(edit self, giver: Int, purpose: Int) {
  share = @expenses_for(purpose).sum(expense => @share_of(giver, expense))
  reserved = @gifts_where(gift => gift.giver == some(giver) and gift.purpose == some(purpose))
  lines = reserved.filter(gift => @remaining(gift) > 0).map(gift => {
    spent = @gifts[gift].cents - @remaining(gift)
    Line { gift, previous_share: spent, share: spent, remaining: @remaining(gift) }
  })

  if share == 0 and lines.is_empty() { return }
  subject = Subject.closing(@closings.size - 1)
  @updates.push(Update { giver, reason: "closed", subject, previous_share: share, share, lines })
}

// ## Moves

fn Books.move(edit self, gift: Int, purpose: Int?) {
  rest = @remaining(gift)
  if not @is_closed(@gifts[gift].purpose) { fail Refusal.not_closed }
  if @is_closed(purpose) { fail Refusal.purpose_closed }
  if rest == 0 { fail Refusal.nothing_left }
  @gifts[gift].cents -= rest
  @gifts.push(Gift { ..@gifts[gift], purpose, cents: rest, moved_from: gift })
}

// ## Refiling

// Every cent keeps its payer, and so has to be one that could be spent on the new purpose.
fn Books.refile(edit self, expense: Int, purpose: Int) {
  if @expenses[expense].purpose == purpose { return }
  if @is_closed(purpose) { fail Refusal.purpose_closed }
  if @expenses[expense].paid_by.any(payer => (@gifts[payer].purpose else purpose) != purpose) {
    fail Refusal.reserved_money
  }

  @expenses[expense].purpose = purpose
}

// ## Totals

// What was given for a purpose, or as general money, and what remains of it.
pub fn Books.totals(self, purpose: Int?) -> (Int, Int) {
  fund = @gifts_where(gift => gift.purpose == purpose)
  (fund.sum(gift => @gifts[gift].cents), fund.sum(gift => @remaining(gift)))
}

pub fn Books.spent_on(self, purpose: Int) -> Int {
  @expenses_for(purpose).sum(expense => @expenses[expense].paid_by.size)
}
