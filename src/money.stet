// Money is exact, to the cent.
pub type Money = Decimal(2)

// What one gift, expense or share may come to. The limit keeps every total far from overflowing.
pub type Amount = Money where 0 <= it <= 1_000_000_000

// A new gift or expense isn't for nothing, though a correction may cancel one.
pub type NewAmount = Amount where it > 0
