// Money is exact, to the cent.
pub type Money = Decimal(2)

// What one gift, expense or share may come to. The limit keeps every total far from overflowing.
pub type Amount = Money where 0 <= it <= 1_000_000_000
