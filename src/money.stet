pub type Money = Decimal(2)

// The upper limit is only there to keep sums in range.
pub type Price = Money where 0 <= it <= 1_000_000_000
