// Amounts of money, which are exact to the cent. A firm's amounts are all in one currency.

pub type Money = Decimal(2)

// A price or a cost estimate. The top of the range keeps every product of an amount and a
// percentage inside an Int.
pub type Amount = Money where 0.01 <= it <= 100_000_000_000
