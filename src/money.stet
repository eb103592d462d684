// Amounts of money, which are exact to the cent. A firm's amounts are all in one currency.

pub type Money = Decimal(2)

// A price or a cost estimate. The top of the range keeps every product of an amount and a
// percentage inside an Int.
pub type Amount = Money where 0.01 <= it <= 100_000_000_000

pub type Percent = Decimal(2)

// What a bid adds to the estimate. Below 0, it's a bid at a loss.
pub type Markup = Percent where -50 <= it <= 100

// How far a rival's next price is taken to stray to either side of a past one, in points of markup.
pub type Spread = Percent where 0 <= it <= 20

// The units of a Percent that make 100%.
pub const whole_percent = 10_000

// The price at a markup. It's rounded down, so it wins whenever the exact price would.
pub fn marked_up(estimate: Amount, markup: Markup) -> Money {
  Money.units(estimate.units * (whole_percent + markup.units) / whole_percent)
}
