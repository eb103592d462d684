// Fresh prices on jobs that were estimated at 100.
fn fresh(prices: [Amount]) -> List<Observation> {
  prices.map(price => Observation { price, estimate: 100, weight: full_weight })
}

test "against an open field, the chance is the share of past jobs that would have been won" {
  odds = Odds.open_field(fresh([104, 108, 112]))
  markups: List<Markup> = [-50, 3.99, 4, 8, 11.99, 12]
  expect markups.map(markup => odds.chance(markup)) == [1, 1, 0.6667, 0.3333, 0.3333, 0]
}

test "a result counts by its weight" {
  old_result = Observation { price: 120, estimate: 100, weight: full_weight / 4 }
  expect Odds.open_field(fresh([105]) + [old_result]).chance(10) == 0.2
}

test "among equal bidders, each has an equal chance" {
  (count, market) = (each(1..=9), fresh([105, 115]))
  chance = Odds.named_field(market, List.filled(count, market)).chance(10)
  expect chance == Chance.from_ratio(1, count + 1, :half_up)
}

test "a rival's own record takes over from the market's as it grows" {
  market = fresh([105, 115])
  expect Odds.named_field(market, [[]]).chance(10) == 0.5
  expect Odds.named_field(market, [fresh([105, 105])]).chance(10) == 0.25
  expect Odds.named_field(market, [fresh(List.filled(18, Amount(105)))]).chance(10) == 0.05
}

test "a markup under every price is certain, and one over them all is hopeless" {
  market = fresh([105, 115])
  odds = Odds.named_field(market, [market, []])
  expect odds.chance(0) == 1 and odds.chance(20) == 0
}

test "a higher markup never has a better chance" (odds: Odds, a: Markup, b: Markup) {
  expect odds.chance(max(a, b)) <= odds.chance(min(a, b))
}
