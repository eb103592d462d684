// Fresh prices on jobs that were estimated at 100.
fn fresh(prices: [Amount]) -> List<Observation> {
  prices.map(price => Observation(price, 100, full_weight))
}

test "against an open field, the chance is the share of past jobs that would have been won" {
  odds = Odds.open_field(fresh([104, 108, 112]))
  markups: List<Markup> = [-50, 3.99, 4, 8, 11.99, 12]
  expect markups.map(markup => odds.chance(markup, 0)) == [1, 1, 0.6667, 0.3333, 0.3333, 0]
}

test "a result counts by its weight" {
  old_result = Observation(120, 100, full_weight / 4)
  expect Odds.open_field(fresh([105]) + [old_result]).chance(10, 0) == 0.2
}

test "among equal bidders, each has an equal chance" {
  (count, market) = (each(1..=9), fresh([105, 115]))
  chance = Odds.named_field(market, List.filled(count, market)).chance(10, 0)
  expect chance == Chance.from_ratio(1, count + 1, :half_up)
}

test "a rival's own record takes over from the market's as it grows" {
  market = fresh([105, 115])
  expect Odds.named_field(market, [[]]).chance(10, 0) == 0.5
  expect Odds.named_field(market, [fresh([105, 105])]).chance(10, 0) == 0.25
  expect Odds.named_field(market, [fresh(List.filled(18, Amount(105)))]).chance(10, 0) == 0.05
}

test "a markup under every price is certain, and one over them all is hopeless" {
  market = fresh([105, 115])
  odds = Odds.named_field(market, [market, []])
  expect odds.chance(0, 0) == 1 and odds.chance(20, 0) == 0
}

test "with a spread, the chance falls in a straight line across each past price" {
  odds = Odds.open_field(fresh([110]))
  markups: List<Markup> = [-50, 6, 8, 10, 13.5, 14, 100]
  expect markups.map(markup => odds.chance(markup, 4)) == [1, 1, 0.75, 0.5, 0.0625, 0, 0]
}

test "a past price isn't rounded to a markup, however narrow the spread or light its weight" {
  // That's a markup of 33.333...%.
  odds = Odds.open_field([Observation(4, 3, each(1, full_weight))])
  expect odds.chance(33.33, 0.01) == 0.6667 and odds.chance(33.34, 0.01) == 0.1667
}

test "with no spread, the smallest margin wins and a tie doesn't" {
  // At a markup of 0.01%, the first bid would be a ten-thousandth of a cent under the rival's.
  expect Odds.open_field([Observation(90_009_000_100, 90_000_000_099.99, 1)]).chance(0.01, 0) == 1
  expect Odds.open_field([Observation(90_009_000_000, 90_000_000_000, 1)]).chance(0.01, 0) == 0
}

test "prices at the ends of their range are beaten by every markup, or by none" {
  (markup, spread) = (Markup(each(-50, 100)), Spread(each(0, 20)))
  (least, most) = (Amount(0.01), Amount(100_000_000_000))
  expect Odds.open_field([Observation(most, least, full_weight)]).chance(markup, spread) == 1
  expect Odds.open_field([Observation(least, most, full_weight)]).chance(markup, spread) == 0
}

test "a higher markup never has a better chance" (
  odds: Odds,
  a: Markup,
  b: Markup,
  spread: Spread,
) {
  expect odds.chance(max(a, b), spread) <= odds.chance(min(a, b), spread)
}
