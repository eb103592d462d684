// The proof that a higher markup never has a better chance, one step of the formula at a time, and
// then what the chances come to.
part of odds

pub proof fn higher_markup_is_no_likelier(odds: Odds, low: Markup, high: Markup, spread: Spread) {
  require low <= high

  claim odds.chance(high, spread) <= odds.chance(low, spread)

  match odds {
    :open_field(lowest_prices) => share_falls(lowest_prices, low, high, spread)
    :named_field(market, rivals) => {
      share_falls(market, low, high, spread)
      all_fall(
        rivals,
        share_beaten(market, low, spread),
        share_beaten(market, high, spread),
        low,
        high,
        spread,
      )
    }
  }
}

proof fn none_is_beaten_twice(sample: [Observation], markup: Markup, reach: Reach) {
  claim 0
    <= sample.sum(seen => i128(seen.weight * seen.beaten_levels(markup, reach)))
    <= 2 * reach * sample.sum(seen => seen.weight)

  if sample.size > 0 {
    none_is_beaten_twice(sample[..sample.size - 1], markup, reach)
  }
}

proof fn share_falls(sample: Sample, low: Markup, high: Markup, spread: Spread) {
  require low <= high

  claim share_beaten(sample, high, spread) <= share_beaten(sample, low, spread)
}

proof fn one_falls(
  rival: [Observation],
  at_low: Millionths,
  at_high: Millionths,
  low: Markup,
  high: Markup,
  spread: Spread,
) {
  require low <= high and at_high <= at_low

  claim chance_against(rival, at_high, high, spread) <= chance_against(rival, at_low, low, spread)
}

proof fn all_fall(
  rivals: [List<Observation>],
  at_low: Millionths,
  at_high: Millionths,
  low: Markup,
  high: Markup,
  spread: Spread,
) {
  require low <= high and at_high <= at_low

  claim chance_against_all(rivals, at_high, high, spread)
    <= chance_against_all(rivals, at_low, low, spread)

  prove every rival in rivals {
    odds_against(chance_against(rival, at_low, low, spread))
      <= odds_against(chance_against(rival, at_high, high, spread))
  } by {
    one_falls(rival, at_low, at_high, low, high, spread)
  }
}

// Whether a bid at this markup on that job's estimate would have been strictly under its price.
spec fn is_under(markup: Markup, seen: Observation) -> Bool {
  seen.estimate.units * 10_000 + seen.estimate.units * markup.units < seen.price.units * 10_000
}

proof fn lead_is_exact(seen: Observation, markup: Markup) {
  claim (seen.lead_at(markup) > 0) == is_under(markup, seen)
}

// With no spread, a price counts for all of its weight or none, as it did before there were
// spreads. The rest of the formula depends on the spread only through this.
pub proof fn no_spread_is_all_or_nothing(sample: [Observation], markup: Markup) {
  claim beaten_weight(sample, markup, 0)
    == 1_000_000 * sample.sum(seen => if is_under(markup, seen) { seen.weight } else { 0 })

  prove every seen in sample { (seen.lead_at(markup) > 0) == is_under(markup, seen) } by {
    lead_is_exact(seen, markup)
  }
}

// The chance is the weighted share of past jobs that would have been won, to within its rounding.
pub proof fn open_field_is_the_share_won(to_beat: Sample, markup: Markup) {
  spec total = to_beat.sum(seen => seen.weight)
  spec won = to_beat.sum(seen => if is_under(markup, seen) { seen.weight } else { 0 })

  claim 2 * (Odds.open_field(to_beat).chance(markup, 0).units * total - won * 10_000).abs() <= total

  no_spread_is_all_or_nothing(to_beat, markup)
}

// The x + s - m of the share that's beaten, from 0 to 2s. It's in billionths of a Percent's units,
// and x is the past price as a markup, rounded up to one of those.
spec fn part_beaten(seen: Observation, markup: Markup, spread: Spread) -> Int {
  over = (seen.price.units - seen.estimate.units) * 10_000 * 1_000_000_000
  past = (over + seen.estimate.units - 1).floor_div(seen.estimate.units)
  max(
    0,
    min(past + (spread.units - markup.units) * 1_000_000_000, 2 * spread.units * 1_000_000_000),
  )
}

proof fn beaten_levels_are_the_part(seen: Observation, markup: Markup, spread: Spread) {
  claim seen.beaten_levels(markup, spread.units * levels_per_unit)
    == part_beaten(seen, markup, spread)
}

// With a spread, the chance is the weighted mean of the shares beaten, to within its rounding.
pub proof fn open_field_is_the_mean_share(to_beat: Sample, markup: Markup, spread: Spread) {
  require spread > 0

  spec whole = to_beat.sum(seen => seen.weight) * 2 * spread.units * 1_000_000_000
  spec won = to_beat.sum(seen => seen.weight * part_beaten(seen, markup, spread))

  claim 2 * (Odds.open_field(to_beat).chance(markup, spread).units * whole - won * 10_000).abs()
    <= whole

  spec reach = spread.units * levels_per_unit
  prove every seen in to_beat {
    seen.beaten_levels(markup, reach) == part_beaten(seen, markup, spread)
  } by {
    beaten_levels_are_the_part(seen, markup, spread)
  }

  prove beaten_weight(to_beat, markup, spread) == won * certain / (2 * reach)
  prove share_beaten(to_beat, markup, spread) == won * certain / whole
  none_is_beaten_twice(to_beat, markup, reach)
  prove won >= 0 and whole > 0
  prove 2 * ((won * certain / whole + 50) / 100 * whole - won * 10_000).abs() <= whole
}

// Whether the markup beats all of that price if `is_won`, and otherwise none of it.
spec fn is_settled(seen: Observation, markup: Markup, spread: Spread, is_won: Bool) -> Bool {
  if spread == 0 { return is_under(markup, seen) == is_won }
  part_beaten(seen, markup, spread) == if is_won { 2 * spread.units * 1_000_000_000 } else { 0 }
}

proof fn same_part_of_each(sample: [Observation], markup: Markup, reach: Reach, levels: Int) {
  require every seen in sample { seen.beaten_levels(markup, reach) == levels }

  claim sample.sum(seen => i128(seen.weight * seen.beaten_levels(markup, reach)))
    == levels * sample.sum(seen => seen.weight)

  if sample.size > 0 {
    same_part_of_each(sample[..sample.size - 1], markup, reach, levels)
  }
}

proof fn settled_weight(sample: [Observation], markup: Markup, spread: Spread, is_won: Bool) {
  require every seen in sample { is_settled(seen, markup, spread, is_won) }

  claim beaten_weight(sample, markup, spread)
    == if is_won { total_weight(sample) * certain } else { 0 }

  no_spread_is_all_or_nothing(sample, markup)
  spec reach = spread.units * levels_per_unit
  spec each_one = if is_won { 2 * reach } else { 0 }
  prove every seen in sample { seen.beaten_levels(markup, reach) == each_one } by {
    beaten_levels_are_the_part(seen, markup, spread)
  }

  same_part_of_each(sample, markup, reach, each_one)
}

// However the rivals' records are blended, a markup that would have beaten all of every price is
// certain, and one that would have beaten none of any has no chance.
pub proof fn named_field_runs_from_certain_to_hopeless(
  market: Sample,
  rivals: List<List<Observation>>,
  markup: Markup,
  spread: Spread,
  is_won: Bool,
) {
  require not rivals.is_empty()
  require every seen in market { is_settled(seen, markup, spread, is_won) }
  require every record in rivals {
    every seen in record { is_settled(seen, markup, spread, is_won) }
  }

  claim Odds.named_field(market, rivals).chance(markup, spread) == if is_won { 1 } else { 0 }

  spec share = if is_won { certain } else { 0 }
  settled_weight(market, markup, spread, is_won)
  prove share_beaten(market, markup, spread) == share
  prove every record in rivals { chance_against(record, share, markup, spread) == share } by {
    settled_weight(record, markup, spread, is_won)
  }
}
