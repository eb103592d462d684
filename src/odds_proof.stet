// The proof that a higher markup never has a better chance, one step of the formula at a time, and
// then what the chances come to.
part of odds

pub proof fn higher_markup_is_no_likelier(odds: Odds, low: Markup, high: Markup, spread: Spread) {
  require low <= high

  claim odds.chance(high, spread) <= odds.chance(low, spread)

  match odds {
    :open_field(lowest_prices) => share_falls(lowest_prices, low, high, spread)
    :named_field(market, rivals) => {
      share_falls(market, low, high, spread)
      all_fall(
        rivals,
        share_beaten(market, low, spread),
        share_beaten(market, high, spread),
        low,
        high,
        spread,
      )
    }
  }
}

proof fn share_falls(sample: Sample, low: Markup, high: Markup, spread: Spread) {
  require low <= high

  claim share_beaten(sample, high, spread) <= share_beaten(sample, low, spread)
}

proof fn one_falls(
  rival: [Observation],
  at_low: Millionths,
  at_high: Millionths,
  low: Markup,
  high: Markup,
  spread: Spread,
) {
  require low <= high and at_high <= at_low

  claim chance_against(rival, at_high, high, spread) <= chance_against(rival, at_low, low, spread)
}

proof fn all_fall(
  rivals: [List<Observation>],
  at_low: Millionths,
  at_high: Millionths,
  low: Markup,
  high: Markup,
  spread: Spread,
) {
  require low <= high and at_high <= at_low

  claim chance_against_all(rivals, at_high, high, spread)
    <= chance_against_all(rivals, at_low, low, spread)

  prove every rival in rivals {
    odds_against(chance_against(rival, at_low, low, spread))
      <= odds_against(chance_against(rival, at_high, high, spread))
  } by {
    one_falls(rival, at_low, at_high, low, high, spread)
  }
}

// Whether a bid at this markup on that job's estimate would have been strictly under its price.
spec fn is_under(markup: Markup, seen: Observation) -> Bool {
  seen.estimate.units * 10_000 + seen.estimate.units * markup.units < seen.price.units * 10_000
}

// The chance is the weighted share of past jobs that would have been won, to within its rounding.
pub proof fn open_field_is_the_share_won(to_beat: Sample, markup: Markup) {
  spec total = to_beat.sum(seen => seen.weight)
  spec won = to_beat.sum(seen => if is_under(markup, seen) { seen.weight } else { 0 })

  claim 2 * (Odds.open_field(to_beat).chance(markup, 0).units * total - won * 10_000).abs() <= total
}

// However the rivals' records are blended, a markup that would have beaten every price is certain,
// and one that would have beaten none has no chance.
pub proof fn named_field_runs_from_certain_to_hopeless(
  market: Sample,
  rivals: List<List<Observation>>,
  markup: Markup,
  is_won: Bool,
) {
  require not rivals.is_empty()
  require every seen in market { is_under(markup, seen) == is_won }
  require every record in rivals {
    every seen in record { is_under(markup, seen) == is_won }
  }

  claim Odds.named_field(market, rivals).chance(markup, 0) == if is_won { 1 } else { 0 }

  spec share = if is_won { certain } else { 0 }
  prove share_beaten(market, markup, 0) == share
  prove every record in rivals { chance_against(record, share, markup, 0) == share } by {
    prove beaten_weight(record, markup, 0)
      == if is_won { total_weight(record) * certain } else { 0 }
  }
}
