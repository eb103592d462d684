// The proof that a higher markup never has a better chance, one step of the formula at a time.
part of odds

pub proof fn higher_markup_is_no_likelier(odds: Odds, low: Markup, high: Markup) {
  require low <= high

  claim odds.chance(high) <= odds.chance(low)

  match odds {
    :open_field(lowest_prices) => share_falls(lowest_prices, low, high)
    :named_field(market, rivals) => {
      share_falls(market, low, high)
      all_fall(rivals, share_beaten(market, low), share_beaten(market, high), low, high)
    }
  }
}

proof fn share_falls(sample: Sample, low: Markup, high: Markup) {
  require low <= high

  claim share_beaten(sample, high) <= share_beaten(sample, low)
}

proof fn one_falls(
  rival: [Observation],
  at_low: Millionths,
  at_high: Millionths,
  low: Markup,
  high: Markup,
) {
  require low <= high and at_high <= at_low

  claim chance_against(rival, at_high, high) <= chance_against(rival, at_low, low)
}

proof fn all_fall(
  rivals: [List<Observation>],
  at_low: Millionths,
  at_high: Millionths,
  low: Markup,
  high: Markup,
) {
  require low <= high and at_high <= at_low

  claim chance_against_all(rivals, at_high, high) <= chance_against_all(rivals, at_low, low)

  prove every rival in rivals {
    odds_against(chance_against(rival, at_low, low))
      <= odds_against(chance_against(rival, at_high, high))
  } by {
    one_falls(rival, at_low, at_high, low, high)
  }
}
