// The chance of winning at a markup, given the prices that rivals have bid before. It's all in
// whole numbers, so that rounding can't give a higher markup a better chance.
part odds_proof

import ./money { Amount, Markup, Spread, whole_percent }
import ./weights { Weight, full_weight }

// A level is a price relative to its estimate, in billionths of a Percent's units. That's far finer
// than a chance shows, even at the narrowest spread.
const levels_per_unit = 1_000_000_000
const level_of_estimate = whole_percent * levels_per_unit

// Every markup beats the whole of a price that's three times its estimate, at any spread.
const top_level = 3 * level_of_estimate
type Level = Int where 0 <= it <= top_level

// A spread, in levels.
type Reach = Int where 0 <= it <= 2_000 * levels_per_unit

// It's rounded up, so a markup is under the level just when it's under the exact price.
fn level_of(price: Amount, estimate: Amount) -> Level {
  if price.units >= 3 * estimate.units { return top_level }
  Level((i128(price.units) * level_of_estimate + estimate.units - 1) / estimate.units)
}

// A price that was bid on a past job, beside the firm's estimate for that job. It keeps its level,
// since dividing again for each markup would be too slow.
pub type Observation { pub readonly price: Amount, estimate: Amount, level: Level, weight: Weight }
  claim @level == level_of(@price, @estimate)

pub Observation is Equal

pub fn Observation.new(price: Amount, estimate: Amount, weight: Weight) -> Observation {
  claim result.price == price and result.estimate == estimate and result.weight == weight

  Observation { price, estimate, level: level_of(price, estimate), weight }
}

// How many levels the firm would have been under that price at this markup. A tie is 0.
fn Observation.lead_at(self, markup: Markup) -> Int {
  @level - (whole_percent + markup.units) * levels_per_unit
}

// With a spread, a price stands for the levels within `reach` of it. This many of those are beaten.
fn Observation.beaten_levels(self, markup: Markup, reach: Reach) -> Int {
  claim 0 <= result <= 2 * reach

  (@lead_at(markup) + reach).clamp(0, 2 * reach)
}

// Each price counts for its weight times the millionths of it that the markup beats.
fn beaten_weight(sample: [Observation], markup: Markup, spread: Spread) -> Int {
  claim 0 <= result <= total_weight(sample) * certain

  if spread == 0 {
    return sample.sum(seen => if seen.lead_at(markup) > 0 { seen.weight } else { 0 }) * certain
  }

  reach = spread.units * levels_per_unit
  beaten = sample.sum(seen => i128(seen.weight * seen.beaten_levels(markup, reach)))
  proof none_is_beaten_twice(sample, markup, reach)
  Int(beaten * certain / (2 * reach))
}

pub fn total_weight(sample: [Observation]) -> Int { sample.sum(seen => seen.weight) }

pub type Sample = List<Observation> where not it.is_empty()

pub type Odds =
  // It isn't known who will bid. The sample has the price to beat of each past job.
  | open_field(Sample)
  // `market` has every rival's prices, and `rivals` has each named rival's own, if they have any.
  | named_field(market: Sample, rivals: List<List<Observation>>)

pub type Chance = Decimal(4)

// Chances are worked out in millionths, and then rounded to a Chance.
const certain = 1_000_000
type Millionths = Int where 0 <= it <= certain

pub fn Odds.chance(self, markup: Markup, spread: Spread) -> Chance {
  claim 0 <= result <= 1

  millionths = match self {
    :open_field(lowest_prices) => share_beaten(lowest_prices, markup, spread)
    :named_field(market, rivals) =>
      chance_against_all(rivals, share_beaten(market, markup, spread), markup, spread)
  }

  Chance.units((millionths + 50) / 100)
}

fn share_beaten(sample: Sample, markup: Markup, spread: Spread) -> Millionths {
  beaten_weight(sample, markup, spread) / total_weight(sample)
}

// A rival's record is blended with two fresh results' worth of the market's, so that a newcomer is
// taken to be typical, and one odd bid doesn't decide everything.
const market_weight = 2 * full_weight

fn chance_against(
  rival: [Observation],
  market: Millionths,
  markup: Markup,
  spread: Spread,
) -> Millionths {
  (beaten_weight(rival, markup, spread) + market * market_weight)
    / (total_weight(rival) + market_weight)
}

// This is Gates's formula, which adds up the odds against beating each rival. Multiplying the
// chances would be too gloomy, since an estimate that's too high loses to all of them at once.
// Among n equal bidders, this gives each of them 1/n.
fn chance_against_all(
  rivals: [List<Observation>],
  market: Millionths,
  markup: Markup,
  spread: Spread,
) -> Millionths {
  against = rivals.sum(rival => odds_against(chance_against(rival, market, markup, spread)))
  certain * certain / (certain + against)
}

// In millionths. No chance at all counts as a million to one, which rounds to a Chance of 0.
fn odds_against(chance: Millionths) -> Int {
  claim result >= 0

  if chance == 0 { certain * certain } else { (certain - chance) * certain / chance }
}
