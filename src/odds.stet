// The chance of winning at a markup, given the prices that rivals have bid before. It's all in
// whole numbers, so that rounding can't give a higher markup a better chance.
part odds_proof

import ./money { Amount, Markup, whole_percent }
import ./weights { Weight, full_weight }

// A price that was bid on a past job, beside the firm's estimate for that job.
pub data Observation { price: Amount, estimate: Amount, weight: Weight }

// Whether the firm would have been under that price at this markup. A tie doesn't count.
fn Observation.is_beaten_at(self, markup: Markup) -> Bool {
  @estimate.units * (whole_percent + markup.units) < @price.units * whole_percent
}

fn beaten_weight(sample: [Observation], markup: Markup) -> Int {
  claim 0 <= result <= total_weight(sample)

  sample.sum(seen => if seen.is_beaten_at(markup) { seen.weight } else { 0 })
}

pub fn total_weight(sample: [Observation]) -> Int { sample.sum(seen => seen.weight) }

pub type Sample = List<Observation> where not it.is_empty()

pub type Odds =
  // It isn't known who will bid. The sample has the price to beat of each past job.
  | open_field(Sample)
  // `market` has every rival's prices, and `rivals` has each named rival's own, if they have any.
  | named_field(market: Sample, rivals: List<List<Observation>>)

pub type Chance = Decimal(4)

// Chances are worked out in millionths, and then rounded to a Chance.
const certain = 1_000_000
type Millionths = Int where 0 <= it <= certain

pub fn Odds.chance(self, markup: Markup) -> Chance {
  claim 0 <= result <= 1

  millionths = match self {
    :open_field(lowest_prices) => share_beaten(lowest_prices, markup)
    :named_field(market, rivals) => chance_against_all(rivals, share_beaten(market, markup), markup)
  }

  Chance.units((millionths + 50) / 100)
}

fn share_beaten(sample: Sample, markup: Markup) -> Millionths {
  beaten_weight(sample, markup) * certain / total_weight(sample)
}

// A rival's record is blended with two fresh results' worth of the market's, so that a newcomer is
// taken to be typical, and one odd bid doesn't decide everything.
const market_weight = 2 * full_weight

fn chance_against(rival: [Observation], market: Millionths, markup: Markup) -> Millionths {
  (beaten_weight(rival, markup) * certain + market * market_weight)
    / (total_weight(rival) + market_weight)
}

// This is Gates's formula, which adds up the odds against beating each rival. Multiplying the
// chances would be too gloomy, since an estimate that's too high loses to all of them at once.
// Among n equal bidders, this gives each of them 1/n.
fn chance_against_all(
  rivals: [List<Observation>],
  market: Millionths,
  markup: Markup,
) -> Millionths {
  against = rivals.sum(rival => odds_against(chance_against(rival, market, markup)))
  certain * certain / (certain + against)
}

// In millionths. No chance at all counts as a million to one, which rounds to a Chance of 0.
fn odds_against(chance: Millionths) -> Int {
  claim result >= 0

  if chance == 0 { certain * certain } else { (certain - chance) * certain / chance }
}
