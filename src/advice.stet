// The chance of winning and the expected profit at each markup, for one job.
part advice_proof

import json { Json }
import ./bids { Bid }
import ./history { Lesson }
import ./job { Job, Tender }
import ./money { Amount, Markup, Money, Spread }
import ./names { Name }
import ./odds { Chance, Observation, Odds, Sample }
import ./rulings
import ./vantage { Vantage }
import ./weights { EffectiveCount, Weight }

// The job to be priced. With no `rivals`, it isn't known who will bid.
pub data Question { job_type: Name, estimate: Amount, rivals: List<Name>, spread: Spread }

pub fn Question.new(tender: Tender, spread: Spread) -> Question {
  Question {
    job_type: tender.job_type,
    estimate: tender.estimate,
    rivals: tender.expected_rivals,
    spread,
  }
}

pub data Point is Json { markup: Markup, price: Money, chance: Chance, expected_profit: Money }

// `results` is how many past jobs it rests on. If that's 0, the curve is empty. `unknown_rivals`
// are those it was asked about and has no price for, who may be newcomers or may be misspelt.
pub data Advice {
  spread: Spread,
  results: Int,
  effective_results: EffectiveCount,
  unknown_rivals: List<Text>,
  best: Point?,
  curve: List<Point>,
}

pub Advice is Json { writes_null = true }

// Advises from what's known about `jobs` from that vantage.
pub fn advise(question: Question, jobs: [Job], vantage: Vantage, markups: [Markup]) -> Advice {
  claim never_rises(result.curve)
  claim follows_from(result, question, jobs, vantage, markups)

  proof lessons_have_every_price(question, jobs, vantage)
  proof unknown_in_lessons_as_in_jobs(question.rivals, question, jobs, vantage)
  advise_from(question, history.lessons_from(jobs, vantage), vantage, markups)
}

// The advice rests on every price that counts, once each, and on nothing else. If there's such a
// price, the curve has a point for each markup. It names each rival who has none.
pub spec fn follows_from(
  advice: Advice,
  question: Question,
  jobs: [Job],
  vantage: Vantage,
  markups: [Markup],
) -> Bool {
  to_beat = jobs.filter_map(job => lowest_of(prices_that_count(job, question, vantage, none)))
  advice.spread == question.spread
    and advice.results == to_beat.size
    and advice.unknown_rivals == unknown_in_jobs(question.rivals, jobs, question, vantage)
    and is_best(advice.best, advice.curve)
    and if to_beat.size == 0 {
      advice.curve.size == 0
    } else {
      any field: Odds {
        is_curve_of(advice.curve, field, question, markups) and match field {
          :open_field(sample) => question.rivals.is_empty() and sample == to_beat
          :named_field(market, records) => not question.rivals.is_empty()
            and market == jobs.flat_map(job => prices_that_count(job, question, vantage, none))
            and records.size == question.rivals.size
            and every at, rival in question.rivals {
              records[at]
                == jobs.flat_map(job => prices_that_count(job, question, vantage, rival.key))
            }
        }
      }
    }
}

// The names of the rivals who have no price that counts, on any job.
pub spec fn unknown_in_jobs(
  rivals: [Name],
  jobs: [Job],
  question: Question,
  vantage: Vantage,
) -> [Text] {
  rivals
    .filter(
      rival => jobs.flat_map(job => prices_that_count(job, question, vantage, rival.key)).is_empty()
    )
    .map(rival => rival.text)
}

// The prices on one past job that the advice should use: those of `rival`, or else of all rivals.
pub spec fn prices_that_count(
  job: Job,
  question: Question,
  vantage: Vantage,
  rival: Text?,
) -> [Observation] {
  opening = job.opening else return []
  if job.tender.job_type.key != question.job_type.key { return [] }
  if vantage is :past(day) and opening.opened_on >= day { return [] }
  estimate = job.tender.estimate
  weight = weights.of_result(opening.opened_on, estimate, vantage.day(), question.estimate)
  opening.bids
    .filter(bid => stood(bid, vantage, rival))
    .map(bid => Observation(bid.price, estimate, weight))
}

spec fn stood(bid: Bid, vantage: Vantage, rival: Text?) -> Bool {
  bid.bidder is :rival(name) and (rival is none or rival == name.key) and match vantage {
    :past(day) => not rulings.were_against(bid.rulings, day)
    :present(_) => bid.stands()
  }
}

pub spec fn lowest_of(prices: [Observation]) -> Observation? {
  claim (result is none) == prices.is_empty()
  claim if result is some(lowest) {
    prices.has(lowest) and every seen in prices { lowest.price <= seen.price }
  }

  last = prices.last() else return none
  earlier = lowest_of(prices[..prices.size - 1]) else return last
  if last.price < earlier.price { last } else { earlier }
}

fn advise_from(
  question: Question,
  lessons: [Lesson],
  vantage: Vantage,
  markups: [Markup],
) -> Advice {
  claim never_rises(result.curve)
  claim result.spread == question.spread and is_best(result.best, result.curve)
  claim result.results == to_beat_in_lessons(lessons, question, vantage).size
  claim result.unknown_rivals == unknown_in_lessons(question.rivals, lessons, question, vantage)
  claim if result.results == 0 {
    result.curve.size == 0
  } else {
    any field: Odds {
      is_curve_of(result.curve, field, question, markups)
        and is_taught_by(field, lessons, question, vantage)
    }
  }

  evidence = evidence_in(lessons, question, vantage)
  (results, total_weight) = (evidence.to_beat.size, odds.total_weight(evidence.to_beat))
  unknown_rivals = evidence.unknown_among(question.rivals)

  // The market is empty just when no job has a price to beat.
  proof a_price_means_a_price_to_beat(lessons, question, vantage)
  curve = match evidence.into_odds(question.rivals) {
    some(field) => curve_for(field, question, markups)
    none => []
  }

  Advice {
    spread: question.spread,
    results,
    effective_results: weights.effective_count(total_weight),
    unknown_rivals,
    best: best_of(curve),
    curve,
  }
}

// The prices that count, sorted out for one question. Only named rivals need the last two.
data Evidence {
  to_beat: List<Observation>,                     // The lowest on each job.
  market: List<Observation> = [],                 // Every rival's.
  records: Map<Text, List<Observation>> = Map(),  // Each named rival's own, by their key.
}

fn Evidence.unknown_among(self, rivals: [Name]) -> List<Text> {
  rivals.filter(rival => @records[rival.key].is_empty()).map(rival => rival.text)
}

// Returns none if there are no prices.
fn Evidence.into_odds(take self, rivals: [Name]) -> Odds? {
  Evidence { to_beat, market, records } = take self
  if rivals.is_empty() { return :open_field(try Sample.of(to_beat)) }
  :named_field(try Sample.of(market), rivals.map(rival => records[rival.key]))
}

// Returns none for a job of another type, which says nothing about this one.
fn weight_of(lesson: Lesson, question: Question, vantage: Vantage) -> Weight? {
  if lesson.job_type != question.job_type.key { return none }
  weights.of_result(lesson.opened_on, lesson.estimate, vantage.day(), question.estimate)
}

// A job on which no rival's bid stood had no price to beat, and is left out. Counting it as a win
// at any markup would always favor the highest.
fn lowest_price(lesson: Lesson, question: Question, vantage: Vantage) -> Observation? {
  claim result == lowest_of(prices_in_lesson(lesson, question, vantage, none))

  weight = try weight_of(lesson, question, vantage)
  lowest = try lesson.prices.min_by(standing => standing.price)
  Observation(lowest.price, lesson.estimate, weight)
}

fn evidence_in(lessons: [Lesson], question: Question, vantage: Vantage) -> Evidence {
  claim result.to_beat == to_beat_in_lessons(lessons, question, vantage)
  claim question.rivals.is_empty()
    or result.market == prices_in_lessons(lessons, question, vantage, none)
  claim every rival in question.rivals {
    result.records.get(rival.key) == prices_in_lessons(lessons, question, vantage, rival.key)
  }

  to_beat = lessons.filter_map(lesson => lowest_price(lesson, question, vantage))
  if question.rivals.is_empty() { return Evidence { to_beat } }

  var market = List<Observation>()
  var records = Map.of(question.rivals, rival => (rival.key, List<Observation>()))
  for done, lesson in lessons {
    invariant market == prices_in_lessons(lessons[..done], question, vantage, none)
    invariant every key, record in records {
      record == prices_in_lessons(lessons[..done], question, vantage, key)
    }

    weight = weight_of(lesson, question, vantage) else continue
    for at, standing in lesson.prices {
      invariant market
        == prices_in_lessons(lessons[..done], question, vantage, none)
          + observed(lesson.prices[..at], lesson.estimate, weight, none)
      invariant every key, record in records {
        record
          == prices_in_lessons(lessons[..done], question, vantage, key)
            + observed(lesson.prices[..at], lesson.estimate, weight, key)
      }

      seen = Observation(standing.price, lesson.estimate, weight)
      market.push(seen)
      if edit records.get(standing.rival) is some(record) { record.push(seen) }
    }
  }

  Evidence { to_beat, market, records }
}

pub spec fn never_rises(curve: [Point]) -> Bool {
  every low in curve {
    every high in curve {
      if low.markup <= high.markup { high.chance <= low.chance }
    }
  }
}

pub spec fn is_curve_of(
  curve: [Point],
  field: Odds,
  question: Question,
  markups: [Markup],
) -> Bool {
  curve.size == markups.size and every at, point in curve {
    point.markup == markups[at]
      and point.chance == field.chance(point.markup, question.spread)
      and is_priced_from(point, question.estimate)
  }
}

// The price is rounded down to the cent, and the expected profit is within half a cent.
pub spec fn is_priced_from(point: Point, estimate: Amount) -> Bool {
  exact_price = estimate.units * (10_000 + point.markup.units)
  exact_profit = (point.price.units - estimate.units) * point.chance.units
  0 <= exact_price - point.price.units * 10_000 < 10_000
    and -5_000 <= exact_profit - point.expected_profit.units * 10_000 <= 5_000
}

fn curve_for(field: Odds, question: Question, markups: [Markup]) -> List<Point> {
  claim never_rises(result)
  claim is_curve_of(result, field, question, markups)

  var curve = List<Point>()
  for done, markup in markups {
    invariant is_curve_of(curve, field, question, markups[..done])

    curve.push(point_at(markup, question.estimate, field.chance(markup, question.spread)))
  }

  prove every low in curve {
    every high in curve {
      if low.markup <= high.markup { high.chance <= low.chance }
    }
  } by {
    if low.markup <= high.markup {
      odds.higher_markup_is_no_likelier(field, low.markup, high.markup, question.spread)
    }
  }

  curve
}

fn point_at(markup: Markup, estimate: Amount, chance: Chance) -> Point {
  claim result.markup == markup and result.chance == chance and is_priced_from(result, estimate)

  price = money.marked_up(estimate, markup)
  expected_profit = (price - estimate).mul(chance, :half_even) else panic("a chance is at most 1")
  Point { markup, price, chance, expected_profit }
}

// The best point has the most expected profit, and is the first of several. There's none if no
// markup is expected to make anything.
pub spec fn is_best(best: Point?, curve: [Point]) -> Bool {
  chosen = best else return every point in curve { point.expected_profit <= 0 }
  chosen.expected_profit > 0
    and every point in curve { point.expected_profit <= chosen.expected_profit }
    and any at in 0..curve.size {
      curve[at] == chosen
        and every earlier in 0..at { curve[earlier].expected_profit < chosen.expected_profit }
    }
}

fn best_of(curve: [Point]) -> Point? {
  claim is_best(result, curve)

  var best: Point? = none
  for point in curve {
    if point.expected_profit > (best?.expected_profit else 0) { best = point }
  }

  best
}
