// The chance of winning and the expected profit at each markup, for one job.
import json { Json }
import time { Date }
import ./history { Lesson }
import ./job { Job, Tender }
import ./money { Amount, Markup, Money }
import ./names { Name }
import ./odds { Chance, Observation, Odds, Sample }
import ./weights { EffectiveCount, JobSize, Weight }

// The job to be priced. With no `rivals`, it isn't known who will bid.
pub data Question { job_type: Name, estimate: Amount, rivals: List<Name> }

pub fn Question.new(tender: Tender) -> Question {
  Question { job_type: tender.job_type, estimate: tender.estimate, rivals: tender.expected_rivals }
}

pub data Point is Json { markup: Markup, price: Money, chance: Chance, expected_profit: Money }

// `results` is how many past jobs it rests on. If that's 0, the curve is empty.
pub data Advice {
  results: Int,
  effective_results: EffectiveCount,
  best: Point?,
  curve: List<Point>,
}

pub Advice is Json { writes_null = true }

// Advises from what was public about `jobs` when `day` began.
pub fn advise(question: Question, jobs: [Job], day: Date, markups: [Markup]) -> Advice {
  claim never_rises(result.curve)

  advise_from(question, history.public_before(jobs, day), day, markups)
}

fn advise_from(question: Question, lessons: [Lesson], day: Date, markups: [Markup]) -> Advice {
  claim never_rises(result.curve)

  lowest_prices = lessons.filter_map(lesson => lowest_price(lesson, question, day))
  curve = match odds_for(question, lessons, lowest_prices, day) {
    some(field) => curve_for(field, question.estimate, markups)
    none => []
  }

  Advice {
    results: lowest_prices.size,
    effective_results: weights.effective_count(odds.total_weight(lowest_prices)),
    best: best_of(curve),
    curve,
  }
}

// Returns none for a job of another type, which says nothing about this one.
fn weight_of(lesson: Lesson, question: Question, day: Date) -> Weight? {
  if lesson.job_type != question.job_type.key { return none }
  weights.for_sizes(
    weights.faded_since(lesson.opened_on, day),
    JobSize.for_estimate(lesson.estimate),
    JobSize.for_estimate(question.estimate),
  )
}

// A job on which no rival's bid stood had no price to beat, and is left out. Counting it as a win
// at any markup would always favor the highest.
fn lowest_price(lesson: Lesson, question: Question, day: Date) -> Observation? {
  weight = try weight_of(lesson, question, day)
  lowest = try lesson.prices.min_by(standing => standing.price)
  Observation { price: lowest.price, estimate: lesson.estimate, weight }
}

fn odds_for(
  question: Question,
  lessons: [Lesson],
  lowest_prices: [Observation],
  day: Date,
) -> Odds? {
  if question.rivals.is_empty() { return :open_field(try Sample.of(lowest_prices)) }

  var market = List<Observation>()
  var records = Map.of(question.rivals, rival => (rival.key, List<Observation>()))
  for lesson in lessons {
    weight = weight_of(lesson, question, day) else continue
    for standing in lesson.prices {
      seen = Observation { price: standing.price, estimate: lesson.estimate, weight }
      market.push(seen)
      if edit records.get(standing.rival) is some(record) { record.push(seen) }
    }
  }

  :named_field(try Sample.of(market), records.values())
}

pub spec fn never_rises(curve: [Point]) -> Bool {
  every low in curve {
    every high in curve {
      if low.markup <= high.markup { high.chance <= low.chance }
    }
  }
}

fn curve_for(field: Odds, estimate: Amount, markups: [Markup]) -> List<Point> {
  claim never_rises(result)

  var curve = List<Point>()
  for markup in markups {
    invariant every point in curve { point.chance == field.chance(point.markup) }

    curve.push(point_at(markup, estimate, field.chance(markup)))
  }

  prove every low in curve {
    every high in curve {
      if low.markup <= high.markup { high.chance <= low.chance }
    }
  } by {
    if low.markup <= high.markup {
      odds.higher_markup_is_no_likelier(field, low.markup, high.markup)
    }
  }

  curve
}

fn point_at(markup: Markup, estimate: Amount, chance: Chance) -> Point {
  price = money.marked_up(estimate, markup)
  expected_profit = (price - estimate).mul(chance, :half_even) else panic("a chance is at most 1")
  Point { markup, price, chance, expected_profit }
}

// The point with the most expected profit, or the first of several. It's none if no markup is
// expected to make anything.
fn best_of(curve: [Point]) -> Point? {
  claim (result is none) == every point in curve { point.expected_profit <= 0 }
  claim if result is some(best) {
    curve.has(best) and every point in curve { point.expected_profit <= best.expected_profit }
  }

  var best: Point? = none
  for point in curve {
    if point.expected_profit > (best?.expected_profit else 0) { best = point }
  }

  best
}
