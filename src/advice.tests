import ./samples { bid, day, opened_job }

fn question_for(estimate: Amount, rivals: [Str] = [], spread: Spread = 0) -> Question {
  Question { job_type: Name("Roads"), estimate, rivals: rivals.map(rival => Name(rival)), spread }
}

fn chance_at(markup: Markup, question: Question, jobs: [Job]) -> Chance {
  advise(question, jobs, :past(day(1000)), [markup]).curve[0].chance
}

test "the best markup is the one with the most expected profit" {
  jobs = [
    opened_job(1000, [bid("Acme", 106), bid("Birch", 130)]),
    opened_job(1000, [bid("Acme", 116)]),
  ]
  advice = advise(question_for(1000.01), jobs, :past(day(1001)), [-1, 5, 10, 15, 20])
  expect advice.curve.map(point => point.expected_profit) == [-10.01, 50, 50, 75, 0]
  expect advice.best == Point { markup: 15, price: 1150.01, chance: 0.5, expected_profit: 75 }
  expect advice.results == 2 and advice.effective_results == 2

  expect advise(question_for(1000), jobs, :past(day(1001)), [5, 10]).best?.markup == 5
  expect advise(question_for(1000), jobs, :past(day(1001)), [-1, 0, 20]).best is none
}

test "there's no advice without a rival's valid bid on a job of the same type" {
  jobs = [
    opened_job(1, [bid("Acme", 110)], job_type: "schools"),
    opened_job(1, [bid("us", 105), bid("Acme", 110, disqualified_on: 1)]),
  ]
  named: List<Str> = each([], ["Acme"])
  advice = advise(question_for(100, named), jobs, :past(day(2)), [5])
  expect advice == Advice {
    spread: 0,
    results: 0,
    effective_results: 0,
    unknown_rivals: named.map(name => Text(name)),
    best: none,
    curve: [],
  }
}

test "a result counts for half after a year, and for a quarter at the next size" {
  lost = opened_job(999, [bid("Acme", 105)])
  expect chance_at(10, question_for(100), [lost, opened_job(634, [bid("Acme", 120)])]) == 0.3333

  larger = opened_job(999, [bid("Acme", 360_000)], estimate: 300_000)
  expect chance_at(10, question_for(100), [lost, larger]) == 0.2
  expect chance_at(10, question_for(300_000), [lost, larger]) == 0.8
}

test "naming the rivals uses their own records" {
  jobs = List.filled(2, opened_job(999, [bid("Keen", 105), bid("Dear", 120)]))
  expect chance_at(10, question_for(100), jobs) == 0
  expect chance_at(10, question_for(100, ["keen"]), jobs) == 0.2502
  expect chance_at(10, question_for(100, ["dear"]), jobs) == 0.7498
  expect chance_at(10, question_for(100, ["new"]), jobs) == 0.5
  expect chance_at(10, question_for(100, ["keen", "dear"]), jobs) == 0.2309
}

// What follows is a slow model of the reference's account of the advice, in floating point. It
// shares no code with the real thing.
type Firm = us | acme | birch | cedar
type Scale = Int where 0 <= it <= 3  // Each is a size of job.
type PricePercent = Int where 95 <= it <= 125
type DayNumber = Int where 0 <= it <= 1200
type Delay = Int where 0 <= it <= 400

data PastBid { firm: Firm, percent: PricePercent, disqualified_after: Delay? }
data Past { day: DayNumber, is_road: Bool, scale: Scale, bids: List<PastBid> }

const estimates = [100_000, 500_000, 2_000_000, 9_000_000]
const asked_on = 1000

fn Past.to_job(self) -> Job {
  estimate = estimates[@scale]
  opened = @bids.map(it => {
    bid(
      it.firm.name,
      Amount(estimate / 100 * it.percent),
      it.disqualified_after.map(days => @day + days),
    )
  })

  opened_job(@day, opened, Amount(estimate), if @is_road { "roads" } else { "schools" })
}

// How much of a past price, which was `past` percent over its estimate, a markup beats.
fn share_of(past: Int, markup: Int, spread: Spread) -> F64 {
  if spread == 0 {
    return if markup < past { 1.0 } else { 0.0 }
  }

  ((F64(past - markup) + F64(spread)) / (2.0 * F64(spread))).clamp(0.0, 1.0)
}

// Adds up the weight of the shares of the prices that `markup` beats, and the weight of them all.
fn weigh(
  past: [Past],
  scale: Scale,
  markup: Int,
  spread: Spread,
  prices_of: fn([PastBid]) -> List<Int>,
) -> (F64, F64) {
  var beaten = 0.0, total = 0.0
  for job in past {
    if not job.is_road or job.day >= asked_on { continue }
    age = asked_on - job.day
    weight = F64(0.5).powi(age / 365) * (1.0 - F64(age % 365) / 730.0)
      * F64(0.25).powi((job.scale - scale).abs())
    standing = job.bids.filter(it => {
      it.firm != :us and not (it.disqualified_after is some(days) and job.day + days < asked_on)
    })

    for percent in prices_of(standing) {
      total += weight
      beaten += weight * share_of(percent - 100, markup, spread)
    }
  }

  (beaten, total)
}

fn model_chance(past: [Past], scale: Scale, rivals: [Firm], markup: Int, spread: Spread) -> F64? {
  (beaten, total) = weigh(past, scale, markup, spread, standing => {
    percents = standing.map(it => Int(it.percent)).sorted()
    if rivals.is_empty() { copy percents.first_items(1) } else { percents }
  })

  if total == 0.0 { return none }
  if rivals.is_empty() { return beaten / total }

  var against = 0.0
  for rival in rivals {
    (own_beaten, own_total) = weigh(past, scale, markup, spread, standing => {
      standing.filter(it => it.firm == rival).map(it => Int(it.percent))
    })

    chance = (own_beaten + 2.0 * beaten / total) / (own_total + 2.0)
    if chance == 0.0 { return 0.0 }
    against += (1.0 - chance) / chance
  }

  1.0 / (1.0 + against)
}

test "the chances agree with a plain model" (
  past: List<Past>,
  scale: Scale,
  named: Set<Firm>,
  drawn: Spread,
) {
  rivals = named.keys()
  spread: Spread = each(0, drawn)
  question = question_for(Amount(estimates[scale]), rivals.map(firm => firm.name), spread)
  jobs = past.map(it => it.to_job())
  for markup in -6..=26 by 4 {
    curve = advise(question, jobs, :past(day(asked_on)), [Markup(markup)]).curve
    expected = model_chance(past, scale, rivals, markup, spread)
    expect curve.is_empty() == (expected is none)

    // A Chance has four places, and the lightest weight here is rounded by 1 part in 2,000.
    if expected is some(chance) { expect (F64(curve[0].chance) - chance).abs() < 0.0002 }
  }
}
