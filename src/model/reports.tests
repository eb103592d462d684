// What each report should say of the model in ledger.tests, written from docs/reference.md and
// NOTES.md. Weights and chances are in floating point, and everything else is exact.
import json { Json }
import time { Date }
import ./ledger { Cash, Details, Entry, Ledger, Offer, is_known, plain }

fn Entry.outcome_at(self, price: Cash) -> Text {
  lowest = @price_to_beat() else return "won"
  if price < lowest { "won" } else if price == lowest { "tied" } else { "lost" }
}

fn Entry.our_outcome(self) -> Text {
  ours = @our_offer() else return "no_bid"
  if ours.disqualification is none { @outcome_at(ours.price) } else { "disqualified" }
}

pub data GapRow {
  id: Text,
  reference: Text,
  job_type: Text,
  opened_on: Date,
  estimate: Cash,
  our_outcome: Text,
  winner: Offer,
  runner_up: Offer?,
  gap: Cash?,
}

pub GapRow is Json { writes_null = true }

pub fn gap_row(job: Entry) -> GapRow? {
  ranking = job.ranking()
  GapRow {
    id: job.id,
    reference: job.details.reference,
    job_type: job.details.job_type,
    opened_on: try job.opened_on,
    estimate: job.details.estimate,
    our_outcome: job.our_outcome(),
    winner: try ranking.first(),
    runner_up: ranking.get(1),
    gap: ranking.get(1).map(second => second.price - ranking[0].price),
  }
}

pub data GapTotals is Json { jobs: Int, left_by_all: Cash, our_wins: Int, left_by_us: Cash }

pub fn gap_totals(rows: [GapRow]) -> GapTotals {
  wins = rows.filter(row => row.our_outcome == "won")
  GapTotals {
    jobs: rows.size,
    left_by_all: rows.filter_map(row => row.gap).sum(),
    our_wins: wins.size,
    left_by_us: wins.filter_map(row => row.gap).sum(),
  }
}

const sizes = ["small", "medium", "large", "major"]
const size_starts: List<Cash> = [250_000, 1_000_000, 5_000_000]

fn Details.size(self) -> Int { size_starts.count(start => @estimate >= start) }

fn fading(opened_on: Date, day: Date) -> F64 {
  age = max(day.day_number() - opened_on.day_number(), 0)
  F64(0.5).powi(age / 365) * (1.0 - F64(age % 365) / 730.0)
}

pub type FourPlaces = Decimal(4)

pub data Rival is Json { name: Text, bids: Int }

// Each has the spelling of the first job that they bid on.
pub fn rivals(model: Ledger) -> List<Rival> {
  names = model.jobs.flat_map(job => job.offers.filter_map(offer => offer.rival))
  groups = names.group_by(name => plain(name))
  groups
    .map((_, typed) => Rival { name: typed[0], bids: typed.size })
    .sorted_by(rival => plain(rival.name))
}

pub data Record is Json {
  job_type: Text,
  size: Text,
  last_opened_on: Date,
  valid_bids: Int,
  disqualified_bids: Int,
  effective_bids: F64,
  mean_ratio: F64?,
  lowest_ratio: FourPlaces?,
  highest_ratio: FourPlaces?,
}

pub fn records(model: Ledger, rival: Text) -> List<Record> {
  jobs = model.jobs.filter(job => job.offers.any(offer => offer.is_by(rival)))
  groups = jobs.group_by(job => (plain(job.details.job_type), job.details.size()))
  groups.keys().sorted().map(key => record(groups[key], rival, model.today))
}

fn record(jobs: [Entry], rival: Text, today: Date) -> Record {
  var ratios = List<FourPlaces>(), weight = 0.0, weighted = 0.0
  for job in jobs {
    offer = job.ranking().first_where(offer => offer.is_by(rival)) else continue
    (cents, estimate) = (offer.price.units, job.details.estimate.units)
    ratio = FourPlaces.units((20_000 * cents + estimate) / (2 * estimate))
    faded = fading(job.opened_on else panic("it has offers"), today)
    ratios.push(ratio)
    weight += faded
    weighted += faded * F64(ratio)
  }

  Record {
    job_type: jobs[0].details.job_type,
    size: sizes[jobs[0].details.size()],
    last_opened_on: jobs.filter_map(job => job.opened_on).max() else panic("they have offers"),
    valid_bids: ratios.size,
    disqualified_bids: jobs.size - ratios.size,
    effective_bids: weight,
    mean_ratio: if ratios.is_empty() { none } else { weighted / weight },
    lowest_ratio: ratios.min(),
    highest_ratio: ratios.max(),
  }
}

// A rival's price that was public and still stood. `rival` is their plain name.
pub data Seen { rival: Text, price: Cash, estimate: Cash, weight: F64, is_lowest: Bool }

// What the advice on a job rests on. A past job's has only the news from before `past_day`.
pub fn evidence(model: Ledger, asked: Details, past_day: Date?) -> List<Seen> {
  day = past_day else Date.from_day_number(model.today.day_number() + 1)
  var seen = List<Seen>()
  for job in model.jobs {
    opened_on = job.opened_on else continue
    if plain(job.details.job_type) != plain(asked.job_type) { continue }
    if not is_known(opened_on, past_day) { continue }

    weight = fading(opened_on, day) * F64(0.25).powi((job.details.size() - asked.size()).abs())
    var is_lowest = true
    for offer in job.offers.sorted_by(offer => offer.price) {
      rival = plain(offer.rival else continue)
      known = offer.history().filter(ruling => is_known(ruling.announced_on, past_day))
      if known.last()?.kind == "disqualified" { continue }
      seen.push(Seen {
        rival,
        price: offer.price,
        estimate: job.details.estimate,
        weight,
        is_lowest,
      })

      is_lowest = false
    }
  }

  seen
}

// The share of that price that a markup beats.
fn Seen.share(self, markup: Int, spread: Cash) -> F64 {
  if spread == 0 {
    return if @estimate * (100 + markup) < @price * 100 { 1.0 } else { 0.0 }
  }

  past = 100.0 * F64(@price - @estimate) / F64(@estimate)
  ((past + F64(spread) - F64(markup)) / (2.0 * F64(spread))).clamp(0.0, 1.0)
}

// The weight of the shares that a markup beats, and the weight of all the prices.
fn weigh(seen: [Seen], markup: Int, spread: Cash) -> (F64, F64) {
  (seen.sum(it => it.weight * it.share(markup, spread)), seen.sum(it => it.weight))
}

pub fn chance(seen: [Seen], named: [Text], markup: Int, spread: Cash) -> F64 {
  (beaten, total) = weigh(seen.filter(it => it.is_lowest or not named.is_empty()), markup, spread)
  if named.is_empty() or beaten == 0.0 { return beaten / total }
  1.0 / (
    1.0 + named.sum(name => {
      (own_beaten, own_total) = weigh(seen.filter(it => it.rival == plain(name)), markup, spread)
      (own_total + 2.0) / (own_beaten + 2.0 * beaten / total) - 1.0
    })
  )
}

pub data Point is Json { markup: Cash, price: Cash, chance: FourPlaces, expected_profit: Cash }

pub fn point(estimate: Cash, markup: Int, chance: FourPlaces) -> Point {
  price = Cash.units(estimate.units * (100 + markup) / 100)
  expected_profit = (price - estimate).mul(chance, :half_even) else panic("it's a small amount")
  Point { markup: Cash(markup), price, chance, expected_profit }
}

pub fn best(curve: [Point]) -> Point? {
  gains = curve.filter(point => point.expected_profit > 0)
  gains.sorted_by(point => (-point.expected_profit, point.markup)).first()
}

pub data Attempt { price: Cash?, outcome: Text, profit: Cash }
pub Attempt is Json { writes_null = true }

fn Entry.attempt(self, price: Cash?, outcome: Text) -> Attempt {
  profit = if price is some(paid) and outcome == "won" { paid - @details.estimate } else { 0 }
  Attempt { price, outcome, profit }
}

pub data TrialRow {
  id: Text,
  reference: Text,
  job_type: Text,
  estimate: Cash,
  bids_due: Date,
  spread: Cash,
  results: Int,
  best: Point?,
  advised: Attempt,
  actual: Attempt,
}

pub TrialRow is Json { writes_null = true }

pub fn trial_row(job: Entry, spread: Cash, results: Int, advised: Point?) -> TrialRow {
  Details { reference, job_type, estimate, bids_due, .. } = job.details
  outcome = advised.map(point => job.outcome_at(point.price)) else "no_bid"
  TrialRow {
    id: job.id,
    reference,
    job_type,
    estimate,
    bids_due,
    spread,
    results,
    best: advised,
    advised: job.attempt(advised?.price, outcome),
    actual: job.attempt(job.our_offer()?.price, job.our_outcome()),
  }
}

pub data Score is Json { wins: Int, profit: Cash }

fn score(attempts: [Attempt]) -> Score {
  Score { wins: attempts.count(it => it.outcome == "won"), profit: attempts.sum(it => it.profit) }
}

pub data TrialTotals is Json {
  jobs: Int,
  expected_wins: FourPlaces,
  expected_profit: Cash,
  advised: Score,
  actual: Score,
}

pub fn trial_totals(rows: [TrialRow]) -> TrialTotals {
  counted = rows.filter(row => row.results > 0)
  points = counted.filter_map(row => row.best)
  TrialTotals {
    jobs: counted.size,
    expected_wins: points.sum(point => point.chance),
    expected_profit: points.sum(point => point.expected_profit),
    advised: score(counted.map(row => row.advised)),
    actual: score(counted.map(row => row.actual)),
  }
}

pub data Band is Json { from: FourPlaces, jobs: Int, expected_wins: FourPlaces, wins: Int }
pub data SpreadRecord is Json { spread: Cash, totals: TrialTotals, bands: List<Band> }
pub data TrackRecord is Json { complete: Bool, spreads: List<SpreadRecord> }

const band_starts: List<FourPlaces> = [0, 0.2, 0.4, 0.6, 0.8]

pub fn spread_record(spread: Cash, rows: [TrialRow]) -> SpreadRecord {
  var bands = band_starts.map(from => Band { from, jobs: 0, expected_wins: 0, wins: 0 })
  for row in rows {
    shown = row.best?.chance else continue
    edit band = bands[band_starts.count(from => from <= shown) - 1]
    band.jobs += 1
    band.expected_wins += shown
    if row.advised.outcome == "won" { band.wins += 1 }
  }

  SpreadRecord { spread, totals: trial_totals(rows), bands }
}
