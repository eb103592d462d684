// Each rival's record of prices relative to the firm's estimates, by job type and size.
import codec
import error
import json { Json }
import time { Date }
import server/http { Request, WithSlashes }
import server/verbs { Verbs }
import ./access { Analyst }
import ./bids { Bidder }
import ./calendar
import ./listing { Paging }
import ./money { Amount }
import ./names { Name }
import ./state { database, State }
import ./weights { EffectiveCount, JobSize, Weight }

pub fn add_routes(edit router: http.Router<Text>) {
  router.read("GET /rivals", list)
  router.read("GET /rivals/:name*", show)
}

data Rival is Json { name: Text, bids: Int }
data RivalList { rivals: List<Rival>, next: Text? }
RivalList is Json { writes_null = true }

// Lists rivals by name. A cursor is the key of the last one on the page before.
fn list(_: Analyst, request: Request, paging: Paging) -> RivalList {
  after = error.check_field("cursor", codec.from_hex(paging.cursor), "isn't a cursor")
  database.read(request, state => {
    var found = Map<Text, Rival>()
    for row in state.jobs.all() {
      opening = row.value().opening else continue
      for bid in opening.bids {
        :rival(name) = bid.bidder else continue
        if name.key.bytes <= after { continue }
        found.get_or_insert_by(name.key, () => Rival { name: name.text, bids: 0 }).bids += 1
      }
    }

    keys = found.keys().sorted()
    RivalList {
      rivals: keys.first_items(paging.limit).filter_map(key => found.get(key)),
      next: if keys.size > paging.limit { codec.hex(keys[paging.limit - 1]) } else { none },
    }
  })
}

// A price divided by the firm's estimate.
type Ratio = Decimal(4)

fn ratio_of(price: Amount, estimate: Amount) -> Ratio {
  Ratio.from_ratio(price.units, estimate.units, :half_up) else panic("an Amount's range allows it")
}

// One rival's bids on jobs of one type and size.
type Tally {
  job_type: Text,
  last_opened_on: Date,
  valid: List<(Ratio, Weight)> = [],
  disqualified: Int = 0,
}

// The ratios are of valid bids, and are none if there aren't any. Only the mean is faded.
data Record {
  job_type: Text,
  size: JobSize,
  last_opened_on: Date,
  valid_bids: Int,
  disqualified_bids: Int,
  effective_bids: EffectiveCount,
  mean_ratio: Ratio?,
  lowest_ratio: Ratio?,
  highest_ratio: Ratio?,
}

Record is Json { writes_null = true }

fn Tally.to_record(self, size: JobSize) -> Record {
  ratios = @valid.map(((ratio, _)) => ratio)
  Record {
    job_type: @job_type,
    size,
    last_opened_on: @last_opened_on,
    valid_bids: @valid.size,
    disqualified_bids: @disqualified,
    effective_bids: weights.effective_count(@valid.sum(((_, weight)) => weight)),
    mean_ratio: weighted_mean(@valid),
    lowest_ratio: ratios.min(),
    highest_ratio: ratios.max(),
  }
}

fn weighted_mean(ratios: [(Ratio, Weight)]) -> Ratio? {
  if ratios.is_empty() { return none }
  total = i128(ratios.sum(((_, weight)) => weight))
  weighted = ratios.sum(((ratio, weight)) => i128(ratio.units) * i128(weight))
  Ratio.units(Int((weighted + total / 2) / total))
}

data RivalRecords is Json { name: Text, records: List<Record> }

// Returns none if the rival has never bid.
fn records_of(state: State, rival: Name, today: Date) -> RivalRecords? {
  wanted = Bidder.rival(rival)
  var tallies = Map<(Text, JobSize), Tally>(), spelling: Text? = none
  for row in state.jobs.all() {
    job = row.value()
    opening = job.opening else continue
    bid = opening.bids.first_where(bid => bid.bidder.is_same(wanted)) else continue
    if spelling is none { spelling = bid.bidder.rival_name() }

    (job_type, estimate, opened_on) = (job.tender.job_type, job.tender.estimate, opening.opened_on)
    edit tally = tallies.get_or_insert_by(
      (job_type.key, JobSize.for_estimate(estimate)),
      () => Tally { job_type: job_type.text, last_opened_on: opened_on },
    )
    tally.last_opened_on = max(tally.last_opened_on, opened_on)
    if bid.is_valid() {
      tally.valid.push((ratio_of(bid.price, estimate), weights.faded_since(opened_on, today)))
    } else {
      tally.disqualified += 1
    }
  }

  entries = tallies.entry_list().sorted_by(entry => (entry.key.0[..], Int(entry.key.1)))
  RivalRecords {
    name: try spelling,
    records: entries.map(entry => entry.value.to_record(entry.key.1)),
  }
}

fn show(_: Analyst, request: Request, name: WithSlashes) -> RivalRecords {
  (rival, today) = (Name(name.text), calendar.today(Clock.now()))
  database.read(request, state => error.found(records_of(state, rival, today)))
}
