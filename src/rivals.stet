// Each rival's record of prices relative to the firm's estimates, by job type and size.
part rivals_proof

import codec
import error
import json { Json }
import time { Date }
import server/http { Request, SignedIn, WithSlashes }
import server/store
import server/verbs { Verbs }
import ./access { Analyst }
import ./bids { Bid }
import ./calendar
import ./job { Job }
import ./money { Amount }
import ./names { Name }
import ./paging { PageSize, Pager, Paging }
import ./query_names { Only }
import ./state { database, State }
import ./weights { EffectiveCount, JobSize, Weight }

pub fn add_routes(edit router: http.Router<Text>) {
  router.read("GET /rivals", list)
  router.read("GET /rivals/:name*", show)
}

data Rival is Json { name: Text, bids: Int }
data RivalList { rivals: List<Rival>, next: Text? }
RivalList is Json { writes_null = true }

fn list(_: SignedIn<Text>, request: Request, _: Only<Paging>, paging: Paging) -> RivalList {
  page = Pager(request, paging).page((place, limit) => {
    // The checksum catches a damaged cursor, but it's no secret. So a client can still make up one
    // that passes it, with a place that isn't hex.
    after = error.check_field("cursor", codec.from_hex(place), "isn't a cursor")
    database.read(request, state => rivals_after(state, after, limit))
  })

  RivalList { rivals: page.items, next: page.next }
}

// Lists rivals by name. A place in the list is the key of the last one on the page before, in hex.
fn rivals_after(state: State, after: [u8], limit: PageSize) -> store.Page<Rival> {
  var found = Map<Text, Rival>()
  for row in state.jobs.all() {
    opening = row.value().opening else continue
    for bid in opening.bids {
      :rival(name) = bid.bidder else continue
      if name.key.bytes <= after { continue }
      found.get_or_insert_by(name.key, () => Rival { name: name.text, bids: 0 }).bids += 1
    }
  }

  keys = found.keys().sorted()
  store.Page {
    items: keys.first_items(limit).filter_map(key => found.get(key)),
    next: if keys.size > limit { codec.hex(keys[limit - 1]) } else { none },
  }
}

type FourPlaces = Decimal(4)

// A price divided by the firm's estimate.
type Ratio = FourPlaces where it >= 0

fn ratio_of(price: Amount, estimate: Amount) -> Ratio {
  claim never panics
  claim is_nearest(result.units, price.units * 10_000, estimate.units)

  FourPlaces.from_ratio(price.units, estimate.units, :half_up)
    else panic("an Amount's range allows it")
}

// The key of a job type, and a size.
type Group = (Text, JobSize)

// One rival's bids on jobs of one type and size.
type Tally {
  job_type: Text,
  last_opened_on: Date,
  valid: List<(Ratio, Weight)> = [],
  disqualified: Int = 0,
}

// The ratios are of valid bids, and are none if there aren't any. Only the mean is faded.
data Record {
  job_type: Text,
  size: JobSize,
  last_opened_on: Date,
  valid_bids: Int,
  disqualified_bids: Int,
  effective_bids: EffectiveCount,
  mean_ratio: Ratio?,
  lowest_ratio: Ratio?,
  highest_ratio: Ratio?,
}

Record is Json { writes_null = true }

fn Tally.to_record(self, size: JobSize) -> Record {
  claim result.size == size
    and result.job_type == @job_type
    and result.last_opened_on == @last_opened_on
  claim result.disqualified_bids == @disqualified and result.sums_up(@valid)

  ratios = @valid.map(((ratio, _)) => ratio)
  Record {
    job_type: @job_type,
    size,
    last_opened_on: @last_opened_on,
    valid_bids: @valid.size,
    disqualified_bids: @disqualified,
    effective_bids: weights.effective_count(@valid.sum(((_, weight)) => weight)),
    mean_ratio: weighted_mean(@valid),
    lowest_ratio: ratios.min(),
    highest_ratio: ratios.max(),
  }
}

fn weighted_mean(ratios: [(Ratio, Weight)]) -> Ratio? {
  claim is_mean_of(result, ratios)

  if ratios.is_empty() { return none }
  total = i128(ratios.sum(((_, weight)) => weight))
  weighted = ratios.sum(((ratio, weight)) => i128(ratio.units) * i128(weight))
  FourPlaces.units(Int((weighted + total / 2) / total))
}

data RivalRecords is Json { name: Text, records: List<Record> }

// Returns none if the rival has never bid.
fn records_of(state: State, rival: Name, today: Date) -> RivalRecords? {
  claim (result is none) == every job in state.all_jobs() { bid_of(rival, job) is none }
  claim if result is some(found) {
    are_records_of(found.records, rival, state.all_jobs(), today)
  }

  var tallies = Map<Group, Tally>(), spelling: Text? = none
  for done, id in state.job_ids() {
    // The tallies count just the jobs that have been seen so far.
    invariant are_tallies_of(tallies, rival, state.all_jobs()[..done], today)
    invariant (spelling is none)
      == every job in state.all_jobs()[..done] { bid_of(rival, job) is none }

    job = state.jobs.get(id) else panic("it was just listed")
    if spelling is none { spelling = bid_of(rival, job)?.bidder.rival_name() }
    add_job(edit tallies, rival, job, today, proof_only(state.all_jobs()[..done]))
  }

  RivalRecords {
    name: try spelling,
    records: in_order(tallies, rival, today, proof_only(state.all_jobs())),
  }
}

fn bid_of(rival: Name, job: Job) -> read Bid? {
  claim (result is none) == every bid in job.bids() { not bid.bidder.is_same(:rival(rival)) }
  claim if result is some(found) {
    job.bids().has(found) and found.bidder.is_same(:rival(rival))
  }

  job.bids().first_where(bid => bid.bidder.is_rival(rival))
}

fn add_job(
  edit tallies: Map<Group, Tally>,
  rival: Name,
  job: Job,
  today: Date,
  earlier: ProofOnly<[Job]>,
) {
  proved require are_tallies_of(tallies, rival, earlier, today)

  claim are_tallies_of(tallies, rival, earlier + [job], today)

  proof one_more_job(rival, earlier, job)
  opening = job.opening else return
  bid = bid_of(rival, job) else return
  (job_type, estimate, opened_on) = (job.tender.job_type, job.tender.estimate, opening.opened_on)
  group = (job_type.key, JobSize.for_estimate(estimate))
  prove group == group_of(job)
  prove tallies.has(group) or jobs_in(group, rival, earlier).size == 0
  edit tally = tallies.get_or_insert_by(group, () => Tally {
    job_type: job_type.text,
    last_opened_on: opened_on,
  })

  tally.last_opened_on = max(tally.last_opened_on, opened_on)
  if bid.is_valid() {
    tally.valid.push((ratio_of(bid.price, estimate), weights.faded_since(opened_on, today)))
  } else {
    tally.disqualified += 1
  }

  prove tally.counts(rival, jobs_in(group, rival, earlier) + [job], today)
}

fn in_order(
  tallies: Map<Group, Tally>,
  rival: Name,
  today: Date,
  jobs: ProofOnly<[Job]>,
) -> List<Record> {
  proved require are_tallies_of(tallies, rival, jobs, today)

  claim are_records_of(result, rival, jobs, today)

  groups = tallies.keys().sorted_by(group => (group.0[..], Int(group.1)))
  records = groups.map(group => tallies[group].to_record(group.1))
  prove are_records_by(groups, records, rival, jobs, today)
  records
}

// The record fades from today, though the advice fades from tomorrow. `Vantage.at` says why.
fn show(_: Analyst, request: Request, name: WithSlashes, _: Only<()>) -> RivalRecords {
  (rival, today) = (names.sought(name.text), calendar.today(Clock.now()))
  database.read(request, state => error.found(records_of(state, rival, today)))
}
