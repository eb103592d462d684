// The directors' report of how much was left between each winning bid and the runner-up.
import json { Json }
import time { Date }
import server/http { Request }
import server/verbs { Verbs }
import ./access { Director }
import ./bids { Bid, Outcome }
import ./job { Job }
import ./job_reply { BidReply }
import ./listing { Filter, Selection }
import ./money { Amount, Money }
import ./paging { Pager, Paging }
import ./podium { podium_of }
import ./query_names { Only }
import ./state { database, State }

pub fn add_routes(edit router: http.Router<Text>) { router.read("GET /gaps", report) }

data Gap {
  id: Text,
  reference: Text,
  job_type: Text,
  opened_on: Date,
  estimate: Amount,
  our_outcome: Outcome,
  winner: BidReply,
  runner_up: BidReply?,
  gap: Money?,
}

Gap is Json { writes_null = true }

// The row shows the job's two lowest valid bids, and its gap is the difference of the prices shown.
spec fn Gap.describes(self, job: Job) -> Bool {
  opened = job.bids()
  @reference == job.tender.reference.text
    and @job_type == job.tender.job_type.text
    and @estimate == job.tender.estimate
    and job.opening?.opened_on == @opened_on
    and @our_outcome == bids.our_outcome(opened)
    and @gap?.units == @runner_up.map(second => second.price.units - @winner.price.units)
    and any first in 0..opened.size {
      podium.is_lowest_valid(opened, first, except: none)
        and @winner.shows(opened[first])
        and match @runner_up {
          some(shown) => any second in 0..opened.size {
            podium.is_lowest_valid(opened, second, except: first) and shown.shows(opened[second])
          }
          none => every at in 0..opened.size { at == first or not opened[at].stands() }
        }
    }
}

// Returns none if the job has no winner, as when its bids haven't been opened.
fn gap_of(id: Str, job: Job) -> Gap? {
  claim (result is not none) == has_winner(job)
  claim if result is some(row) {
    row.id == id and row.describes(job) and (row.gap?.units else 0) == cents_left(job)
  }

  opening = try job.opening
  places = try podium_of(opening.bids)
  Gap {
    id,
    reference: job.tender.reference.text,
    job_type: job.tender.job_type.text,
    opened_on: opening.opened_on,
    estimate: job.tender.estimate,
    our_outcome: bids.our_outcome(opening.bids),
    winner: BidReply(opening.bids[places.winner]),
    runner_up: places.runner_up.map(second => BidReply(opening.bids[second])),
    gap: places.gap,
  }
}

data Totals is Json {
  jobs: Int = 0,
  left_by_all: Money = 0,
  our_wins: Int = 0,
  left_by_us: Money = 0,
}

fn Totals.add(edit self, id: Str, job: Job) {
  claim @jobs == old @jobs + (if has_winner(job) { 1 } else { 0 })
  claim @left_by_all.units == (old @left_by_all).units + cents_left(job)
  claim @our_wins == old @our_wins + (if is_our_win(job) { 1 } else { 0 })
  claim @left_by_us.units
    == (old @left_by_us).units + (if is_our_win(job) { cents_left(job) } else { 0 })

  row = gap_of(id, job) else return
  left = row.gap else 0  // A sole valid bid has no gap to add.
  @jobs += 1
  @left_by_all += left
  if row.our_outcome is :won {
    @our_wins += 1
    @left_by_us += left
  }
}

spec fn has_winner(job: Job) -> Bool {
  any bid in job.bids() { bid.stands() }
}

spec fn is_our_win(job: Job) -> Bool { bids.our_outcome(job.bids()) is :won }
spec fn cents_left(job: Job) -> Int { podium_of(job.bids())?.gap?.units else 0 }

spec fn Totals.add_up(self, jobs: [Job], filter: Filter) -> Bool {
  selected = jobs.filter(job => filter.has(job))
  @jobs == selected.count(job => has_winner(job))
    and @left_by_all.units == selected.sum(job => cents_left(job))
    and @our_wins == selected.count(job => is_our_win(job))
    and @left_by_us.units == selected.sum(job => if is_our_win(job) { cents_left(job) } else { 0 })
}

fn totals_of(state: State, filter: Filter) -> Totals {
  claim result.add_up(state.all_jobs(), filter)

  var totals = Totals {}
  for done, id in state.job_ids() {
    invariant totals.add_up(state.all_jobs()[..done], filter)

    job = state.jobs.get(id) else panic("it was just listed")
    prove job == state.all_jobs()[done]
    if filter.has(job) { totals.add(id, job) }
  }

  totals
}

// The totals cover the whole selection, and not just this page.
data Report { totals: Totals, gaps: List<Gap>, next: Text? }
Report is Json { writes_null = true }

fn report_of(state: State, filter: Filter, pager: Pager) -> Report {
  claim result.totals.add_up(state.all_jobs(), filter)
  claim every row in result.gaps {
    state.jobs.row(row.id) is some(job) and filter.has(job) and row.describes(job)
  }

  page = listing.page<Gap>(state, filter, pager, (id, job) => gap_of(id, job))
  Report { totals: totals_of(state, filter), gaps: page.items, next: page.next }
}

fn report(
  _: Director,
  request: Request,
  _: Only<(Selection, Paging)>,
  selection: Selection,
  paging: Paging,
) -> Report {
  pager = Pager(request, paging)
  database.read(request, state => report_of(state, Filter(selection), pager))
}
