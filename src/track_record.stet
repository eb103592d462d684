// The report of how each of several spreads would have done on past jobs.
import error
import json { Json }
import server/http { Request }
import server/verbs { Verbs }
import ./access { Analyst }
import ./estimating { Range }
import ./job { Job, Tender }
import ./listing { Filter, Selection }
import ./money { Markup, Spread }
import ./odds { Chance }
import ./state { database, State }
import ./totals { Totals, totals_of }
import ./trial { Trial }

pub fn add_routes(edit router: http.Router<Text>) { router.read("GET /track-record", report) }

const band_count = 5
const band_width: Chance = 0.2

// The trials whose best markup showed a chance of at least `from`, and under the next band's.
data Band is Json { from: Chance, jobs: Int, expected_wins: Chance, wins: Int }

fn Band.new(place: Size, trials: [Trial]) -> Band {
  within = totals_of(trials.filter(tried => band_of(tried) == place))
  Band {
    from: band_width * place,
    jobs: within.jobs,
    expected_wins: within.expected_wins,
    wins: within.advised.wins,
  }
}

// A chance of 1 is in the top band.
fn band_of(tried: Trial) -> Int? {
  best = try tried.best
  min(best.chance.units / band_width.units, band_count - 1)
}

data Record is Json { spread: Spread, totals: Totals, bands: List<Band> }

fn Record.new(spread: Spread, trials: [Trial]) -> Record {
  Record {
    spread,
    totals: totals_of(trials),
    bands: List.filled_by(band_count, place => Band(place, trials)),
  }
}

// The ids of the selected jobs that have been opened, latest first.
fn selected_ids(state: State, filter: Filter) -> List<Text> {
  ids = state.jobs.all_by(it => it.bids_due).reversed().keys()
  ids.filter(id => state.jobs.read(id, job => job.opening is not none and filter.has(job)) == true)
}

// A step is about as long as it takes to hold one markup against one price. This many take up to
// about ten seconds. They're counted and not timed, so that the same request always gets the same
// reply.
const max_steps = 6_000_000_000

// The work in a trial at one spread, where `jobs` are those of its type.
fn steps_to_try(tender: Tender, jobs: [Job], markup_count: Size) -> Int {
  named = tender.expected_rivals.size
  var reading = 10 * jobs.size, prices = 0
  for job in jobs {
    opening = job.opening else continue
    if opening.opened_on >= tender.bids_due { continue }
    reading += 50 + 15 * opening.bids.size
    if named == 0 {
      prices += 1
    } else {
      // Each price is looked up by its rival's name, and counts for them and for the market.
      reading += opening.bids.sum(bid => if bid.bidder is :rival(name) {
        25 + name.key.size / 4
      } else {
        0
      })

      prices += 2 * opening.bids.size
    }
  }

  reading + markup_count * (prices + 20 * (named + 1))
}

data Report is Json { complete: Bool, spreads: List<Record> }

// Tries as many of the latest jobs as fit in `budget` steps, but at least one.
fn report_of(
  state: State,
  filter: Filter,
  markups: [Markup],
  spreads: [Spread],
  budget: Int,
) -> Report {
  ids = selected_ids(state, filter)

  // Each item of `tried` has one job's trial at each spread.
  var jobs_by_type = Map<Text, List<Job>>(), tried = List<List<Trial>>(), steps = 0
  for id in ids {
    job = state.jobs.get(id) else panic("it was just listed")
    opening = job.opening else panic("only opened jobs are selected")
    job_type = job.tender.job_type
    jobs = jobs_by_type.get_or_insert_by(job_type.key, () => state.jobs_of_type(job_type))
    steps += spreads.size * steps_to_try(job.tender, jobs, markups.size)
    if steps > budget and not tried.is_empty() { break }
    tried.push(spreads.map(spread => trial.run(job.tender, opening, jobs, markups, spread)))
  }

  Report {
    complete: tried.size == ids.size,
    spreads: List.filled_by(
      spreads.size,
      at => Record(spreads[at], tried.map(trials => trials[at])),
    ),
  }
}

type Spreads = List<Spread> where it.size <= 6, "can be given at most six times"

data Compared is http.Query { spread: Spreads = [0, 2, 4, 6, 8] }

fn Compared.lowest_first(self) -> List<Spread> {
  var spreads = @spread.sorted()
  spreads.dedup()
  error.check(spreads.size == @spread.size, "a spread is given twice", code: "duplicate_spread")
  spreads
}

fn report(
  _: Analyst,
  request: Request,
  selection: Selection,
  range: Range,
  compared: Compared,
) -> Report {
  (markups, spreads) = (range.markups(), compared.lowest_first())
  database.read(request, state => report_of(state, Filter(selection), markups, spreads, max_steps))
}
