// The report of how each of several spreads would have done on past jobs.
import error
import json { Json }
import server/http { Request }
import server/verbs { Verbs }
import ./access { Analyst }
import ./advice_query { Range }
import ./job { Job, Tender }
import ./listing { Filter, Selection }
import ./money { Markup, Spread }
import ./odds { Chance }
import ./query_names { Only }
import ./single_trial { Trial }
import ./state { database, State }
import ./trial_runner { Runner }
import ./trial_totals { Totals, totals_of }

pub fn add_routes(edit router: http.Router<Text>) { router.read("GET /track-record", report) }

const band_count = 5
const band_width: Chance = 0.2

// The trials whose best markup showed a chance of at least `from`, and under any next band's.
data Band is Json { from: Chance, jobs: Int = 0, expected_wins: Chance = 0, wins: Int = 0 }

spec fn Band.sums_up(self, place: Int, trials: [Trial]) -> Bool {
  within = trials.filter(tried => is_in_band(tried, place))
  @from.units == 2_000 * place
    and @jobs == within.size
    and @expected_wins.units == within.sum(tried => tried.best?.chance.units else 0)
    and @wins == within.count(tried => tried.advised.outcome is :won)
}

spec fn is_in_band(tried: Trial, place: Int) -> Bool {
  tried.best is some(best)
    and 2_000 * place <= best.chance.units
    and (place == 4 or best.chance.units < 2_000 * (place + 1))
}

fn Band.new(place: Int, trials: [Trial]) -> Band {
  require 0 <= place < band_count

  claim result.sums_up(place, trials)

  var band = Band { from: band_width * place }
  for done, tried in trials {
    invariant band.sums_up(place, trials[..done])

    chance = tried.best?.chance else continue
    if chance < band.from or (chance >= band.from + band_width and place < band_count - 1) {
      continue
    }

    band.jobs += 1
    band.expected_wins += chance
    if tried.advised.outcome is :won { band.wins += 1 }
  }

  band
}

data Record is Json { spread: Spread, totals: Totals, bands: List<Band> }

spec fn Record.sums_up(self, trials: [Trial]) -> Bool {
  @totals.add_up(trials)
    and @bands.size == 5
    and every place, band in @bands { band.sums_up(place, trials) }
}

fn Record.new(spread: Spread, trials: [Trial]) -> Record {
  claim result.spread == spread and result.sums_up(trials)

  Record {
    spread,
    totals: totals_of(trials),
    bands: List.filled_by(band_count, place => Band(place, trials)),
  }
}

// The ids of the selected jobs that have been opened, latest first.
fn selected_ids(state: State, filter: Filter) -> List<Text> {
  claim every id: Text {
    result.has(id)
      == (state.jobs.row(id) is some(job) and job.opening is not none and filter.has(job))
  }

  ids = state.jobs.all_by(it => it.bids_due).reversed().keys()
  ids.filter(id => state.jobs.read(id, job => job.opening is not none and filter.has(job)) == true)
}

// A step is about as long as it takes to hold one markup against one price. This many take up to
// about ten seconds. They're counted and not timed, so that the same request always gets the same
// reply.
const max_steps = 6_000_000_000

// What the rest of a trial's work comes to, in those steps. Changing one changes which jobs fit.
const steps_to_check_job = 10     // to see whether it was opened in time
const steps_to_weigh_result = 50  // for each job that was
const steps_to_read_bid = 15
const steps_to_find_rival = 25   // among the expected ones, by their name
const name_bytes_per_step = 4    // on top of that
const steps_to_make_chance = 20  // at each markup, for the market and for each expected rival

// The work in a trial at one spread, where `jobs` are those of its type.
fn steps_to_try(tender: Tender, jobs: [Job], markup_count: Size) -> Int {
  named = tender.expected_rivals.size
  var reading = steps_to_check_job * jobs.size, prices = 0
  for job in jobs {
    opening = job.opening else continue
    if opening.opened_on >= tender.bids_due { continue }
    reading += steps_to_weigh_result + steps_to_read_bid * opening.bids.size
    if named == 0 {
      prices += 1
    } else {
      // Each price is looked up by its rival's name, and counts for them and for the market.
      reading += opening.bids.sum(bid => if bid.bidder is :rival(name) {
        steps_to_find_rival + name.key.size / name_bytes_per_step
      } else {
        0
      })

      prices += 2 * opening.bids.size
    }
  }

  reading + markup_count * (prices + steps_to_make_chance * (named + 1))
}

// Each trial learns from all of the stored jobs, whichever of them were selected.
spec fn are_trials_of(
  trials: [Trial],
  state: State,
  id: Text,
  markups: [Markup],
  spreads: [Spread],
) -> Bool {
  trials.size == spreads.size
    and state.jobs.row(id) is some(job)
    and job.opening is some(opening)
    and every at, tried in trials {
      tried.is_of(job.tender, opening, state.all_jobs(), markups, spreads[at])
    }
}

// Gives each job's trial at each spread, for as many of `ids` as fit in `budget` steps, but at
// least one.
fn try_first(
  state: State,
  ids: [Text],
  markups: [Markup],
  spreads: [Spread],
  budget: Int,
) -> List<List<Trial>> {
  claim min(ids.size, 1) <= result.size <= ids.size
  claim every place, trials in result { are_trials_of(trials, state, ids[place], markups, spreads) }

  var runner = Runner(state), tried = List<List<Trial>>(), steps = 0
  for done, id in ids {
    invariant tried.size == done
    invariant every place, trials in tried {
      are_trials_of(trials, state, ids[place], markups, spreads)
    }

    job = state.jobs.get(id) else panic("it was just listed")
    opening = job.opening else panic("only opened jobs are selected")
    steps_each =
      runner.with_jobs(job.tender.job_type, jobs => steps_to_try(job.tender, jobs, markups.size))
    steps += spreads.size * steps_each
    if steps > budget and not tried.is_empty() { break }

    var trials = List<Trial>()
    for at, spread in spreads {
      invariant are_trials_of(trials, state, id, markups, spreads[..at])

      trials.push(runner.run(job.tender, opening, markups, spread))
    }

    tried.push(trials)
  }

  tried
}

data Report is Json { complete: Bool, spreads: List<Record> }

fn report_of(
  state: State,
  filter: Filter,
  markups: [Markup],
  spreads: [Spread],
  budget: Int,
) -> Report {
  spec selected = selected_ids(state, filter)
  spec by_job = try_first(state, selected, markups, spreads, budget)

  claim result.complete == (by_job.size == selected.size) and result.spreads.size == spreads.size
  claim every at, record in result.spreads {
    record.spread == spreads[at] and record.sums_up(by_job.map(trials => trials[at]))
  }

  ids = selected_ids(state, filter)
  tried = try_first(state, ids, markups, spreads, budget)
  Report {
    complete: tried.size == ids.size,
    spreads: List.filled_by(
      spreads.size,
      at => Record(spreads[at], tried.map(trials => trials[at])),
    ),
  }
}

type Spreads = List<Spread> where it.size <= 6, "can be given at most six times"

data Compared is http.Query { spread: Spreads = [0, 2, 4, 6, 8] }

fn Compared.lowest_first(self) -> List<Spread> {
  var spreads = @spread.sorted()
  spreads.dedup()
  error.check(spreads.size == @spread.size, "a spread is given twice", code: "duplicate_spread")
  spreads
}

fn report(
  _: Analyst,
  request: Request,
  _: Only<(Selection, Range, Compared)>,
  selection: Selection,
  range: Range,
  compared: Compared,
) -> Report {
  (markups, spreads) = (range.markups(), compared.lowest_first())
  database.read(request, state => report_of(state, Filter(selection), markups, spreads, max_steps))
}
