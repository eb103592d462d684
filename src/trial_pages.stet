// Lists trials a page at a time, to show how the advice would have done on past jobs.
import format
import json { Json }
import time { Date }
import server/http { Request }
import server/verbs { Verbs }
import ./access { Analyst }
import ./advice_query { Override, Range }
import ./job { Job, Opening, Tender }
import ./listing { Filter, Selection }
import ./money { Amount, Markup, Spread }
import ./paging { Pager, Paging }
import ./query_names { Only }
import ./single_trial { Trial }
import ./state { database, State }
import ./trial_runner { Runner }
import ./trial_totals { Totals, totals_of }

pub fn add_routes(edit router: http.Router<Text>) { router.read("GET /trials", report) }

data Row is Json {
  id: Text,
  reference: Text,
  job_type: Text,
  estimate: Amount,
  bids_due: Date,
  trial: format.Flat<Trial>,
}

spec fn Row.is_trial_of(self, job: Job, jobs: [Job], markups: [Markup], spread: Spread) -> Bool {
  tender = job.tender
  @reference == tender.reference.text
    and @job_type == tender.job_type.text
    and @estimate == tender.estimate
    and @bids_due == tender.bids_due
    and job.opening is some(opening)
    and @trial.value.is_of(tender, opening, jobs, markups, spread)
}

// Each trial reads the whole history of its type of job, so the totals cover only this page.
data Report { page_totals: Totals, trials: List<Row>, next: Text? }
Report is Json { writes_null = true }

// A page is shortened if the history is so long that it would take more than a few seconds. For
// each job in the history, a trial does a step for each markup, and about 50 steps' worth besides.
fn affordable_trials(job_count: Size, markup_count: Size) -> Int {
  22_500_000.ceil_div(max(job_count, 1) * (markup_count + 50))
}

expect affordable_trials(2_000, 61) >= 100 and affordable_trials(20_000, 301) == 4

data PastJob { id: Text, tender: Tender, opening: Opening }

fn Row.new(past: PastJob, take tried: Trial) -> Row {
  PastJob { id, tender, .. } = past
  Row {
    id,
    reference: tender.reference.text,
    job_type: tender.job_type.text,
    estimate: tender.estimate,
    bids_due: tender.bids_due,
    trial: format.Flat(tried),
  }
}

fn report_of(
  state: State,
  filter: Filter,
  pager: Pager,
  markups: [Markup],
  override: Spread?,
) -> Report {
  claim result.page_totals.add_up(result.trials.map(row => row.trial.value))

  // Each trial learns from all of the stored jobs, whichever of them were selected.
  claim every row in result.trials {
    state.jobs.row(row.id) is some(job)
      and filter.has(job)
      and row.is_trial_of(
        job,
        state.all_jobs(),
        markups,
        override else state.firm_spread(job.tender.job_type, :past(job.tender.bids_due)),
      )
  }

  shortened = pager.at_most(affordable_trials(state.jobs.size(), markups.size))
  page = listing.page<PastJob>(state, filter, shortened, (id, job) => {
    PastJob { id, tender: job.tender, opening: try job.opening }
  })

  var runner = Runner(state), trials = List<Row>()
  for past in page.items {
    invariant every row in trials {
      state.jobs.row(row.id) is some(job)
        and filter.has(job)
        and row.is_trial_of(
          job,
          state.all_jobs(),
          markups,
          override else state.firm_spread(job.tender.job_type, :past(job.tender.bids_due)),
        )
    }

    spread = override else state.firm_spread(past.tender.job_type, :past(past.tender.bids_due))
    trials.push(Row(past, runner.run(past.tender, past.opening, markups, spread)))
  }

  Report { page_totals: totals_of(trials.map(row => row.trial.value)), trials, next: page.next }
}

fn report(
  _: Analyst,
  request: Request,
  _: Only<(Selection, Paging, Range, Override)>,
  selection: Selection,
  paging: Paging,
  range: Range,
  override: Override,
) -> Report {
  (pager, markups) = (Pager(request, paging), range.markups())
  database.read(
    request,
    state => report_of(state, Filter(selection), pager, markups, override.spread),
  )
}
