// The report of how the advice would have done on past jobs.
import format
import json { Json }
import time { Date }
import server/http { Request }
import server/verbs { Verbs }
import ./access { Analyst }
import ./estimating { Range }
import ./job { Job, Opening, Tender }
import ./listing { Filter, Paging, Selection }
import ./money { Amount, Money }
import ./odds { Chance }
import ./state { database }
import ./trial { Trial }

pub fn add_routes(edit router: http.Router<Text>) { router.read("GET /trials", report) }

data Row is Json {
  id: Text,
  reference: Text,
  job_type: Text,
  estimate: Amount,
  bids_due: Date,
  trial: format.Flat<Trial>,
}

data Score is Json { wins: Int = 0, profit: Money = 0 }

fn Score.add(edit self, attempt: trial.Attempt) {
  if attempt.outcome is :won { @wins += 1 }
  @profit += attempt.profit
}

data Totals is Json {
  jobs: Int = 0,
  expected_wins: Chance = 0,
  expected_profit: Money = 0,
  advised: Score = Score {},
  actual: Score = Score {},
}

// A job with no earlier results is left out, so that the advice and the firm's real bids are
// compared on the same jobs.
fn Totals.add(edit self, tried: Trial) {
  if tried.results == 0 { return }
  @jobs += 1
  if tried.best is some(best) {
    @expected_wins += best.chance
    @expected_profit += best.expected_profit
  }

  @advised.add(tried.advised)
  @actual.add(tried.actual)
}

// Each trial reads the whole history of its type of job, so the totals cover only this page.
data Report { page_totals: Totals, trials: List<Row>, next: Text? }
Report is Json { writes_null = true }

// A page is shortened if the history is so long that it would take more than a few seconds. For
// each job in the history, a trial does a step for each markup, and about 50 steps' worth besides.
fn affordable_trials(job_count: Size, markup_count: Size) -> Int {
  22_500_000.ceil_div(max(job_count, 1) * (markup_count + 50))
}

expect affordable_trials(2_000, 61) >= 100 and affordable_trials(20_000, 301) == 4

data PastJob { id: Text, tender: Tender, opening: Opening }

fn report(
  _: Analyst,
  request: Request,
  selection: Selection,
  paging: Paging,
  range: Range,
) -> Report {
  markups = range.markups()
  database.read(request, state => {
    limit = min(paging.limit, affordable_trials(state.jobs.size(), markups.size))
    page = listing.page<PastJob>(
      state,
      Filter(selection),
      Paging { ..paging, limit },
      (id, job) => { PastJob { id, tender: job.tender, opening: try job.opening } },
    )

    var jobs_by_type = Map<Text, List<Job>>(), page_totals = Totals {}, trials = List<Row>()
    for past in page.items {
      PastJob { id, tender, opening } = past
      jobs = jobs_by_type.get_or_insert_by(
        tender.job_type.key,
        () => state.jobs_of_type(tender.job_type),
      )
      tried = trial.run(tender, opening, jobs, markups)
      page_totals.add(tried)
      trials.push(Row {
        id,
        reference: tender.reference.text,
        job_type: tender.job_type.text,
        estimate: tender.estimate,
        bids_due: tender.bids_due,
        trial: format.Flat(tried),
      })
    }

    Report { page_totals, trials, next: page.next }
  })
}
