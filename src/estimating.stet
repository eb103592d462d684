// The routes that give estimators advice.
import error
import server/http { Request }
import server/verbs { Verbs }
import ./access { Analyst }
import ./advice { Advice, Question }
import ./advice_query { Override, Range }
import ./calendar
import ./job { Tender }
import ./money { Amount, Markup, Percent, Spread }
import ./names { Label, Name }
import ./query_names { Only }
import ./state { database, State }
import ./vantage { Vantage }

pub fn add_routes(edit router: http.Router<Text>) {
  router.read("GET /advice", advise_now)
  router.read("GET /jobs/:id/advice", advise_on_job)
}

// `rival` may be repeated.
data Asked is http.Query { job_type: Label, estimate: Amount, rival: names.Rivals = [] }

// Advises on a job that needn't have been posted, from everything that's recorded.
fn advise_now(
  _: Analyst,
  request: Request,
  _: Only<(Asked, Range, Override)>,
  asked: Asked,
  range: Range,
  override: Override,
) -> Advice {
  prospect = Prospect {
    job_type: Name(asked.job_type),
    estimate: asked.estimate,
    rivals: names.distinct_rivals(asked.rival),
  }

  (markups, present) = (range.markups(), Vantage.at(Clock.now()))
  database.read(request, state => advice_from(state, prospect, present, markups, override.spread))
}

fn advise_on_job(
  _: Analyst,
  request: Request,
  id: Str,
  _: Only<(Range, Override)>,
  range: Range,
  override: Override,
) -> Advice {
  (markups, now) = (range.markups(), Clock.now())
  database.read(request, state => advice_on_job(state, id, now, markups, override.spread))
}

fn advice_on_job(
  state: State,
  id: Str,
  now: Moment,
  markups: [Markup],
  override: Spread?,
) -> Advice {
  claim succeeds == (state.jobs.row(id) is not none)
  claim if succeeds { advice.never_rises(result.curve) }

  // While the firm could still bid, the advice uses all the news, whatever its date. After that,
  // it's what a trial would give.
  claim if succeeds and state.jobs.row(id) is some(job) {
    if job.opening is none and not calendar.has_ended(job.tender.bids_due, now) {
      is_advice_on(job.tender, result, state, :present(calendar.tomorrow(now)), markups, override)
    } else {
      is_advice_on(job.tender, result, state, :past(job.tender.bids_due), markups, override)
    }
  }

  job = error.found(state.jobs.get(id))
  Tender { job_type, estimate, expected_rivals, .. } = job.tender
  prospect = Prospect { job_type, estimate, rivals: expected_rivals }
  advice_from(state, prospect, Vantage.for_job(job, now), markups, override)
}

spec fn is_advice_on(
  tender: Tender,
  given: Advice,
  state: State,
  vantage: Vantage,
  markups: [Markup],
  override: Spread?,
) -> Bool {
  spread = override else state.firm_spread(tender.job_type, vantage)
  advice.follows_from(given, Question(tender, spread), state.all_jobs(), vantage, markups)
}

// The job to be priced, before a spread has been chosen for it.
data Prospect { job_type: Name, estimate: Amount, rivals: List<Name> }

fn Prospect.at_spread(self, spread: Spread) -> Question {
  Question { job_type: @job_type, estimate: @estimate, rivals: @rivals, spread }
}

// Both routes end here, so the spread and the results always come from the same vantage.
fn advice_from(
  state: State,
  prospect: Prospect,
  vantage: Vantage,
  markups: [Markup],
  override: Spread?,
) -> Advice {
  claim advice.never_rises(result.curve)
  claim advice.follows_from(
    result,
    prospect.at_spread(override else state.firm_spread(prospect.job_type, vantage)),
    state.all_jobs(),
    vantage,
    markups,
  )

  question = prospect.at_spread(override else state.firm_spread(prospect.job_type, vantage))
  given = advice.advise(question, state.jobs_of_type(question.job_type), vantage, markups)
  proof advice.other_types_are_ignored(given, question, state.all_jobs(), vantage, markups)
  given
}
