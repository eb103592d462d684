// A trial of the advice on a past job: what it would have said then, and how that would have fared.
import json { Json }
import ./advice { Advice, Point, Question }
import ./bids { Outcome }
import ./history
import ./job { Job, Opening, Tender }
import ./money { Amount, Markup, Money, Spread }

// The advice on the day that a job's bids were due. It's given the tender and not the job, since
// even who bid wasn't public yet. `jobs` may include that job, and later ones.
pub fn advice_at_the_time(
  tender: Tender,
  jobs: [Job],
  markups: [Markup],
  spread: Spread,
) -> Advice {
  advice.advise(Question(tender, spread), jobs, :past(tender.bids_due), markups)
}

// A job that was opened on or after the due date might as well not exist.
pub proof fn later_results_are_ignored(
  tender: Tender,
  jobs: [Job],
  at: Int,
  markups: [Markup],
  spread: Spread,
) {
  require 0 <= at < jobs.size and not history.was_opened(jobs[at], tender.bids_due)

  claim advice_at_the_time(tender, jobs, markups, spread)
    == advice_at_the_time(tender, jobs.without(at), markups, spread)

  history.unopened_job_teaches_nothing(jobs, at, tender.bids_due)
}

// Nor does a later ruling change the advice, or the price of a bid that had already been
// disqualified.
pub proof fn only_public_facts_count(
  tender: Tender,
  a: [Job],
  b: [Job],
  markups: [Markup],
  spread: Spread,
) {
  require a.size == b.size
  require every at in 0..a.size { history.were_alike(a[at], b[at], tender.bids_due) }

  claim advice_at_the_time(tender, a, markups, spread)
    == advice_at_the_time(tender, b, markups, spread)

  history.alike_jobs_teach_the_same(a, b, tender.bids_due)
}

pub proof fn other_types_are_ignored(
  tried: Trial,
  tender: Tender,
  opening: Opening,
  jobs: [Job],
  markups: [Markup],
  spread: Spread,
) {
  spec alike = jobs.filter(job => job.tender.job_type.key == tender.job_type.key)

  require tried.is_of(tender, opening, alike, markups, spread)

  claim tried.is_of(tender, opening, jobs, markups, spread)

  prove every given: Advice {
    if advice.follows_from(
      given,
      Question(tender, spread),
      alike,
      :past(tender.bids_due),
      markups,
    ) {
      advice.follows_from(given, Question(tender, spread), jobs, :past(tender.bids_due), markups)
    }
  } by {
    advice.other_types_are_ignored(
      given,
      Question(tender, spread),
      jobs,
      :past(tender.bids_due),
      markups,
    )
  }
}

// How a bid fared. `profit` is its price less the estimate if it won, and otherwise 0.
pub data Attempt { price: Money?, outcome: Outcome, profit: Money }
pub Attempt is Json { writes_null = true }

fn Attempt.new(price: Money?, outcome: Outcome, estimate: Amount) -> Attempt {
  profit = if outcome is :won and price is some(paid) { paid - estimate } else { 0 }
  Attempt { price, outcome, profit }
}

// `results` is how many earlier jobs the advice rested on. With no `best` markup, it wouldn't bid.
pub data Trial { spread: Spread, results: Int, best: Point?, advised: Attempt, actual: Attempt }
pub Trial is Json { writes_null = true }

// The trial takes the best markup from what was public about `jobs` when bids were due. That price
// and the firm's own are both judged against the bids that are valid now.
pub spec fn Trial.is_of(
  self,
  tender: Tender,
  opening: Opening,
  jobs: [Job],
  markups: [Markup],
  spread: Spread,
) -> Bool {
  @is_judged_by(opening, tender.estimate) and any given: Advice {
    advice.follows_from(given, Question(tender, spread), jobs, :past(tender.bids_due), markups)
      and @spread == given.spread
      and @results == given.results
      and @best == given.best
  }
}

pub spec fn Trial.is_judged_by(self, opening: Opening, estimate: Amount) -> Bool {
  @advised.price == @best?.price
    and (if @best is some(point) {
      bids.is_outcome_at(@advised.outcome, point.price, opening.bids)
    } else {
      @advised.outcome is :no_bid
    })
    and @advised.has_right_profit(estimate)
    and @actual.price?.units == bids.our_bid(opening.bids)?.price.units
    and @actual.outcome == bids.our_outcome(opening.bids)
    and @actual.has_right_profit(estimate)
}

spec fn Attempt.has_right_profit(self, estimate: Amount) -> Bool {
  if @outcome is not :won { return @profit == 0 }
  @price is some(price) and @profit.units == price.units - estimate.units
}

// The advice is judged by all that's known now, including rulings that came later.
pub fn run(
  tender: Tender,
  opening: Opening,
  jobs: [Job],
  markups: [Markup],
  spread: Spread,
) -> Trial {
  claim result.best == advice_at_the_time(tender, jobs, markups, spread).best
  claim result.is_of(tender, opening, jobs, markups, spread)

  Advice { results, best, .. } = advice_at_the_time(tender, jobs, markups, spread)
  outcome = if best is some(point) { bids.outcome_at(point.price, opening.bids) } else { :no_bid }
  our_price = bids.our_bid(opening.bids).map(bid => Money(bid.price))
  Trial {
    spread,
    results,
    best,
    advised: Attempt(best?.price, outcome, tender.estimate),
    actual: Attempt(our_price, bids.our_outcome(opening.bids), tender.estimate),
  }
}
