// What a list of trials adds up to.
import json { Json }
import ./money { Money }
import ./odds { Chance }
import ./single_trial { Attempt, Trial }

pub data Score is Json { wins: Int = 0, profit: Money = 0 }

fn Score.add(edit self, attempt: Attempt) {
  if attempt.outcome is :won { @wins += 1 }
  @profit += attempt.profit
}

pub data Totals is Json {
  jobs: Int = 0,
  expected_wins: Chance = 0,
  expected_profit: Money = 0,
  advised: Score = Score {},
  actual: Score = Score {},
}

// A job with no earlier results is left out, so that the advice and the firm's real bids are
// compared on the same jobs.
fn Totals.add(edit self, tried: Trial) {
  if tried.results == 0 { return }
  @jobs += 1
  if tried.best is some(best) {
    @expected_wins += best.chance
    @expected_profit += best.expected_profit
  }

  @advised.add(tried.advised)
  @actual.add(tried.actual)
}

pub spec fn Totals.add_up(self, trials: [Trial]) -> Bool {
  counted = trials.filter(tried => tried.results != 0)
  @jobs == counted.size
    and @expected_wins.units == counted.sum(tried => tried.best?.chance.units else 0)
    and @expected_profit.units == counted.sum(tried => tried.best?.expected_profit.units else 0)
    and @advised.wins == counted.count(tried => tried.advised.outcome is :won)
    and @advised.profit.units == counted.sum(tried => tried.advised.profit.units)
    and @actual.wins == counted.count(tried => tried.actual.outcome is :won)
    and @actual.profit.units == counted.sum(tried => tried.actual.profit.units)
}

pub fn totals_of(trials: [Trial]) -> Totals {
  claim result.add_up(trials)

  var totals = Totals {}
  for done, tried in trials {
    invariant totals.add_up(trials[..done])

    totals.add(tried)
  }

  totals
}
