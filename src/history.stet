// What can be learned from past jobs, from a given vantage. Advice is given only from these
// lessons, so it can't see anything that they leave out.
part history_proof

import time { Date }
import ./bids { Bid }
import ./job { Job }
import ./money { Amount }
import ./rulings
import ./vantage { Vantage }

// `rival` is the key of their name.
pub data RivalPrice { rival: Str, price: Amount }

// One job's result. `prices` has the rivals' bids that stood, and `job_type` is a key.
pub data Lesson { job_type: Str, estimate: Amount, opened_on: Date, prices: List<RivalPrice> }

pub fn lessons_from(jobs: [Job], vantage: Vantage) -> List<Lesson> {
  jobs.filter_map(job => lesson_from(job, vantage))
}

spec fn is_in_time(opened_on: Date, vantage: Vantage) -> Bool {
  if vantage is :past(day) { opened_on < day }
}

pub fn lesson_from(job: Job, vantage: Vantage) -> Lesson? {
  claim (result is not none)
    == (job.opening is some(opening) and is_in_time(opening.opened_on, vantage))
  claim if result is some(lesson) { job.opening?.opened_on == lesson.opened_on }

  opening = try job.opening
  if not vantage.knows(opening.opened_on) { return none }
  Lesson {
    job_type: job.tender.job_type.key,
    estimate: job.tender.estimate,
    opened_on: opening.opened_on,
    prices: standing_prices(opening.bids, vantage),
  }
}

pub fn standing_prices(bids: [Bid], vantage: Vantage) -> List<RivalPrice> {
  // Every price is from a rival's bid whose last ruling by then didn't disqualify it.
  claim every standing in result {
    any bid in bids {
      bid.price == standing.price
        and bid.bidder is :rival(name)
        and name.key == standing.rival
        and if vantage is :past(day) {
          not rulings.were_against(bid.rulings, day)
        } else {
          bid.stands()
        }
    }
  }

  bids.filter_map(bid => standing_price(bid, vantage))
}

fn standing_price(bid: Bid, vantage: Vantage) -> RivalPrice? {
  is_out = match vantage {
    :past(day) => rulings.had_disqualified(bid.rulings, day)
    :present(_) => not bid.is_valid()
  }

  if is_out { return none }
  :rival(name) = bid.bidder else return none
  RivalPrice { rival: name.key, price: bid.price }
}
