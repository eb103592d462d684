// What could be learned from past jobs on a given day. Advice is given only from these lessons, so
// it can't see anything that they leave out.
part history_proof

import time { Date }
import ./bids { Bid }
import ./job { Job }
import ./money { Amount }
import ./rulings

// `rival` is the key of their name.
pub data RivalPrice { rival: Str, price: Amount }

// One job's result. `prices` has the rivals' bids that stood, and `job_type` is a key.
pub data Lesson { job_type: Str, estimate: Amount, opened_on: Date, prices: List<RivalPrice> }

// The lessons that were public when `day` began.
pub fn public_before(jobs: [Job], day: Date) -> List<Lesson> {
  claim every lesson in result { lesson.opened_on < day }

  jobs.filter_map(job => lesson_before(job, day))
}

pub fn lesson_before(job: Job, day: Date) -> Lesson? {
  claim (result is not none) == (job.opening is some(opening) and opening.opened_on < day)

  opening = try job.opening
  if opening.opened_on >= day { return none }
  Lesson {
    job_type: job.tender.job_type.key,
    estimate: job.tender.estimate,
    opened_on: opening.opened_on,
    prices: standing_prices(opening.bids, day),
  }
}

pub fn standing_prices(bids: [Bid], day: Date) -> List<RivalPrice> {
  // Every price is from a rival's bid whose last ruling before that day didn't disqualify it.
  claim every standing in result {
    any bid in bids {
      bid.price == standing.price
        and bid.bidder is :rival(name)
        and name.key == standing.rival
        and not rulings.were_against(bid.rulings, day)
    }
  }

  bids.filter_map(bid => standing_price(bid, day))
}

fn standing_price(bid: Bid, day: Date) -> RivalPrice? {
  if rulings.had_disqualified(bid.rulings, day) { return none }
  :rival(name) = bid.bidder else return none
  RivalPrice { rival: name.key, price: bid.price }
}
