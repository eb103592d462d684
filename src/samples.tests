// Helpers that build jobs for tests. Days are counted from 1970.
import time { Date }
import ./bids { Bid, Disqualification }
import ./job { Job, Opening, Tender }
import ./money { Amount }
import ./names { Name }

pub fn day(number: Int) -> Date { Date.from_day_number(number) }

// The bidder "us" is the firm itself.
pub fn bid(bidder: Str, price: Amount, disqualified_on: Int? = none) -> Bid {
  Bid {
    bidder: if bidder == "us" { :us } else { :rival(Name(bidder)) },
    price,
    disqualification: disqualified_on.map(on => Disqualification {
      announced_on: day(on),
      reason: "late",
    }),
  }
}

// A job whose bids were due and opened on the same day.
pub fn opened_job(on: Int, bids: [Bid], estimate: Amount = 100, job_type: Str = "roads") -> Job {
  Job {
    tender: Tender { reference: Name("T"), job_type: Name(job_type), estimate, bids_due: day(on) },
    opening: Opening { opened_on: day(on), bids },
  }
}
