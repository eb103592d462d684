// Helpers that build jobs for tests. Days are counted from 1970.
import time { Date }
import ./bids { Bid }
import ./job { Job, Opening, Tender }
import ./money { Amount }
import ./names { Name }
import ./rulings { Kind, Ruling }

pub fn day(number: Int) -> Date { Date.from_day_number(number) }

// The bidder "us" is the firm itself.
pub fn bid(bidder: Str, price: Amount, disqualified_on: Int? = none) -> Bid {
  Bid {
    bidder: if bidder == "us" { :us } else { :rival(Name(bidder)) },
    price,
    rulings: if disqualified_on is some(on) {
      [Ruling { kind: :disqualified, announced_on: day(on), reason: "late" }]
    } else {
      []
    },
  }
}

// Adds a ruling that overturns the bid's latest.
pub fn overturned(take ruled: Bid, on: Int) -> Bid {
  kind: Kind = if ruled.is_valid() { :disqualified } else { :reinstated }
  ruled.rulings = ruled.rulings + [Ruling { kind, announced_on: day(on), reason: "appeal" }]
  ruled
}

// A job whose bids were due and opened on the same day.
pub fn opened_job(on: Int, bids: [Bid], estimate: Amount = 100, job_type: Str = "roads") -> Job {
  Job {
    tender: Tender { reference: Name("T"), job_type: Name(job_type), estimate, bids_due: day(on) },
    opening: Opening { opened_on: day(on), bids },
  }
}
