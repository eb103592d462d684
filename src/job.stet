// A job that was put out to tender.
import error
import time { Date }
import ./bids { Bid, Bidder, Disqualification }
import ./money { Amount }
import ./names { Name }

// What the firm knows about a job before it bids.
pub data Tender {
  reference: Name,
  job_type: Name,
  estimate: Amount,  // The firm's own cost, with no markup.
  bids_due: Date,
  expected_rivals: List<Name> = [],
}

pub data Opening { opened_on: Date, bids: List<Bid> }

pub fn Opening.is_dated_in_order(self) -> Bool {
  @bids.all(bid => (bid.disqualification?.announced_on else @opened_on) >= @opened_on)
}

// Whether two openings differ in nothing but their disqualifications.
pub fn has_same_prices(a: Opening, b: Opening) -> Bool {
  a.opened_on == b.opened_on and a.bids.size == b.bids.size and every at in 0..a.bids.size {
    a.bids[at].bidder == b.bids[at].bidder and a.bids[at].price == b.bids[at].price
  }
}

// Sets or clears the disqualification of a bid. Returns false if that bidder has no bid.
fn Opening.set_disqualification(edit self, bidder: Bidder, notice: Disqualification?) -> Bool {
  at = @bids.find_where(bid => bid.bidder.is_same(bidder)) else return false
  if notice is some(given) and given.announced_on < @opened_on {
    fail error.conflict(
      "a bid can't be disqualified before it's opened",
      code: "disqualified_before_opened",
    )
  }

  @bids[at].disqualification = notice
  true
}

// Bids are never opened before they're due, so a job's own result is never public in time to advise
// on it.
pub data Job { tender: Tender, opening: Opening? = none }
  where (opening?.opened_on else tender.bids_due) >= tender.bids_due

pub fn Job.correct_tender(edit self, take tender: Tender) {
  if @opening is some(opening) { check_opened_when_due(tender, opening) }
  @tender = tender
}

// Records the opening, or corrects the one that was recorded. A correction keeps every
// disqualification. If it could drop one, mending a rival's spelling would make their bid valid.
pub fn Job.open(edit self, take opening: Opening, today: Date) {
  proved require bids.are_by_different_bidders(opening.bids)
  proved require every bid in opening.bids { bid.disqualification is none }

  claim @tender == old @tender
  claim if fails { self == old self }
  claim if succeeds {
    @opening is some(saved) and has_same_prices(saved, old opening)
  }

  claim if succeeds { @opening is some(saved) and saved.is_dated_in_order() }

  check_has_happened(opening.opened_on, today)
  check_opened_when_due(@tender, opening)
  if @opening is some(earlier) {
    for bid in earlier.bids {
      invariant has_same_prices(opening, old opening) and opening.is_dated_in_order()

      if bid.is_valid() { continue }
      if not opening.set_disqualification(bid.bidder, bid.disqualification) {
        fail error.conflict("that leaves out a disqualified bid", code: "drops_disqualification")
      }
    }
  }

  @opening = opening
}

pub fn Job.disqualify(edit self, bidder: Bidder, notice: Disqualification, today: Date) {
  check_has_happened(notice.announced_on, today)
  @set_disqualification(bidder, notice)
}

pub fn Job.reinstate(edit self, bidder: Bidder) { @set_disqualification(bidder, none) }

fn Job.set_disqualification(edit self, bidder: Bidder, notice: Disqualification?) {
  var opening =
    @opening else fail error.conflict("the bids haven't been opened", code: "not_opened")
  if not opening.set_disqualification(bidder, notice) {
    fail error.not_found("there's no such bid")
  }

  @opening = opening
}

fn check_has_happened(day: Date, today: Date) {
  error.check(day <= today, "that date hasn't come yet", code: "not_public_yet")
}

fn check_opened_when_due(tender: Tender, opening: Opening) {
  if opening.opened_on < tender.bids_due {
    fail error.conflict("bids can't be opened before they're due", code: "opened_before_due")
  }
}
