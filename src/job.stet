// A job that was put out to tender.
import error
import time { Date }
import ./bids { Bid, Bidder, Disqualification }
import ./history
import ./money { Amount }
import ./names { Name }

// What the firm knows about a job before it bids.
pub data Tender {
  reference: Name,
  job_type: Name,
  estimate: Amount,  // The firm's own cost, with no markup.
  bids_due: Date,
  expected_rivals: List<Name> = [],
}

pub data Opening { opened_on: Date, bids: List<Bid> }

pub fn Opening.is_dated_in_order(self) -> Bool {
  @bids.all(bid => (bid.disqualification?.announced_on else @opened_on) >= @opened_on)
}

// Whether two openings differ in nothing but their disqualifications.
fn has_same_prices(a: Opening, b: Opening) -> Bool {
  a.opened_on == b.opened_on and a.bids.size == b.bids.size and every at in 0..a.bids.size {
    a.bids[at].bidder == b.bids[at].bidder and a.bids[at].price == b.bids[at].price
  }
}

// Sets or clears the disqualification of a bid. Returns false if that bidder has no bid.
fn Opening.set_disqualification(edit self, bidder: Bidder, notice: Disqualification?) -> Bool {
  at = @bids.find_where(bid => bid.bidder.is_same(bidder)) else return false
  if notice is some(given) and given.announced_on < @opened_on {
    fail error.conflict(
      "a bid can't be disqualified before it's opened",
      code: "disqualified_before_opened",
    )
  }

  @bids[at].disqualification = notice
  true
}

// Bids are never opened before they're due, so a job's own result is never public in time to advise
// on it.
pub data Job { tender: Tender, opening: Opening? = none }
  where (opening?.opened_on else tender.bids_due) >= tender.bids_due

// A job has no bids until they're opened.
pub fn Job.bids(self) -> [Bid] {
  if @opening is some(opening) { opening.bids } else { [] }
}

pub fn Job.correct_tender(edit self, take tender: Tender) {
  claim @opening == old @opening
  claim succeeds == ((@opening?.opened_on else (old tender).bids_due) >= (old tender).bids_due)
  claim if succeeds { @tender == old tender }

  if @opening is some(opening) { check_opened_when_due(tender, opening) }
  @tender = tender
}

// Records the opening, or corrects the one that was recorded. A correction keeps every
// disqualification. If it could drop one, mending a rival's spelling would make their bid valid.
pub fn Job.open(edit self, take opening: Opening, today: Date) {
  proved require bids.are_by_different_bidders(opening.bids)
  proved require every bid in opening.bids { bid.disqualification is none }

  claim @tender == old @tender
  claim if fails { self == old self }
  claim if succeeds {
    @opening is some(saved) and has_same_prices(saved, old opening)
  }

  claim if succeeds { @opening is some(saved) and saved.is_dated_in_order() }

  // Each disqualification is kept, and none is made up.
  claim if succeeds and bids.are_by_different_bidders((old self).bids()) {
    bids.has_disqualifications_of(@bids(), (old self).bids())
  }

  claim if succeeds { bids.has_disqualifications_of((old self).bids(), @bids()) }

  // A correction is refused only for a reason that NOTES.md gives.
  claim succeeds
    == (@tender.bids_due <= (old opening).opened_on <= today and every bid in (old self).bids() {
      if bid.disqualification is some(notice) {
        notice.announced_on >= (old opening).opened_on
          and any posted in (old opening).bids { posted.bidder.is_same(bid.bidder) }
      }
    })

  check_has_happened(opening.opened_on, today)
  check_opened_when_due(@tender, opening)
  if @opening is some(earlier) {
    for done, bid in earlier.bids {
      // The new bids have just the disqualifications of the earlier ones that have been seen so
      // far.
      invariant bids.has_disqualifications_of(earlier.bids[..done], opening.bids)
      invariant if bids.are_by_different_bidders(earlier.bids) {
        bids.has_disqualifications_of(opening.bids, earlier.bids[..done])
      }

      if bid.is_valid() { continue }
      if not opening.set_disqualification(bid.bidder, bid.disqualification) {
        fail error.conflict("that leaves out a disqualified bid", code: "drops_disqualification")
      }
    }
  }

  @opening = opening
}

pub fn Job.disqualify(edit self, bidder: Bidder, notice: Disqualification, today: Date) {
  claim succeeds
    == ((old @opening) is some(opening)
      and opening.opened_on <= notice.announced_on <= today
      and any bid in opening.bids { bid.bidder.is_same(bidder) })
  claim if succeeds {
    sets_notice(old self, self, bidder, (old self).merged(bidder, notice))
  }

  claim if succeeds { changes_only_one_notice(old self, self) }

  // News never changes what had been public before it, which is all that a trial learns from.
  claim every day: Date {
    if day <= notice.announced_on { history.were_alike(old self, self, day) }
  }

  check_has_happened(notice.announced_on, today)
  @set_disqualification(bidder, @merged(bidder, notice))
}

// A second notice brings a new reason, but the news has been public since the earlier of the two.
fn Job.merged(self, bidder: Bidder, notice: Disqualification) -> Disqualification {
  first =
    @bids().first_where(bid => bid.bidder.is_same(bidder))?.disqualification else return notice
  Disqualification { ..notice, announced_on: min(first.announced_on, notice.announced_on) }
}

pub fn Job.reinstate(edit self, bidder: Bidder) {
  claim succeeds == any bid in (old self).bids() { bid.bidder.is_same(bidder) }
  claim if succeeds { sets_notice(old self, self, bidder, none) }
  claim if succeeds { changes_only_one_notice(old self, self) }

  @set_disqualification(bidder, none)
}

// This is how a disqualification is deleted or reworded on purpose.
pub fn changes_only_one_notice(was: Job, now: Job) -> Bool {
  (earlier, later) = (was.opening else return false, now.opening else return false)
  was.tender == now.tender
    and has_same_prices(earlier, later)
    and any changed in 0..later.bids.size {
      every at in 0..later.bids.size { at == changed or earlier.bids[at] == later.bids[at] }
    }
}

// That bidder's bid has the notice, and every other bid has what it had.
spec fn sets_notice(was: Job, now: Job, bidder: Bidder, notice: Disqualification?) -> Bool {
  was.opening is some(earlier)
    and now.opening is some(later)
    and has_same_prices(earlier, later)
    and if bids.are_by_different_bidders(earlier.bids) {
      every at, bid in earlier.bids {
        later.bids[at].disqualification
          == if bid.bidder.is_same(bidder) { notice } else { bid.disqualification }
      }
    }
}

fn Job.set_disqualification(edit self, bidder: Bidder, notice: Disqualification?) {
  var opening =
    @opening else fail error.conflict("the bids haven't been opened", code: "not_opened")
  if not opening.set_disqualification(bidder, notice) {
    fail error.not_found("there's no such bid")
  }

  @opening = opening
}

fn check_has_happened(day: Date, today: Date) {
  error.check(day <= today, "that date hasn't come yet", code: "not_public_yet")
}

fn check_opened_when_due(tender: Tender, opening: Opening) {
  if opening.opened_on < tender.bids_due {
    fail error.conflict("bids can't be opened before they're due", code: "opened_before_due")
  }
}
