// A job that was put out to tender.
import error
import time { Date }
import server/store
import ./bids { Bid, Bidder }
import ./history
import ./job_checks
import ./money { Amount }
import ./names { Name }
import ./old_data { JobV1 }
import ./rulings { Kind, Ruling }

// What the firm knows about a job before it bids.
pub data Tender {
  reference: Name,
  job_type: Name,
  estimate: Amount,  // The firm's own cost, with no markup.
  bids_due: Date,
  expected_rivals: List<Name> = [],
}

pub data Opening { opened_on: Date, bids: List<Bid> }

pub fn Opening.is_dated_in_order(self) -> Bool {
  @bids.all(bid => bid.rulings.all(ruling => ruling.announced_on >= @opened_on))
}

// Whether two openings differ in nothing but their rulings.
pub fn has_same_prices(a: Opening, b: Opening) -> Bool {
  a.opened_on == b.opened_on and a.bids.size == b.bids.size and every at in 0..a.bids.size {
    a.bids[at].bidder == b.bids[at].bidder and a.bids[at].price == b.bids[at].price
  }
}

fn Opening.place_of(self, bidder: Bidder) -> Size? {
  @bids.find_where(bid => bid.bidder.is_same(bidder))
}

fn Opening.check_was_open(self, ruling: Ruling) {
  if ruling.announced_on < @opened_on {
    fail error.conflict(
      "a bid can't be ruled on before it's opened",
      code: "disqualified_before_opened",
    )
  }
}

// Bids are never opened before they're due, so a job's own result is never public in time to advise
// on it.
pub data Job { tender: Tender, opening: Opening? = none }
  where (opening?.opened_on else tender.bids_due) >= tender.bids_due

pub Job is store.Row {
  version = 2
  fn upgrade(take old: JobV1) -> Job { old.with_new_keys() }
}

// A job has no bids until they're opened.
pub fn Job.bids(self) -> [Bid] {
  if @opening is some(opening) { opening.bids } else { [] }
}

pub fn Job.correct_tender(edit self, take tender: Tender) {
  claim @opening == old @opening
  claim succeeds == ((@opening?.opened_on else (old tender).bids_due) >= (old tender).bids_due)
  claim if succeeds { @tender == old tender }

  if @opening is some(opening) { check_opened_when_due(tender, opening) }
  @tender = tender
}

// Records the opening, or corrects the one that was recorded. A correction keeps every
// ruling. If it could drop one, mending a rival's spelling would make their bid valid.
pub fn Job.open(edit self, take opening: Opening, today: Date) {
  proved require bids.are_by_different_bidders(opening.bids)
  proved require every bid in opening.bids { bid.rulings.is_empty() }

  claim @tender == old @tender
  claim if fails { self == old self }
  claim if succeeds {
    @opening is some(saved) and has_same_prices(saved, old opening)
  }

  claim if succeeds { @opening is some(saved) and saved.is_dated_in_order() }

  // Each ruling is kept, and none is made up.
  claim if succeeds and bids.are_by_different_bidders((old self).bids()) {
    bids.has_rulings_of(@bids(), (old self).bids())
  }

  claim if succeeds { bids.has_rulings_of((old self).bids(), @bids()) }

  // A correction is refused only for a reason that NOTES.md gives.
  claim succeeds
    == (@tender.bids_due <= (old opening).opened_on <= today and every bid in (old self).bids() {
      if not bid.rulings.is_empty() {
        every ruling in bid.rulings { ruling.announced_on >= (old opening).opened_on }
          and any posted in (old opening).bids { posted.bidder.is_same(bid.bidder) }
      }
    })

  check_has_happened(opening.opened_on, today)
  check_opened_when_due(@tender, opening)
  if @opening is some(earlier) {
    for done, bid in earlier.bids {
      // The new bids have just the rulings of the earlier ones that have been seen so far.
      invariant bids.has_rulings_of(earlier.bids[..done], opening.bids)
      invariant if bids.are_by_different_bidders(earlier.bids) {
        bids.has_rulings_of(opening.bids, earlier.bids[..done])
      }

      first = bid.rulings.first() else continue
      at = opening.place_of(bid.bidder) else fail error.conflict(
        "that leaves out a bid that was disqualified",
        code: "drops_disqualification",
      )

      opening.check_was_open(first)
      opening.bids[at].rulings = bid.rulings
    }
  }

  @opening = opening
}

pub fn Job.add_ruling(edit self, bidder: Bidder, ruling: Ruling, today: Date) {
  claim if bids.are_by_different_bidders((old self).bids()) {
    succeeds
      == ((old @opening) is some(opening)
        and opening.opened_on <= ruling.announced_on <= today
        and any bid in opening.bids {
          bid.bidder.is_same(bidder) and rulings.may_be_added(bid.rulings, ruling)
        })
  }

  claim if succeeds { job_checks.changes_only_one_ruling(old self, self) }
  claim if succeeds and bids.are_by_different_bidders((old self).bids()) {
    every at, bid in (old self).bids() {
      if bid.bidder.is_same(bidder) {
        rulings.is_added(bid.rulings, ruling, @bids()[at].rulings)
      } else {
        @bids()[at] == bid
      }
    }
  }

  // A later notice never overwrites an earlier ruling, on any bid.
  claim every at, bid in (old self).bids() {
    every place, earlier in bid.rulings {
      if earlier.announced_on < ruling.announced_on { @bids()[at].rulings.get(place) == earlier }
    }
  }

  // News never changes what had been public before it, which is all that a trial learns from.
  claim every day: Date {
    if day <= ruling.announced_on { history.were_alike(old self, self, day) }
  }

  check_has_happened(ruling.announced_on, today)
  var opening = @opened()
  at = opening.place_of(bidder) else fail no_such_bid()
  opening.check_was_open(ruling)
  opening.bids[at].rulings = rulings.with_added(opening.bids[at].rulings, ruling)
  @opening = opening
}

// Takes back a clerk's mistake, as if that ruling had never been announced.
pub fn Job.delete_ruling(edit self, bidder: Bidder, kind: Kind) {
  claim if bids.are_by_different_bidders((old self).bids()) {
    succeeds == any bid in (old self).bids() {
      bid.bidder.is_same(bidder) and rulings.may_be_deleted(bid.rulings, kind)
    }
  }

  claim if succeeds { job_checks.changes_only_one_ruling(old self, self) }
  claim if succeeds and bids.are_by_different_bidders((old self).bids()) {
    every at, bid in (old self).bids() {
      if bid.bidder.is_same(bidder) {
        rulings.is_deleted(bid.rulings, kind, @bids()[at].rulings)
      } else {
        @bids()[at] == bid
      }
    }
  }

  var opening = @opened()
  at = opening.place_of(bidder) else fail no_such_bid()
  opening.bids[at].rulings = rulings.without_latest(opening.bids[at].rulings, kind)
  @opening = opening
}

// Whether the rival bid on this job, or is expected to.
pub fn Job.has_rival(self, rival: Name) -> Bool {
  claim result
    == (any bid in @bids() { bid.bidder.is_same(:rival(rival)) }
      or any name in @tender.expected_rivals { name.key == rival.key })

  @has_bid_by(rival) or @tender.expected_rivals.any(name => name.key == rival.key)
}

fn Job.has_bid_by(self, rival: Name) -> Bool { @bids().any(bid => bid.bidder.is_rival(rival)) }

// Two who bid against each other can't become one, since that rival would have two bids on the job.
pub fn Job.has_bids_by_both(self, a: Name, b: Name) -> Bool {
  claim result == any first in @bids() {
    any second in @bids() {
      first.bidder.is_same(:rival(a))
        and second.bidder.is_same(:rival(b))
        and not first.bidder.is_same(second.bidder)
    }
  }

  a.key != b.key and @has_bid_by(a) and @has_bid_by(b)
}

// Gives the name `to` to the bid and the expected rival that are named `from`.
pub fn Job.rename_rival(edit self, from: Name, to: Name) {
  proved require not @has_bids_by_both(from, to)

  claim is_renamed(old self, self, from, to)

  // No bid is lost or made valid again, so the firm has the same price to beat.
  claim bids.price_to_beat(@bids()) == bids.price_to_beat((old self).bids())

  @tender.expected_rivals = names.renamed(@tender.expected_rivals, from, to)
  if edit @opening is some(opening) {
    for edit bid in opening.bids {
      if bid.bidder.is_rival(from) { bid.bidder = :rival(to) }
    }
  }
}

// Whether `now` is `was` with the name `to` for `from`, and no other change.
pub spec fn is_renamed(was: Job, now: Job, from: Name, to: Name) -> Bool {
  was.tender == Tender { ..now.tender, expected_rivals: was.tender.expected_rivals }
    and names.are_renamed(was.tender.expected_rivals, now.tender.expected_rivals, from, to)
    and was.opening?.opened_on == now.opening?.opened_on
    and was.bids().size == now.bids().size
    and every at, bid in was.bids() {
      now.bids()[at]
        == if bid.bidder.is_same(:rival(from)) { Bid { ..bid, bidder: :rival(to) } } else { bid }
    }
}

fn Job.opened(self) -> Opening {
  @opening else fail error.conflict("the bids haven't been opened", code: "not_opened")
}

fn no_such_bid() -> error.Error { error.not_found("there's no such bid") }

fn check_has_happened(day: Date, today: Date) {
  error.check(day <= today, "that date hasn't come yet", code: "not_public_yet")
}

fn check_opened_when_due(tender: Tender, opening: Opening) {
  if opening.opened_on < tender.bids_due {
    fail error.conflict("bids can't be opened before they're due", code: "opened_before_due")
  }
}
