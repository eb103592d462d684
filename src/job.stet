// A job that was put out to tender.
import error
import time { Date }
import ./bids { Bid }
import ./money { Amount }
import ./names { Name }

// What the firm knows about a job before it bids.
pub data Tender {
  reference: Name,
  job_type: Name,
  estimate: Amount,  // The firm's own cost, with no markup.
  bids_due: Date,
  expected_rivals: List<Name> = [],
}

pub data Opening { opened_on: Date, bids: List<Bid> }

// Bids are never opened before they're due, so a job's own result is never public in time to advise
// on it.
pub data Job { tender: Tender, opening: Opening? = none }
  where (opening?.opened_on else tender.bids_due) >= tender.bids_due

pub fn Job.correct_tender(edit self, take tender: Tender) {
  if @opening is some(opening) { check_opened_when_due(tender, opening) }
  @tender = tender
}

// Records the opening, or corrects the one that was recorded.
pub fn Job.open(edit self, take opening: Opening, today: Date) {
  check_has_happened(opening.opened_on, today)
  check_opened_when_due(@tender, opening)
  @opening = opening
}

fn check_has_happened(day: Date, today: Date) {
  error.check(day <= today, "that date hasn't come yet", code: "not_public_yet")
}

fn check_opened_when_due(tender: Tender, opening: Opening) {
  if opening.opened_on < tender.bids_due {
    fail error.conflict("bids can't be opened before they're due", code: "opened_before_due")
  }
}
