// A job that was put out to tender.
import time { Date }
import ./money { Amount }
import ./names { Name }

// What the firm knows about a job before it bids.
pub data Tender {
  reference: Name,
  job_type: Name,
  estimate: Amount,  // The firm's own cost, with no markup.
  bids_due: Date,
  expected_rivals: List<Name> = [],
}

pub data Job { tender: Tender }
