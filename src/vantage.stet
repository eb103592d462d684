// The point in time that advice is given from. That decides which results, rulings and spreads are
// known, and the day to which the results are faded.
import time { Date }
import ./calendar
import ./job { Job }

pub type Vantage =
  // It knows just what was public when the day began.
  | past(Date)
  // It knows all that's recorded. The day comes from the clock, which may be behind the records.
  | present(Date)

// The present is dated tomorrow, since that's the first due day whose trial knows today's news. So
// today's advice is just what the trial of a job that's due tomorrow will show. A rival's record
// has no trial to agree with, and fades from today, so that a result of today counts in full.
pub fn Vantage.at(now: Moment) -> Vantage { :present(calendar.tomorrow(now)) }

// A job is priced in the present while the firm could still bid, and after that from its due day.
pub fn Vantage.for_job(job: Job, now: Moment) -> Vantage {
  due = job.tender.bids_due
  if job.opening is none and not calendar.has_ended(due, now) {
    Vantage.at(now)
  } else {
    :past(due)
  }
}

pub fn Vantage.day(self) -> Date {
  match self {
    :past(day) | :present(day) => day
  }
}

// Whether it has the news of that date.
pub fn Vantage.knows(self, dated: Date) -> Bool {
  match self {
    :past(day) => dated < day
    :present(_) => true
  }
}
