// The ways that reports look up jobs and spreads.
part of state

import ./names { Name }
import ./vantage { Vantage }

// Every job, in the order that they were posted.
pub spec fn State.all_jobs(self) -> [Job] { @jobs.entries().map(entry => entry.1) }

// A proof can follow a loop over these more easily than a walk of the table.
pub fn State.job_ids(self) -> List<Text> {
  claim result.size == @all_jobs().size
  claim every at, id in result { @jobs.row(id) == @all_jobs()[at] }

  @jobs.all().keys()
}

pub fn State.jobs_of_type(self, job_type: Name) -> List<Job> {
  claim result == @all_jobs().filter(job => job.tender.job_type.key == job_type.key)

  spec found = @jobs.rows_with(it => it.job_type, job_type.key)
  spec wanted = @jobs.entries().filter(entry => entry.1.tender.job_type.key == job_type.key)
  rows = @jobs.all_with_key(it => it.job_type, job_type.key).to_list()
  prove every row in rows { wanted.has(row) }
  prove every row in wanted { rows.has(row) } by {
    prove @jobs.row(row.0) == row.1
    prove found.has(row.0)
    prove rows.map(it => it.0).has(row.0)
  }

  prove rows.strictly_sorted((a, b) => a.0 < b.0)
  prove wanted.strictly_sorted((a, b) => a.0 < b.0)
  proof same_members_sorted(rows, wanted, (a, b) => a.0 < b.0)
  prove rows == wanted
  prove wanted.map(entry => entry.1)
      == @all_jobs().filter(job => job.tender.job_type.key == job_type.key) by {
    filters_jobs(@jobs.entries(), job_type)
  }

  var jobs = List<Job>()
  for done, row in take rows {
    invariant jobs == wanted[..done].map(entry => entry.1)

    jobs.push(take row.1)
  }

  jobs
}

proof fn filters_jobs(entries: [(Text, Job)], job_type: Name) {
  claim entries.filter(entry => entry.1.tender.job_type.key == job_type.key).map(entry => entry.1)
    == entries.map(entry => entry.1).filter(job => job.tender.job_type.key == job_type.key)
}

// The firm's last spread for that type of job that's known from the vantage, or 0 if there's none.
pub fn State.firm_spread(self, job_type: Name, vantage: Vantage) -> Spread {
  claim match @last_set_on(job_type, vantage) {
    some(day) => @spreads.row((job_type.key, day))?.spread == result
    none => result == 0
  }

  day = @last_set_on(job_type, vantage) else return 0
  setting = @spreads.get((job_type.key, day)) else panic("it was just found")
  setting.spread
}

pub fn State.last_set_on(self, job_type: Name, vantage: Vantage) -> Date? {
  claim if result is some(last) { @was_set(job_type, last, vantage) }
  claim every day: Date {
    if @was_set(job_type, day, vantage) { result is some(last) and day <= last }
  }

  days = @spreads.all().under(job_type.key).keys().map(key => key.1)
  days.filter(day => vantage.knows(day)).max()
}

pub spec fn State.was_set(self, job_type: Name, day: Date, vantage: Vantage) -> Bool {
  @spreads.row((job_type.key, day)) is not none and if vantage is :past(end) { day < end }
}
