// The stored data, and the rules that every change follows.
import time { Date }
import server/rules
import server/saved_state { Tx }
import server/store
import ./access
import ./bids
import ./calendar
import ./job { Job, Opening }
import ./money { Spread }
import ./names { Name }
import ./old_data
import ./vantage { Vantage }

pub data JobIndexes {
  reference: store.Index<Text>,
  bids_due: store.Index<Date>,
  job_type: store.Index<Text>,
}

pub JobIndexes is store.Indexes<Text, Job> {
  fn add_keys(edit self, _id: Text, job: Job) {
    // A job that was posted twice would count twice in every chance.
    @reference.add_unique(job.tender.reference.key)
    @bids_due.add(job.tender.bids_due)
    @job_type.add(job.tender.job_type.key)
  }
}

// The spread that a director chose for a type of job. `job_type` is as they typed it.
pub data Setting { job_type: Text, spread: Spread }

// The key of a job type, and the day that its spread was set.
pub type SettingKey = (Text, Date)

pub data SettingIndexes { set_on: store.Index<Date> }

pub SettingIndexes is store.Indexes<SettingKey, Setting> {
  fn add_keys(edit self, key: SettingKey, _setting: Setting) { @set_on.add(key.1) }
}

pub type State {
  pub jobs: store.Table<Text, Job, store.InMemory, JobIndexes> = store.Table(),
  pub spreads: store.Table<SettingKey, Setting, store.InMemory, SettingIndexes> = store.Table(),
}

pub State is store.Tables

// Every job, in the order that they were posted.
pub spec fn State.all_jobs(self) -> [Job] { @jobs.entries().map(entry => entry.1) }

// A proof can follow a loop over these more easily than a walk of the table.
pub fn State.job_ids(self) -> List<Text> {
  claim result.size == @all_jobs().size
  claim every at, id in result { @jobs.row(id) == @all_jobs()[at] }

  @jobs.all().keys()
}

pub fn State.jobs_of_type(self, job_type: Name) -> List<Job> {
  claim result == @all_jobs().filter(job => job.tender.job_type.key == job_type.key)

  spec found = @jobs.rows_with(it => it.job_type, job_type.key)
  spec wanted = @jobs.entries().filter(entry => entry.1.tender.job_type.key == job_type.key)
  rows = @jobs.all_with_key(it => it.job_type, job_type.key).to_list()
  prove every row in rows { wanted.has(row) }
  prove every row in wanted { rows.has(row) } by {
    prove @jobs.row(row.0) == row.1
    prove found.has(row.0)
    prove rows.map(it => it.0).has(row.0)
  }

  prove rows.strictly_sorted((a, b) => a.0 < b.0)
  prove wanted.strictly_sorted((a, b) => a.0 < b.0)
  proof same_members_sorted(rows, wanted, (a, b) => a.0 < b.0)
  prove rows == wanted
  prove wanted.map(entry => entry.1)
      == @all_jobs().filter(job => job.tender.job_type.key == job_type.key) by {
    filters_jobs(@jobs.entries(), job_type)
  }

  var jobs = List<Job>()
  for done, row in take rows {
    invariant jobs == wanted[..done].map(entry => entry.1)

    jobs.push(take row.1)
  }

  jobs
}

proof fn filters_jobs(entries: [(Text, Job)], job_type: Name) {
  claim entries.filter(entry => entry.1.tender.job_type.key == job_type.key).map(entry => entry.1)
    == entries.map(entry => entry.1).filter(job => job.tender.job_type.key == job_type.key)
}

// The firm's last spread for that type of job that's known from the vantage, or 0 if there's none.
pub fn State.firm_spread(self, job_type: Name, vantage: Vantage) -> Spread {
  claim match @last_set_on(job_type, vantage) {
    some(day) => @spreads.row((job_type.key, day))?.spread == result
    none => result == 0
  }

  day = @last_set_on(job_type, vantage) else return 0
  setting = @spreads.get((job_type.key, day)) else panic("it was just found")
  setting.spread
}

pub fn State.last_set_on(self, job_type: Name, vantage: Vantage) -> Date? {
  claim if result is some(last) { @was_set(job_type, last, vantage) }
  claim every day: Date {
    if @was_set(job_type, day, vantage) { result is some(last) and day <= last }
  }

  days = @spreads.all().under(job_type.key).keys().map(key => key.1)
  days.filter(day => vantage.knows(day)).max()
}

pub spec fn State.was_set(self, job_type: Name, day: Date, vantage: Vantage) -> Bool {
  @spreads.row((job_type.key, day)) is not none and if vantage is :past(end) { day < end }
}

pub const database = saved_state.Database<State>.new()

// Gives new keys to the references that an earlier release saved. Call it before serving. If it's
// cut short, the next start finishes it.
pub fn renew_references() {
  saved = database.state().jobs.all().map(row => (row.key(), row.value().tender.reference))
  renewed = old_data.told_apart(saved.map(((_, reference)) => reference))
  var changes = List<(Text, Name)>()
  for at, (id, reference) in saved {
    if renewed[at] != reference { changes.push((id, renewed[at])) }
  }

  // A change rewrites each of its jobs, and its size is limited.
  for batch in changes.chunks(100) {
    database.change(rules.no_caller(), (state, tx) => {
      tx.allow_when_full()
      for (id, reference) in batch {
        _ = state.jobs.update(id, job => { job.tender.reference = reference })
      }
    })
  }
}

const max_jobs = 20_000
pub const max_settings = 10_000

pub State is saved_state.Stored {
  keeps_members = true

  fn rules(before: State, after: State, edit tx: Tx) {
    State { jobs, spreads } = after

    by_recorder = jobs.all_changes(before.jobs, (_, was, now) => {
      if access.may(tx.role, :keep_records) { return true }
      old_data.only_renews_reference(was else return false, now else return false)
    })

    tx.guard_rule("only a clerk or a director can change a job", by_recorder)

    // A proof starts from any rows at all, so the next three rules excuse one that was already
    // unsound. The store begins empty, and so there's never such a row.
    one_bid_each = jobs.all_changes(before.jobs, (_, was, now) => {
      has_one_bid_each(now?.opening) or not has_one_bid_each(was?.opening)
    })

    kept_one_bid_each = tx.keeps_rule("a bidder has one bid on a job", one_bid_each)
    proved require kept_one_bid_each

    dated_in_order = jobs.all_changes(before.jobs, (_, was, now) => {
      is_dated_in_order(now?.opening) or not is_dated_in_order(was?.opening)
    })

    kept_dated_in_order = tx.keeps_rule("no bid is disqualified before it's opened", dated_in_order)
    proved require kept_dated_in_order

    keeps_rulings = jobs.all_changes(before.jobs, (_, was, now) => {
      (earlier, later) = (was else return true, now else return true)
      bids.has_rulings_of(later.bids(), earlier.bids())
        or job.changes_only_one_ruling(earlier, later)
        or job.renames_only_one_bid(earlier, later)
        or not has_one_bid_each(earlier.opening)
    })

    kept_rulings = tx.keeps_rule("a correction keeps its rulings", keeps_rulings)
    proved require kept_rulings

    tx.guard_rule(
      "there are at most 20,000 jobs",
      jobs.size() <= max(max_jobs, before.jobs.size()),
      message: "There are too many jobs. Delete some old ones.",
    )

    by_director = spreads.all_changes(before.spreads, (_, _, _) => access.may(tx.role, :direct))
    tx.guard_rule("only a director can set a spread", by_director)

    leaves_the_past = spreads.all_changes(before.spreads, ((_, set_on), _, now) => {
      now is not none and set_on >= calendar.today(tx.now)
    })

    kept_the_past = tx.keeps_rule("a spread is never backdated or deleted", leaves_the_past)
    proved require kept_the_past

    tx.guard_rule("there are at most 10,000 spreads", spreads.size() <= max_settings)
  }
}

fn has_one_bid_each(opening: Opening?) -> Bool {
  opened = opening else return true
  bids.are_by_different_bidders(opened.bids)
}

fn is_dated_in_order(opening: Opening?) -> Bool {
  opened = opening else return true
  opened.is_dated_in_order()
}
