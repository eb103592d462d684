// The stored data, and the rules that every change follows.
import time { Date }
import server/saved_state { Tx }
import server/store
import ./access
import ./job { Job }
import ./names { Name }

pub data JobIndexes {
  reference: store.Index<Text>,
  bids_due: store.Index<Date>,
  job_type: store.Index<Text>,
}

pub JobIndexes is store.Indexes<Text, Job> {
  fn add_keys(edit self, _id: Text, job: Job) {
    // A job that was posted twice would count twice in every chance.
    @reference.add_unique(job.tender.reference.key)
    @bids_due.add(job.tender.bids_due)
    @job_type.add(job.tender.job_type.key)
  }
}

pub type State { pub jobs: store.Table<Text, Job, store.InMemory, JobIndexes> = store.Table() }
pub State is store.Tables

pub fn State.jobs_of_type(self, job_type: Name) -> List<Job> {
  @jobs.all_with_key(it => it.job_type, job_type.key).values()
}

pub const database = saved_state.Database<State>.new()

const max_jobs = 20_000

pub State is saved_state.Stored {
  keeps_members = true

  fn rules(before: State, after: State, edit tx: Tx) {
    State { jobs } = after

    by_recorder = jobs.all_changes(before.jobs, (_, _, _) => access.may(tx.role, :keep_records))
    tx.guard_rule("only a clerk or a director can change a job", by_recorder)

    tx.guard_rule(
      "there are at most 20,000 jobs",
      jobs.size() <= max(max_jobs, before.jobs.size()),
      message: "There are too many jobs. Delete some old ones.",
    )
  }
}
