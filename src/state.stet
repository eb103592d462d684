// The stored tables.
part state_queries, state_rules

import time { Date }
import server/saved_state
import server/store
import ./job { Job }
import ./money { Spread }

pub data JobIndexes {
  reference: store.Index<Text>,
  bids_due: store.Index<Date>,
  job_type: store.Index<Text>,
}

pub JobIndexes is store.Indexes<Text, Job> {
  fn add_keys(edit self, _id: Text, job: Job) {
    // A job that was posted twice would count twice in every chance.
    @reference.add_unique(job.tender.reference.key)
    @bids_due.add(job.tender.bids_due)
    @job_type.add(job.tender.job_type.key)
  }
}

// The spread that a director chose for a type of job. `job_type` is as they typed it.
pub data Setting { job_type: Text, spread: Spread }

// The key of a job type, and the day that its spread was set.
pub type SettingKey = (Text, Date)

pub data SettingIndexes { set_on: store.Index<Date> }

pub SettingIndexes is store.Indexes<SettingKey, Setting> {
  fn add_keys(edit self, key: SettingKey, _setting: Setting) { @set_on.add(key.1) }
}

pub type State {
  pub jobs: store.Table<Text, Job, store.InMemory, JobIndexes> = store.Table(),
  pub spreads: store.Table<SettingKey, Setting, store.InMemory, SettingIndexes> = store.Table(),
}

pub State is store.Tables

pub const database = saved_state.Database<State>.new()
