// The firm's spread for each type of job, which directors choose so that estimators price alike.
import error
import json { Json }
import time { Date }
import server/http { Request, Response }
import server/verbs { Verbs }
import ./access { Analyst, Director }
import ./calendar
import ./job { Job }
import ./money { Spread }
import ./names { Label, Name }
import ./paging { Pager, Paging }
import ./query_names { Only }
import ./state { database, Setting, State, max_settings }

pub fn add_routes(edit router: http.Router<Text>) {
  router.read("GET /spreads", list)
  router.write("PUT /spreads", set)
}

data SettingReply is Json { job_type: Text, spread: Spread, set_on: Date }

data Wanted is http.Query { job_type: Label? = none }
data SettingList { spreads: List<SettingReply>, next: Text? }
SettingList is Json { writes_null = true }

fn list(
  _: Analyst,
  request: Request,
  _: Only<(Wanted, Paging)>,
  wanted: Wanted,
  paging: Paging,
) -> SettingList {
  pager = Pager(request, paging)
  wanted_key = wanted.job_type.map(label => Name(label).key)
  database.read(request, state => {
    latest_first = state.spreads.all_by(it => it.set_on).reversed()
    page = pager.page((place, limit) => {
      latest_first.page<SettingReply>(place, limit, ((type_key, set_on), setting) => {
        if wanted_key is some(key) and key != type_key { return none }
        SettingReply { job_type: setting.job_type, spread: setting.spread, set_on }
      })
    })

    SettingList { spreads: page.items, next: page.next }
  })
}

data Posted is Json { job_type: Label, spread: Spread }

fn set(director: Director, request: Request, posted: Posted) -> Response {
  (job_type, spread) = (Name(posted.job_type), posted.spread)
  database.write(request, director.caller, (state, tx) => {
    set_on = save(edit state, job_type, spread, calendar.today(tx.now))
    http.json_of(200, SettingReply { job_type: job_type.text, spread, set_on })
  })
}

// Saves a setting in place of any for that type and day, and returns its day.
fn save(edit state: State, job_type: Name, spread: Spread, today: Date) -> Date {
  // The setting is the one that advice uses from now on.
  claim if succeeds {
    every day: Date { state.firm_spread(job_type, :present(day)) == spread }
  }

  // A trial depends on just the jobs and the spread of its due day, so no opened job's is changed.
  claim state.all_jobs() == (old state).all_jobs()
  claim every job in state.all_jobs() {
    if job.opening is not none {
      state.firm_spread(job.tender.job_type, :past(job.tender.bids_due))
        == (old state).firm_spread(job.tender.job_type, :past(job.tender.bids_due))
    }
  }

  set_on = latest_day_seen(state, job_type, today)
  key = (job_type.key, set_on)
  if not state.spreads.has(key) and state.spreads.size() >= max_settings {
    fail error.conflict("there are already 10,000 settings", code: "too_many_spreads")
  }

  state.spreads.put(key, Setting { job_type: job_type.text, spread })
  set_on
}

// This is today, unless the server's clock has been set back. A setting with that date could then
// change the trial of an opened job, or come before the setting that it's meant to follow.
fn latest_day_seen(state: State, job_type: Name, today: Date) -> Date {
  claim result >= today and result >= (state.last_set_on(job_type, :present(today)) else today)
  claim every id: Text {
    if state.jobs.row(id) is some(job) and is_opened_of(job, job_type) {
      job.tender.bids_due <= result
    }
  }

  claim result == today or result == state.last_set_on(job_type, :present(today)) or any id: Text {
    state.jobs.row(id) is some(job)
      and is_opened_of(job, job_type)
      and job.tender.bids_due == result
  }

  ids = state.jobs.all_with_key(it => it.job_type, job_type.key).keys()
  var latest = max(today, state.last_set_on(job_type, :present(today)) else today)
  for done, id in ids {
    invariant every seen in ids[..done] {
      if state.jobs.row(seen) is some(job) and is_opened_of(job, job_type) {
        job.tender.bids_due <= latest
      }
    }

    due = state.jobs.read(id, job => if is_opened_of(job, job_type) {
      job.tender.bids_due
    } else {
      today
    })

    latest = max(latest, due else panic("it was just listed"))
  }

  latest
}

fn is_opened_of(job: Job, job_type: Name) -> Bool {
  job.opening is not none and job.tender.job_type.key == job_type.key
}
