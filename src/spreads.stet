// The firm's spread for each type of job, which directors choose so that estimators price alike.
import error
import json { Json }
import time { Date }
import server/http { Request, Response }
import server/verbs { Verbs }
import ./access { Analyst, Director }
import ./calendar
import ./listing { Paging }
import ./money { Spread }
import ./names { Label, Name }
import ./state { database, Setting, State, max_settings }

pub fn add_routes(edit router: http.Router<Text>) {
  router.read("GET /spreads", list)
  router.write("PUT /spreads", set)
}

data SettingReply is Json { job_type: Text, spread: Spread, set_on: Date }

data Wanted is http.Query { job_type: Label? = none }
data SettingList { spreads: List<SettingReply>, next: Text? }
SettingList is Json { writes_null = true }

fn list(_: Analyst, request: Request, wanted: Wanted, paging: Paging) -> SettingList {
  wanted_key = wanted.job_type.map(label => Name(label).key)
  database.read(request, state => {
    latest_first = state.spreads.all_by(it => it.set_on).reversed()
    page = latest_first.page<SettingReply>(
      paging.cursor,
      paging.limit,
      ((type_key, set_on), setting) => {
        if wanted_key is some(key) and key != type_key { return none }
        SettingReply { job_type: setting.job_type, spread: setting.spread, set_on }
      },
    )

    SettingList { spreads: page.items, next: page.next }
  })
}

data Posted is Json { job_type: Label, spread: Spread }

fn set(director: Director, request: Request, posted: Posted) -> Response {
  (job_type, spread) = (Name(posted.job_type), posted.spread)
  database.write(request, director.caller, (state, tx) => {
    set_on = save(edit state, job_type, spread, calendar.today(tx.now))
    http.json_of(200, SettingReply { job_type: job_type.text, spread, set_on })
  })
}

// Saves a setting in place of any for that type and day, and returns its day.
fn save(edit state: State, job_type: Name, spread: Spread, today: Date) -> Date {
  set_on = latest_day_seen(state, job_type, today)
  key = (job_type.key, set_on)
  if not state.spreads.has(key) and state.spreads.size() >= max_settings {
    fail error.conflict("there are already 10,000 settings", code: "too_many_spreads")
  }

  state.spreads.put(key, Setting { job_type: job_type.text, spread })
  set_on
}

// This is today, unless the server's clock has been set back. A setting with that date could then
// change the trial of an opened job, or come before the setting that it's meant to follow.
fn latest_day_seen(state: State, job_type: Name, today: Date) -> Date {
  var latest = today
  if state.last_setting(job_type, until: none) is some(((_, set_on), _)) {
    latest = max(latest, set_on)
  }

  for id in state.jobs.all_by(it => it.bids_due).after(today).keys() {
    _ = state.jobs.read(id, job => {
      if job.opening is not none and job.tender.job_type.key == job_type.key {
        latest = max(latest, job.tender.bids_due)
      }
    })
  }

  latest
}
