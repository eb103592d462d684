// Helpers for the scripts that fill the built server to its limits.
import exec
import json { Json }
import settings
import tasks
import time { Date }
import web

const job_count = 20_000
pub const max_rivals = 50
const setting_count = 10_000
const clerk_count = 16

data Session is Json { token: Text }
pub data Added is Json { id: Text }
data Renamed is Json { jobs: Int }
data RivalBid is Json { rival: Text, price: Int }

// Starts the server, and waits until it says that it's ready.
pub fn start() -> exec.Child {
  program = settings.program("PROGRAM") else panic("PROGRAM isn't set")
  options = exec.Start {
    output: :pipe,
    settings: [
      exec.EnvVar { name: "DIRECTOR_NAME", value: "dora" },
      exec.EnvVar { name: "DIRECTOR_PASSWORD", value: "a long password" },
    ],
    overrides: exec.any_environment(),
  }

  :started(server) = exec.start(program, options) else panic("the server didn't start")
  if Exec.stream(server, :output)?.next() is none { panic("the server didn't start") }
  server
}

// The firm bids 105,000 on every job, and the lowest rival bids 110,000. Returns the job's id.
pub fn add_result(api: web.Client, number: Int, rival_count: Size) -> Text {
  day = "{Date.from_day_number(16_000 + number / 6)}"
  rivals = List.filled_by(rival_count, i => "rival-{i}")
  tender = json.object()
    .put("reference", "T{number}")
    .put("job_type", "roads")
    .put("estimate", 100_000)
    .put("bids_due", day)
    .put("expected_rivals", rivals)
  id = api.post_json<Added>("/jobs", tender.finish()).id

  rival_bids = List.filled_by(rival_count, i => {
    RivalBid { rival: rivals[i], price: 110_000 + (number + i) % rival_count * 400 }
  })

  opening =
    json.object().put("opened_on", day).put("our_price", 105_000).put("rival_bids", rival_bids)
  _ = api.request("/jobs/{id}/opening", web.Request {
    method: "PUT",
    body: :json(opening.finish()),
  })

  id
}

pub fn add_every_ruling(api: web.Client, id: Str, rival_count: Size) {
  notice = json.object().put("announced_on", "2026-01-01").put("reason", "\u{1}".repeat(1_000))
  request = web.Request { method: "PUT", body: :json(notice.finish()) }
  for turn in 0..9 {
    route = if turn % 2 == 0 { "disqualifications" } else { "reinstatements" }
    _ = api.request("/jobs/{id}/{route}/ours", request)
    for i in 0..rival_count {
      _ = api.request("/jobs/{id}/{route}/rivals/rival-{i}", request)
    }
  }
}

// Returns the number of jobs that had `from`.
pub fn rename(api: web.Client, from: Str, to: Str) -> Int {
  names = json.object().put("from", from).put("to", to).finish()
  api.post_json<Renamed>("/rename-rival", names).jobs
}

fn set_spread(api: web.Client, job_type: Str) {
  setting = json.object().put("job_type", job_type).put("spread", 4)
  _ = api.request("/spreads", web.Request { method: "PUT", body: :json(setting.finish()) })
}

pub fn check(api: web.Client, path: Url, wanted: Str) {
  if not api.get(path).body.contains(wanted) { panic("a reply lacks {wanted}") }
}

pub fn log_in() -> web.Client {
  url = settings.url("URL") else panic("URL isn't set")
  var api = web.Client { site: web.site(url), timeout: 60s }
  login = json.object().put("name", "dora").put("password", "a long password").finish()
  api.auth = web.bearer_from_secret(api.post_json<Session>("/login", login).token, url)
  api
}

// Adds 20,000 jobs of one type with 50 rivals on each, and 10,000 spreads for other types.
pub fn fill(api: web.Client) {
  _ = tasks.map_index(clerk_count, clerk => {
    for number in clerk..job_count by clerk_count { _ = add_result(api, number, max_rivals) }
    for number in clerk..setting_count by clerk_count { set_spread(api, "type {number}") }
  })
}
