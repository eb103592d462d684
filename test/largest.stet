// Checks that the built server gives a whole track record of 600 jobs. Then it fills the server to
// its limits, with 20,000 jobs of one type, 50 rivals on each, and 10,000 spreads. It kills the
// server, starts it again, and asks for every report at its largest. Last, it gives every bid on
// one job all the rulings that it can have.
import exec
import json { Json }
import settings
import tasks
import time { Date }
import web

const job_count = 20_000
const max_rivals = 50
const setting_count = 10_000
const clerk_count = 16

data Session is Json { token: Text }
data Added is Json { id: Text }
data Listed is Json { jobs: List<Added> }
data RivalBid is Json { rival: Text, price: Int }

// Starts the server, and waits until it says that it's ready.
fn start() -> exec.Child {
  program = settings.program("PROGRAM") else panic("PROGRAM isn't set")
  options = exec.Start {
    output: :pipe,
    settings: [
      exec.EnvVar { name: "DIRECTOR_NAME", value: "dora" },
      exec.EnvVar { name: "DIRECTOR_PASSWORD", value: "a long password" },
    ],
    overrides: exec.any_environment(),
  }

  :started(server) = exec.start(program, options) else panic("the server didn't start")
  if Exec.stream(server, :output)?.next() is none { panic("the server didn't start") }
  server
}

// The firm bids 105,000 on every job, and the lowest rival bids 110,000. Returns the job's id.
fn add_result(api: web.Client, number: Int, rival_count: Size) -> Text {
  day = "{Date.from_day_number(16_000 + number / 6)}"
  rivals = List.filled_by(rival_count, i => "rival-{i}")
  tender = json.object()
    .put("reference", "T{number}")
    .put("job_type", "roads")
    .put("estimate", 100_000)
    .put("bids_due", day)
    .put("expected_rivals", rivals)
  id = api.post_json<Added>("/jobs", tender.finish()).id

  rival_bids = List.filled_by(rival_count, i => {
    RivalBid { rival: rivals[i], price: 110_000 + (number + i) % rival_count * 400 }
  })

  opening =
    json.object().put("opened_on", day).put("our_price", 105_000).put("rival_bids", rival_bids)
  _ = api.request("/jobs/{id}/opening", web.Request {
    method: "PUT",
    body: :json(opening.finish()),
  })

  id
}

fn set_spread(api: web.Client, job_type: Str) {
  setting = json.object().put("job_type", job_type).put("spread", 4)
  _ = api.request("/spreads", web.Request { method: "PUT", body: :json(setting.finish()) })
}

fn add_every_ruling(api: web.Client, id: Str) {
  notice = json.object().put("announced_on", "2026-01-01").put("reason", "\u{1}".repeat(1_000))
  request = web.Request { method: "PUT", body: :json(notice.finish()) }
  for turn in 0..9 {
    route = if turn % 2 == 0 { "disqualifications" } else { "reinstatements" }
    _ = api.request("/jobs/{id}/{route}/ours", request)
    for i in 0..max_rivals {
      _ = api.request("/jobs/{id}/{route}/rivals/rival-{i}", request)
    }
  }
}

fn check(api: web.Client, path: Url, wanted: Str) {
  if not api.get(path).body.contains(wanted) { panic("a reply lacks {wanted}") }
}

fn main() {
  url = settings.url("URL") else panic("URL isn't set")
  var api = web.Client { site: web.site(url), timeout: 60s }, server = start()
  login = json.object().put("name", "dora").put("password", "a long password").finish()
  api.auth = web.bearer_from_secret(api.post_json<Session>("/login", login).token, url)

  // The six jobs of the first day have nothing to learn from.
  ids = List.filled_by(600, number => add_result(api, number, rival_count: 5))
  check(api, "/track-record", `{"complete":true,"spreads":[{"spread":0.00,"totals":{"jobs":594,`)
  for id in ids {
    _ = api.request("/jobs/{id}", web.Request { method: "DELETE" })
  }

  _ = tasks.map_index(clerk_count, clerk => {
    for number in clerk..job_count by clerk_count { _ = add_result(api, number, max_rivals) }
    for number in clerk..setting_count by clerk_count { set_spread(api, "type {number}") }
  })

  _ = exec.stop(server, :kill, 0s)
  server = start()

  check(api, "/jobs?limit=200", `"price_to_beat":110000.00`)
  check(api, "/gaps?limit=200", `"our_wins":20000,"left_by_us":100000000.00`)
  check(api, "/rivals?limit=200", `{"name":"rival-49","bids":20000}`)
  check(api, "/rivals/rival-0", `"valid_bids":20000`)
  check(api, "/advice?job_type=roads&estimate=100000&step=0.1", `"best":{"markup":9.90,`)
  check(api, "/trials?limit=200&step=0.1", `"advised":{"wins":4,"profit":39600.00}`)
  check(api, "/trials?limit=200&step=0.1&spread=20", `"actual":{"wins":4,"profit":20000.00}`)
  check(api, "/spreads?job_type=type+0", `"job_type":"type 0","spread":4.00,`)
  check(api, "/advice?job_type=type+9999&estimate=1", `"spread":4.00,`)
  check(
    api,
    "/track-record?step=0.1&spread=1&spread=2&spread=3&spread=4&spread=5&spread=20",
    `{"complete":false,"spreads":[{"spread":1.00,"totals":{"jobs":1,`,
  )

  add_every_ruling(api, api.get_json<Listed>("/jobs?limit=1").jobs[0].id)
  check(api, "/jobs?limit=200", `"price_to_beat":null`)
  check(api, "/gaps?limit=200", `"our_wins":19999,`)
  check(api, "/rivals/rival-0", `"disqualified_bids":1,`)
  check(api, "/advice?job_type=roads&estimate=100000", `"results":19999,`)

  if exec.stop(server, :term, 10s) is not :exited(0) { panic("the server didn't stop cleanly") }
}
