// Checks that the built server gives a whole track record of 600 jobs. Then it fills the server to
// its limits, renames a rival on every job, kills it, starts it again, and asks for every report.
// Last, it gives every bid on one job all the rulings that it can have. slow/ has the longest
// requests.
import exec
import json { Json }
import web
import ./full_server {
  Added, add_every_ruling, add_result, check, fill, log_in, max_rivals, rename, start,
}

const last_day = "2022-12-07"  // The last two jobs are due then.

data Listed is Json { jobs: List<Added> }

fn main() {
  var server = start()
  api = log_in()

  // The six jobs of the first day have nothing to learn from.
  ids = List.filled_by(600, number => add_result(api, number, rival_count: 5))
  check(api, "/track-record", `{"complete":true,"spreads":[{"spread":0.00,"totals":{"jobs":594,`)
  for id in ids {
    _ = api.request("/jobs/{id}", web.Request { method: "DELETE" })
  }

  fill(api)
  if rename(api, "rival-49", "RIVAL-49") != 20_000 { panic("the rename missed some jobs") }

  _ = exec.stop(server, :kill, 0s)
  server = start()

  check(api, "/jobs?limit=200", `"price_to_beat":110000.00`)
  check(api, "/gaps?limit=200", `"our_wins":20000,"left_by_us":100000000.00`)
  check(api, "/rivals?limit=200", `{"name":"RIVAL-49","bids":20000}`)
  check(api, "/rivals/rival-0", `"valid_bids":20000`)
  check(api, "/advice?job_type=roads&estimate=100000&step=0.1", `"best":{"markup":9.90,`)
  check(
    api,
    "/advice?job_type=roads&estimate=1&rival=rival-0&rival=new",
    `"unknown_rivals":["new"]`,
  )
  check(api, "/trials?limit=200&step=0.1", `"advised":{"wins":4,"profit":39600.00}`)
  check(api, "/trials?limit=1&spread=20", `"actual":{"wins":1,"profit":5000.00}`)
  check(api, "/spreads?job_type=type+0", `"job_type":"type 0","spread":4.00,`)
  check(api, "/advice?job_type=type+9999&estimate=1", `"spread":4.00,`)
  check(api, "/track-record?from={last_day}&spread=20", `"actual":{"wins":2,"profit":10000.00}`)

  add_every_ruling(api, api.get_json<Listed>("/jobs?limit=1").jobs[0].id, max_rivals)
  check(api, "/jobs?limit=200", `"price_to_beat":null`)
  check(api, "/gaps?limit=200", `"our_wins":19999,`)
  check(api, "/rivals/rival-0", `"disqualified_bids":1,`)
  check(api, "/advice?job_type=roads&estimate=100000", `"results":19999,`)

  if exec.stop(server, :term, 10s) is not :exited(0) { panic("the server didn't stop cleanly") }
}
