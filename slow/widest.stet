// Asks a full server for the longest page of trials with a spread, and the longest track record.
// They take too long in the quick build that a plain `stet test` makes. docs/operating.md says how
// to run this.
import exec
import ../test/full_server { check, fill, log_in, start }

fn main() {
  server = start()
  api = log_in()
  fill(api)
  check(api, "/trials?limit=200&step=0.1&spread=20", `"actual":{"wins":4,"profit":20000.00}`)
  check(
    api,
    "/track-record?step=0.1&spread=1&spread=2&spread=3&spread=4&spread=5&spread=20",
    `{"complete":false,"spreads":[{"spread":1.00,"totals":{"jobs":1,`,
  )

  if exec.stop(server, :term, 10s) is not :exited(0) { panic("the server didn't stop cleanly") }
}
