// Renames rivals on 3,000 jobs of five each, with the longest names and all the rulings that a bid
// can have. Posting those takes about a minute. docs/operating.md says how
// to run this.
import exec
import tasks
import ../test/full_server { add_every_ruling, add_result, check, log_in, rename, start }

const job_count = 3_000
const rival_count = 5
const clerk_count = 16

fn main() {
  var server = start()
  api = log_in()
  _ = tasks.map_index(clerk_count, clerk => {
    for number in clerk..job_count by clerk_count {
      add_every_ruling(api, add_result(api, number, rival_count), rival_count)
    }
  })

  longest = List.filled_by(rival_count, i => "{i}".repeat(200))
  for i, name in longest {
    if rename(api, "rival-{i}", name) != job_count { panic("a rename missed some jobs") }
  }

  _ = exec.stop(server, :kill, 0s)
  server = start()
  for name in longest { check(api, "/rivals/{name}", `"disqualified_bids":3000,`) }
  if exec.stop(server, :term, 10s) is not :exited(0) { panic("the server didn't stop cleanly") }
}
