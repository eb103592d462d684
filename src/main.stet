// Lessons From Past Bids: a service that keeps public bid results beside one builder's own cost
// estimates, and shows the chance of winning at each markup. NOTES.md lists what must always hold.

import cores
import settings
import system
import server/auth
import server/config
import server/http
import server/members
import server/saved_state
import ./access { Role }
import ./estimating
import ./gaps
import ./old_data
import ./records
import ./renaming
import ./rivals
import ./ruling_routes
import ./spreads
import ./staff
import ./state { database }
import ./track_record
import ./trial_pages

// Enough to rename a rival on 3,000 jobs of five rivals, with the longest names and every ruling.
const max_change_bytes = 256 << 20

fn add_routes(edit router: http.Router<Text>) {
  // The estimates are secret, so every route but these two is only for those who have signed in.
  claim before http.Router.adds(_, route, _) {
    route.entry is :credential or route.text == "POST /login" or route.text == "GET /healthz"
  }

  staff.add_routes(edit router)
  records.add_routes(edit router)
  ruling_routes.add_routes(edit router)
  spreads.add_routes(edit router)

  // A rename may rewrite every job in one change.
  router.with(http.Options { memory: 2 << 30, cpu: 60s }, group => renaming.add_routes(edit group))

  // These read the whole history, which at its largest is a million bids.
  router.with(http.Options { memory: 2 << 30, slow: :finish }, group => {
    gaps.add_routes(edit group)
    rivals.add_routes(edit group)
    estimating.add_routes(edit group)
    trial_pages.add_routes(edit group)
    track_record.add_routes(edit group)
  })

  router.health("/healthz", () => true)
}

fn sign_in(request: http.SignInRequest) -> auth.SignIn<Text> {
  members.identify_caller(request, database.members())
}

fn main() {
  system.private_file_modes()  // so that this machine's other users can't read the estimates
  host = settings.host("HOST") else "127.0.0.1"
  port = settings.port("PORT") else 8080
  http_config = http.Config { max_body: 65_536, logged_params: ["id"] }

  // Check the settings first, since opening the data may upgrade it, and that can't be undone.
  http_config.validate(host)
  with saved_state.Store = database.open(saved_state.Options { max_change_bytes }) {
    old_data.renew_references()
    members.add_admin_from_env("DIRECTOR_NAME", "DIRECTOR_PASSWORD", database, Role.director.number)
    cores.each(config.core_count(port), _ => {
      http.serve(
        host,
        port,
        http_config,
        sign_in,
        http.coded_errors,
        add_routes,
        store: database.upkeep(),
      )
    })
  }
}
