// The route by which a clerk renames a rival on every job at once.
import error
import json { Json }
import server/http { Request, Response }
import server/verbs { Verbs }
import ./access { Recorder }
import ./names { Label, Name }
import ./state { database, State }

pub fn add_routes(edit router: http.Router<Text>) { router.write("POST /rename-rival", rename) }

// `from` is only looked for, so it needn't be a name that an opening would accept.
data Posted is Json { from: Text, to: Label }

data Renamed is Json { jobs: Int }

// A refusal that also gives the id of the job that's in the way.
data BothBid is Json {
  error: Text = "both_bid",
  message: Text = "both of those rivals bid on this job, and a rival can have only one bid on it",
  job: Text,
}

fn rename(recorder: Recorder, request: Request, posted: Posted) -> Response {
  (from, to) = (names.sought(posted.from), Name(posted.to))
  to.check_can_bid()

  // It's one change, so it's saved for all of the jobs or for none.
  database.write(request, recorder.caller, (state, _) => {
    match rename_everywhere(edit state, from, to) {
      :renamed(jobs) => http.json_of(200, Renamed { jobs })
      :not_found => fail error.not_found("no job has that rival")
      :both_bid(job) => http.json(409, json.encode(BothBid { job }))
    }
  })
}

type Outcome = renamed(jobs: Int) | not_found | both_bid(job: Text)

fn rename_everywhere(edit state: State, from: Name, to: Name) -> Outcome {
  var ids = List<Text>()
  for id in state.job_ids() {
    job = state.jobs.get(id) else panic("it was just listed")
    if job.has_bids_by_both(from, to) { return :both_bid(id) }
    if job.has_rival(from) { ids.push(id) }
  }

  if ids.is_empty() { return :not_found }
  for id in ids { _ = state.jobs.update(id, job => job.rename_rival(from, to)) }

  :renamed(ids.size)
}
