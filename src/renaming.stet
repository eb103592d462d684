// The route by which a clerk renames a rival on every job at once.
import error
import json { Json }
import server/http { Request, Response }
import server/verbs { Verbs }
import ./access { Recorder }
import ./job
import ./names { Label, Name }
import ./state { database, State }

pub fn add_routes(edit router: http.Router<Text>) { router.write("POST /rename-rival", rename) }

// `from` is only looked for, so it needn't be a name that an opening would accept.
data Posted is Json { from: Text, to: Label }

data Renamed is Json { jobs: Int }

// A refusal that also gives the id of the job that's in the way.
data BothBid is Json {
  error: Text = "both_bid",
  message: Text = "both of those rivals bid on this job, and a rival can have only one bid on it",
  job: Text,
}

fn rename(recorder: Recorder, request: Request, posted: Posted) -> Response {
  (from, to) = (names.sought(posted.from), Name(posted.to))
  to.check_can_bid()

  // It's one change, so it's saved for all of the jobs or for none.
  database.write(request, recorder.caller, (state, _) => {
    match rename_everywhere(edit state, from, to) {
      :renamed(jobs) => http.json_of(200, Renamed { jobs })
      :not_found => fail error.not_found("no job has that rival")
      :both_bid(job) => http.json(409, json.encode(BothBid { job }))
    }
  })
}

type Outcome = renamed(jobs: Int) | not_found | both_bid(job: Text)

fn rename_everywhere(edit state: State, from: Name, to: Name) -> Outcome {
  // Every job that has `from` is renamed, or else none is. No other job is touched.
  claim every id: Text {
    if result is :renamed(_) and (old state).jobs.row(id) is some(was) and was.has_rival(from) {
      state.jobs.row(id) is some(now) and job.is_renamed(was, now, from, to)
    } else {
      state.jobs.row(id) == (old state).jobs.row(id)
    }
  }

  // It's refused only if no job has `from`, or one has bids by both.
  claim match result {
    :renamed(jobs) => jobs > 0
      and jobs == (old state).all_jobs().count(was => was.has_rival(from))
      and every was in (old state).all_jobs() { not was.has_bids_by_both(from, to) }
    :not_found => every was in (old state).all_jobs() { not was.has_rival(from) }
    :both_bid(id) => (old state).jobs.row(id) is some(was) and was.has_bids_by_both(from, to)
  }

  ids = jobs_with(state, from)
  if ids.is_empty() { return :not_found }
  in_the_way =
    ids.first_where(id => state.jobs.read(id, saved => saved.has_bids_by_both(from, to)) == true)
  if in_the_way is some(id) { return :both_bid(id) }

  for done, id in ids {
    invariant every other: Text {
      if ids[..done].has(other) and (old state).jobs.row(other) is some(was) {
        state.jobs.row(other) is some(now) and job.is_renamed(was, now, from, to)
      } else {
        state.jobs.row(other) == (old state).jobs.row(other)
      }
    }

    prove not ids[..done].has(id)
    _ = state.jobs.update(id, saved => saved.rename_rival(from, to))
  }

  :renamed(ids.size)
}

// The ids of the jobs that the rival bid on, or is expected to.
fn jobs_with(state: State, rival: Name) -> List<Text> {
  claim result.size == state.all_jobs().count(saved => saved.has_rival(rival))
  claim result.strictly_sorted((a, b) => a < b)
  claim every id: Text {
    result.has(id) == (state.jobs.row(id) is some(saved) and saved.has_rival(rival))
  }

  state.jobs.all().keys().filter(id => state.jobs.read(id, saved => saved.has_rival(rival)) == true)
}
