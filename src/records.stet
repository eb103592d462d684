// The routes by which clerks keep the record of each job.
import error
import json { Json }
import time { Date }
import server/http { Created, Reply, Request, Response, SignedIn }
import server/verbs { Verbs }
import ./access { Recorder }
import ./job { Job, Tender }
import ./listing { Paging, Selection }
import ./money { Amount }
import ./names { Label, Name }
import ./state { database, State }

pub fn add_routes(edit router: http.Router<Text>) {
  router.read("GET /jobs", list_jobs)
  router.read("GET /jobs/:id", show_job)
  router.write("POST /jobs", add_job)
  router.write("PUT /jobs/:id", correct_job)
  router.write("DELETE /jobs/:id", delete_job)
}

data PostedTender is Json {
  reference: Label,
  job_type: Label,
  estimate: Amount,
  bids_due: Date,
  expected_rivals: names.Rivals = [],
}

fn PostedTender.to_tender(self) -> Tender {
  Tender {
    reference: Name(@reference),
    job_type: Name(@job_type),
    estimate: @estimate,
    bids_due: @bids_due,
    expected_rivals: names.distinct_rivals(@expected_rivals),
  }
}

data JobReply {
  id: Text,
  reference: Text,
  job_type: Text,
  estimate: Amount,
  bids_due: Date,
  expected_rivals: List<Text>,
}

JobReply is Json { writes_null = true }

fn JobReply.new(id: Str, job: Job) -> JobReply {
  tender = job.tender
  JobReply {
    id,
    reference: tender.reference.text,
    job_type: tender.job_type.text,
    estimate: tender.estimate,
    bids_due: tender.bids_due,
    expected_rivals: tender.expected_rivals.map(rival => rival.text),
  }
}

data JobList { jobs: List<JobReply>, next: Text? }
JobList is Json { writes_null = true }

fn list_jobs(_: SignedIn<Text>, request: Request, selection: Selection, paging: Paging) -> JobList {
  database.read(request, state => {
    page = listing.page<JobReply>(state, selection, paging, (id, job) => JobReply(id, job))
    JobList { jobs: page.items, next: page.next }
  })
}

fn show_job(_: SignedIn<Text>, request: Request, id: Str) -> JobReply {
  database.read(request, state => JobReply(id, error.found(state.jobs.get(id))))
}

fn add_job(recorder: Recorder, request: Request, posted: PostedTender) -> Response {
  job = Job { tender: posted.to_tender() }
  database.write(request, recorder.caller, (state, tx) => {
    id = tx.new_id()
    check_reference_is_free(state, id, job)
    state.jobs.insert(id, job)
    Created(JobReply(id, job)).respond()
  })
}

fn correct_job(recorder: Recorder, request: Request, id: Str, posted: PostedTender) -> Response {
  tender = posted.to_tender()
  change_job(recorder, request, id, (job, _) => job.tender = tender)
}

fn delete_job(recorder: Recorder, request: Request, id: Str) -> Response {
  database.write(request, recorder.caller, (state, _) => {
    if not state.jobs.has(id) { fail error.not_found() }
    state.jobs.remove(id)
    http.empty(204)
  })
}

// Edits a job in one change, and replies with the whole of it. `change` is also given the time.
fn change_job(
  recorder: Recorder,
  request: Request,
  id: Str,
  change: pure fn(edit Job, Moment) fails error.Error,
) -> Response {
  database.write(request, recorder.caller, (state, tx) => {
    var job = error.found(state.jobs.get(id))
    change(edit job, tx.now)
    check_reference_is_free(state, id, job)
    state.jobs.put(id, job)
    http.json_of(200, JobReply(id, job))
  })
}

fn check_reference_is_free(state: State, id: Str, job: Job) {
  if state.jobs.has_conflict(id, job) {
    fail error.conflict("another job has that reference", code: "reference_taken")
  }
}
