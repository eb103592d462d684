// The routes by which clerks keep the record of each job.
import error
import json { Json }
import time { Date }
import server/http { Created, Reply, Request, Response, SignedIn }
import server/verbs { Verbs }
import ./access { Recorder }
import ./job { Job, Tender }
import ./money { Amount }
import ./names { Label, Name }
import ./state { database, State }

pub fn add_routes(edit router: http.Router<Text>) { router.write("POST /jobs", add_job) }

data PostedTender is Json {
  reference: Label,
  job_type: Label,
  estimate: Amount,
  bids_due: Date,
  expected_rivals: names.Rivals = [],
}

fn PostedTender.to_tender(self) -> Tender {
  Tender {
    reference: Name(@reference),
    job_type: Name(@job_type),
    estimate: @estimate,
    bids_due: @bids_due,
    expected_rivals: names.distinct_rivals(@expected_rivals),
  }
}

data JobReply {
  id: Text,
  reference: Text,
  job_type: Text,
  estimate: Amount,
  bids_due: Date,
  expected_rivals: List<Text>,
}

JobReply is Json { writes_null = true }

fn JobReply.new(id: Str, job: Job) -> JobReply {
  tender = job.tender
  JobReply {
    id,
    reference: tender.reference.text,
    job_type: tender.job_type.text,
    estimate: tender.estimate,
    bids_due: tender.bids_due,
    expected_rivals: tender.expected_rivals.map(rival => rival.text),
  }
}

fn add_job(recorder: Recorder, request: Request, posted: PostedTender) -> Response {
  job = Job { tender: posted.to_tender() }
  database.write(request, recorder.caller, (state, tx) => {
    id = tx.new_id()
    check_reference_is_free(state, id, job)
    state.jobs.insert(id, job)
    Created(JobReply(id, job)).respond()
  })
}

fn check_reference_is_free(state: State, id: Str, job: Job) {
  if state.jobs.has_conflict(id, job) {
    fail error.conflict("another job has that reference", code: "reference_taken")
  }
}
