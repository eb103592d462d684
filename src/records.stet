// The routes by which clerks keep the record of each job and its opening.
import error
import json { Json }
import time { Date }
import server/http { Created, Reply, Request, Response, SignedIn }
import server/verbs { Verbs }
import ./access { Recorder }
import ./bids { Bid }
import ./calendar
import ./job { Job, Opening, Tender }
import ./job_reply { JobReply }
import ./listing { Filter, Selection }
import ./money { Amount }
import ./names { Label, Name }
import ./paging { Pager, Paging }
import ./query_names { Only }
import ./state { database, State }

pub fn add_routes(edit router: http.Router<Text>) {
  router.read("GET /jobs", list_jobs)
  router.read("GET /jobs/:id", show_job)
  router.write("POST /jobs", add_job)
  router.write("PUT /jobs/:id", correct_job)
  router.write("DELETE /jobs/:id", delete_job)
  router.write("PUT /jobs/:id/opening", record_opening)
}

data PostedTender is Json {
  reference: Label,
  job_type: Label,
  estimate: Amount,
  bids_due: Date,
  expected_rivals: names.Rivals = [],
}

fn PostedTender.to_tender(self) -> Tender {
  Tender {
    reference: Name(@reference),
    job_type: Name(@job_type),
    estimate: @estimate,
    bids_due: @bids_due,
    expected_rivals: names.distinct_rivals(@expected_rivals),
  }
}

data JobList { jobs: List<JobReply>, next: Text? }
JobList is Json { writes_null = true }

fn list_jobs(
  _: SignedIn<Text>,
  request: Request,
  _: Only<(Selection, Paging)>,
  selection: Selection,
  paging: Paging,
) -> JobList {
  pager = Pager(request, paging)
  database.read(request, state => {
    page = listing.page<JobReply>(state, Filter(selection), pager, (id, job) => JobReply(id, job))
    JobList { jobs: page.items, next: page.next }
  })
}

fn show_job(_: SignedIn<Text>, request: Request, id: Str, _: Only<()>) -> JobReply {
  database.read(request, state => JobReply(id, error.found(state.jobs.get(id))))
}

fn add_job(recorder: Recorder, request: Request, posted: PostedTender) -> Response {
  job = Job { tender: posted.to_tender() }
  database.write(request, recorder.caller, (state, tx) => {
    id = tx.new_id()
    check_reference_is_free(state, id, job)
    state.jobs.insert(id, job)
    Created(JobReply(id, job)).respond()
  })
}

fn correct_job(recorder: Recorder, request: Request, id: Str, posted: PostedTender) -> Response {
  tender = posted.to_tender()
  change_job(recorder, request, id, (job, _) => job.correct_tender(tender))
}

fn delete_job(recorder: Recorder, request: Request, id: Str) -> Response {
  database.write(request, recorder.caller, (state, _) => {
    if not state.jobs.has(id) { fail error.not_found() }
    state.jobs.remove(id)
    http.empty(204)
  })
}

data PostedBid is Json { rival: Label, price: Amount }
type PostedBids = List<PostedBid> where it.size <= names.max_rivals, "can have at most 50 rivals"

// `our_price` is left out if the firm priced the job but didn't bid.
data PostedOpening is Json { opened_on: Date, our_price: Amount? = none, rival_bids: PostedBids }

fn PostedOpening.to_opening(self) -> Opening {
  claim if succeeds { bids.are_by_different_bidders(result.bids) }
  claim if succeeds {
    every bid in result.bids { bid.rulings.is_empty() }
  }

  var opened = List<Bid>()
  if @our_price is some(price) { opened.push(Bid { bidder: :us, price }) }
  for at, rival in names.distinct_rivals(@rival_bids.map(bid => bid.rival)) {
    rival.check_can_bid()
    opened.push(Bid { bidder: :rival(rival), price: @rival_bids[at].price })
  }

  Opening { opened_on: @opened_on, bids: opened }
}

fn record_opening(
  recorder: Recorder,
  request: Request,
  id: Str,
  posted: PostedOpening,
) -> Response {
  change_job(recorder, request, id, (job, today) => job.open(posted.to_opening(), today))
}

// Edits a job in one change, and replies with the whole of it. `change` is also given today's date.
pub fn change_job(
  recorder: Recorder,
  request: Request,
  id: Str,
  change: pure fn(edit Job, Date) fails error.Error,
) -> Response {
  database.write(request, recorder.caller, (state, tx) => {
    var job = error.found(state.jobs.get(id))
    change(edit job, calendar.today(tx.now))
    check_reference_is_free(state, id, job)
    state.jobs.put(id, job)
    http.json_of(200, JobReply(id, job))
  })
}

fn check_reference_is_free(state: State, id: Str, job: Job) {
  if state.jobs.has_conflict(id, job) {
    fail error.conflict("another job has that reference", code: "reference_taken")
  }
}
