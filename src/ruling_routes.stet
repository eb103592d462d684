// The routes by which clerks post and delete rulings. One handler can't serve paths both with and
// without a `:rival*`, so the firm's bid and a rival's each have their own.
import json { Json }
import time { Date }
import server/http { Request, Response, WithSlashes }
import server/verbs { Verbs }
import ./access { Recorder }
import ./bids { Bidder }
import ./names
import ./records { change_job }
import ./rulings { Kind, Ruling }

pub fn add_routes(edit router: http.Router<Text>) {
  router.write("PUT /jobs/:id/disqualifications/ours", rule_on_ours)
  router.write("PUT /jobs/:id/reinstatements/ours", rule_on_ours)
  router.write("PUT /jobs/:id/disqualifications/rivals/:rival*", rule_on_rivals)
  router.write("PUT /jobs/:id/reinstatements/rivals/:rival*", rule_on_rivals)
  router.write("DELETE /jobs/:id/disqualifications/ours", delete_from_ours)
  router.write("DELETE /jobs/:id/reinstatements/ours", delete_from_ours)
  router.write("DELETE /jobs/:id/disqualifications/rivals/:rival*", delete_from_rivals)
  router.write("DELETE /jobs/:id/reinstatements/rivals/:rival*", delete_from_rivals)
}

// The kind of ruling that the request's route is for.
fn kind_of(request: Request) -> Kind {
  match request.route().split('/').get(3) {
    some("disqualifications") => :disqualified
    some("reinstatements") => :reinstated
    else => panic("each of these routes names a kind")
  }
}

fn bidder_named(rival: WithSlashes) -> Bidder { :rival(names.sought(rival.text)) }

type Reason = Text where 1 <= it.size <= 1_000
data PostedNotice is Json { announced_on: Date, reason: Reason }

fn rule_on_ours(recorder: Recorder, request: Request, id: Str, posted: PostedNotice) -> Response {
  add_ruling(recorder, request, id, :us, posted)
}

fn rule_on_rivals(
  recorder: Recorder,
  request: Request,
  id: Str,
  rival: WithSlashes,
  posted: PostedNotice,
) -> Response {
  add_ruling(recorder, request, id, bidder_named(rival), posted)
}

fn add_ruling(
  recorder: Recorder,
  request: Request,
  id: Str,
  bidder: Bidder,
  posted: PostedNotice,
) -> Response {
  ruling = Ruling {
    kind: kind_of(request),
    announced_on: posted.announced_on,
    reason: posted.reason,
  }

  change_job(recorder, request, id, (job, today) => job.add_ruling(bidder, ruling, today))
}

fn delete_from_ours(recorder: Recorder, request: Request, id: Str) -> Response {
  delete_ruling(recorder, request, id, :us)
}

fn delete_from_rivals(
  recorder: Recorder,
  request: Request,
  id: Str,
  rival: WithSlashes,
) -> Response {
  delete_ruling(recorder, request, id, bidder_named(rival))
}

fn delete_ruling(recorder: Recorder, request: Request, id: Str, bidder: Bidder) -> Response {
  kind = kind_of(request)
  change_job(recorder, request, id, (job, _) => job.delete_ruling(bidder, kind))
}
