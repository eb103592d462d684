// The directors' report of how much was left between each winning bid and the runner-up.
import json { Json }
import time { Date }
import server/http { Request }
import server/verbs { Verbs }
import ./access { Director }
import ./bids { Outcome }
import ./job { Job }
import ./job_reply { BidReply }
import ./listing { Paging, Selection }
import ./money { Amount, Money }
import ./podium { podium_of }
import ./state { database }

pub fn add_routes(edit router: http.Router<Text>) { router.read("GET /gaps", report) }

data Gap {
  id: Text,
  reference: Text,
  job_type: Text,
  opened_on: Date,
  estimate: Amount,
  our_outcome: Outcome,
  winner: BidReply,
  runner_up: BidReply?,
  gap: Money?,
}

Gap is Json { writes_null = true }

// Returns none if the job has no winner, as when its bids haven't been opened.
fn gap_of(id: Str, job: Job) -> Gap? {
  opening = try job.opening
  podium = try podium_of(opening.bids)
  Gap {
    id,
    reference: job.tender.reference.text,
    job_type: job.tender.job_type.text,
    opened_on: opening.opened_on,
    estimate: job.tender.estimate,
    our_outcome: bids.our_outcome(opening.bids),
    winner: BidReply(opening.bids[podium.winner]),
    runner_up: podium.runner_up.map(second => BidReply(opening.bids[second])),
    gap: podium.gap,
  }
}

data Totals is Json {
  jobs: Int = 0,
  left_by_all: Money = 0,
  our_wins: Int = 0,
  left_by_us: Money = 0,
}

fn Totals.add(edit self, row: Gap) {
  left = row.gap else 0  // A sole valid bid has no gap to add.
  @jobs += 1
  @left_by_all += left
  if row.our_outcome is :won {
    @our_wins += 1
    @left_by_us += left
  }
}

// The totals cover the whole selection, and not just this page.
data Report { totals: Totals, gaps: List<Gap>, next: Text? }
Report is Json { writes_null = true }

fn report(_: Director, request: Request, selection: Selection, paging: Paging) -> Report {
  database.read(request, state => {
    var totals = Totals {}
    listing.visit(state, selection, (id, job) => if gap_of(id, job) is some(row) {
      totals.add(row)
    })

    page = listing.page<Gap>(state, selection, paging, (id, job) => gap_of(id, job))
    Report { totals, gaps: page.items, next: page.next }
  })
}
