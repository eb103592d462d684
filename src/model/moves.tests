// Takes drawn steps on both the server and the model in ledger.tests. Each choice has only a few
// values, so that steps often meet the same job, rival, price or day.
import json { Json }
import time { Date }
import server/scenarios { Reply, TestClient, start, wait }
import ./ledger { Cash, Details, Entry, Ledger, Offer, Ruling, plain }
import ../scenes/replies { expect_refusal }
import ../scenes/requests { notice_body, rename, ruling_path, set_spread }

pub type Firm = us | acme | birch | cedar
pub type Trade = roads | schools

pub table Verdict | route: Str {
  disqualified    | "disqualifications"
  reinstated      | "reinstatements"
}

pub type Pick = Int where 0 <= it <= 4
const estimates: List<Cash> = [100_000, 249_999.99, 250_000, 1_234_567.89, 5_000_000]
const percents = [96, 103, 104, 110, 117]
pub const days_from_today = [-800, -366, -2, 0, 1]
const delays = [0, 0, 1, 2, -1]
const firm_spreads: List<Cash> = [0, 0.5, 4, 12.34, 20]
pub data DrawnJob { reference: Pick, trade: Trade, estimate: Pick, due: Pick, expected: Set<Firm> }
pub data DrawnBid { percent: Pick, has_odd_cent: Bool }
data DrawnOpening is Json { opened_on: Date, our_price: Cash?, rival_bids: List<Offer> }

pub type Step =
  | post(DrawnJob)
  | correct(job: Pick, details: DrawnJob)
  | open(job: Pick, delay: Pick, bids: Map<Firm, DrawnBid>)
  | rule(job: Pick, firm: Firm, verdict: Verdict, delay: Pick)
  | delete_ruling(job: Pick, firm: Firm, verdict: Verdict)
  | delete(job: Pick)
  | rename(from: Firm, to: Firm)
  | set_spread(Trade, spread: Pick)
  | next_day
  | crash

// The same name is sometimes typed in capitals, or pasted with look-alike characters.
pub type Spelling = usual | capitals | pasted
pub data Move { step: Step, spelling: Spelling = :usual }
pub type Moves = List<Move> where it.size <= 16

pub fn later(day: Date, days: Int) -> Date { Date.from_day_number(day.day_number() + days) }

pub fn Spelling.of(self, name: Str) -> Text {
  match self {
    :usual => name
    :capitals => name.upper_ascii()
    :pasted => "{name[..1]}\u{ad}{name[1..].replace("-", "\u{2013}")} \u{feff}"
  }
}

fn Move.rival(self, firm: Firm) -> Text? {
  if firm is :us { none } else { @spelling.of(firm.name) }
}

fn Move.details(self, drawn: DrawnJob, today: Date) -> Details {
  Details {
    reference: @spelling.of("t-{drawn.reference}"),
    job_type: @spelling.of(drawn.trade.name),
    estimate: estimates[drawn.estimate],
    bids_due: later(today, days_from_today[drawn.due]),
    expected_rivals: drawn.expected.filter_map(firm => @rival(firm)),
  }
}

fn Move.offers(self, drawn: Map<Firm, DrawnBid>, estimate: Cash) -> List<Offer> {
  offers = drawn.map((firm, bid) => {
    cents = estimate.units * percents[bid.percent] / 100 + if bid.has_odd_cent { 1 } else { 0 }
    Offer { rival: @rival(firm), price: Cash.units(cents) }
  })

  offers.sorted_by(offer => offer.rival is not none)
}

fn is_reference_taken(model: Ledger, id: Str, details: Details) -> Bool {
  model.jobs.any(job => job.id != id and plain(job.details.reference) == plain(details.reference))
}

// `change` edits a job in the model and sends the same change, and returns how each answered.
fn change_job(edit model: Ledger, pick: Pick, change: fn(edit Entry) -> (Text?, Reply)) {
  if model.jobs.is_empty() { return }
  edit job = model.jobs[pick % model.jobs.size]
  (refusal, reply) = change(edit job)
  match refusal {
    some(expected) => expect_refusal(reply, expected)
    none => expect reply.status() == 200 and reply.body == job.to_json()
  }
}

pub fn take_step(edit model: Ledger, clerk: TestClient, move: Move) {
  (today, before) = (copy model.today, copy model)
  match move.step {
    :post(drawn) => {
      details = move.details(drawn, today)
      reply = clerk.post("/jobs", json.encode(details))
      if is_reference_taken(model, "", details) {
        return expect_refusal(reply, "409 reference_taken")
      }

      job = Entry { id: reply.text_at("id"), details }
      expect reply.status() == 201 and reply.body == job.to_json()
      model.jobs.push(job)
    }
    :correct(pick, drawn) => change_job(edit model, pick, job => {
      details = move.details(drawn, today)
      reply = clerk.put("/jobs/{job.id}", json.encode(details))
      var corrected = copy job
      if corrected.correct(details) is some(refusal) { return (refusal, reply) }
      if is_reference_taken(before, job.id, details) { return ("409 reference_taken", reply) }
      job = corrected
      (none, reply)
    })
    :open(pick, delay, drawn) => change_job(edit model, pick, job => {
      day = later(job.details.bids_due, delays[delay])
      offers = move.offers(drawn, job.details.estimate)
      body = json.encode(DrawnOpening {
        opened_on: day,
        our_price: offers.first_where(offer => offer.rival is none)?.price,
        rival_bids: offers.filter(offer => offer.rival is not none),
      })

      (job.open(day, offers, today), clerk.put("/jobs/{job.id}/opening", body))
    })
    :rule(pick, firm, verdict, delay) => change_job(edit model, pick, job => {
      (announced_on, reason) = (later(job.opened_on else today, delays[delay]), "reason {delay}")
      (rival, ruling) = (move.rival(firm), Ruling { kind: verdict.name, announced_on, reason })
      path = ruling_path("/jobs/{job.id}", verdict.route, rival else "us")
      (job.rule(rival, ruling, today), clerk.put(path, notice_body("{announced_on}", reason)))
    })
    :delete_ruling(pick, firm, verdict) => change_job(edit model, pick, job => {
      rival = move.rival(firm)
      path = ruling_path("/jobs/{job.id}", verdict.route, rival else "us")
      (job.delete_ruling(rival, verdict.name), clerk.delete(path))
    })
    :delete(pick) => if not model.jobs.is_empty() {
      expect clerk.delete("/jobs/{model.jobs.remove(pick % model.jobs.size).id}").status() == 204
    }
    // Here "us" is just a rival's name that no job is posted with.
    :rename(old_firm, new_firm) => {
      (from, to) =
        (Spelling.all[Int(new_firm) % 3].of(old_firm.name), move.spelling.of(new_firm.name))
      reply = rename(clerk, from, to)
      answer = if reply.status() == 200 { reply.json_at("jobs") } else { reply.text_at("error") }
      expect "{reply.status()} {answer}" == model.rename(from, to)
    }
    :set_spread(trade, pick) => {
      (job_type, spread) = (move.spelling.of(trade.name), firm_spreads[pick])
      expect set_spread(clerk, job_type, "{spread}").body
        == json.encode(model.set_spread(job_type, spread))
    }
    :next_day => {
      wait(24h)
      model.today = later(today, 1)
    }
    :crash => {
      scenarios.power_loss()
      start([])
    }
  }
}
