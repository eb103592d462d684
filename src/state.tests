// These tests break each rule in `State.rules` on purpose. The routes never do, so nothing else
// would notice if a rule were weakened or removed.
import time
import ./access { Role }
import ./job { Opening, Tender }
import ./money { Amount }
import ./names { Name }
import ./samples { bid, day, opened_job, overturned }

// Returns the rule, if any, that's broken by making the edit on day `on`. With no role, the server
// makes it by itself, as in an upgrade.
fn broken_rule(before: State, role: Role?, on: Int, make_edit: fn(edit State)) -> Text? {
  user_id = if role is none { "" } else { "someone" }
  var tx = saved_state.fake_tx(user_id, Moment.epoch() + 24h * on, role?.number else 0)
  var after = copy before
  make_edit(edit after)
  saved_state.run_rules(before, after, edit tx)
  tx.broken_rule.map(rule => "{rule}")
}

// Returns whether the rules let this role make the edit, starting from a State with one job.
fn is_allowed(role: Role, make_edit: fn(edit State)) -> Bool {
  var before = State {}
  add_job(edit before, 0)
  broken_rule(before, role, on: 0, make_edit) is none
}

fn add_job(edit state: State, number: Int) {
  tender = Tender {
    reference: Name("T{number}"),
    job_type: Name("roads"),
    estimate: 100,
    bids_due: time.date(Moment.epoch()),
  }

  state.jobs.put("{number}", Job { tender })
}

test "only a clerk or a director can change a job" {
  role = each(Role.all)
  expect is_allowed(role, state => add_job(edit state, 1)) == (role is not :estimator)
  expect is_allowed(role, state => state.jobs.remove("0")) == (role is not :estimator)
}

test "without a clerk, a job can only have a reference with an old key replaced" {
  var before = State {}
  for number in 0..2 { add_job(edit before, number) }
  _ = before.jobs.update("0", job => {
    job.tender.reference = Name { text: "T\u{2013}0", key: "t\u{2013}0" }
  })

  (id, estimate, is_opened) = (each("0", "1"), each(100, 101), each(false, true))
  broken = broken_rule(before, role: none, on: 0, state => {
    _ = state.jobs.update(id, job => {
      job.tender.reference = Name("T-0")
      job.tender.estimate = Amount(estimate)
      if is_opened { job.opening = opened_job(5, []).opening }
    })
  })

  expect (broken is none) == (id == "0" and estimate == 100 and not is_opened)
}

test "there are at most 20,000 jobs" {
  expect is_allowed(:clerk, state => for i in 1..20_000 { add_job(edit state, i) })
  expect not is_allowed(:clerk, state => for i in 1..20_001 { add_job(edit state, i) })
}

// Returns the rule, if any, that a clerk breaks by putting `now` in the place of `was`.
fn rule_broken_by(was: Job?, now: Job) -> Text? {
  var before = State {}
  if was is some(job) { before.jobs.put("1", job) }
  broken_rule(before, Role.clerk, on: 0, state => state.jobs.put("1", now))
}

test "a bidder has one bid on a job" {
  (was, bidder) = (each(none, some(opened_job(5, []))), each("us", "Acme", "ACME"))
  expect rule_broken_by(was, opened_job(5, [bid("us", 1), bid("Acme", 1), bid("Birch", 1)])) is none
  expect rule_broken_by(was, opened_job(5, [bid("us", 1), bid("Acme", 1), bid(bidder, 2)]))
    == "a bidder has one bid on a job"
}

test "no bid is disqualified before it's opened" {
  was = each(none, some(opened_job(5, [bid("Acme", 1)])))
  expect rule_broken_by(was, opened_job(5, [bid("Acme", 1, disqualified_on: 5)])) is none
  expect rule_broken_by(was, opened_job(5, [bid("Acme", 1, disqualified_on: 4)]))
    == "no bid is disqualified before it's opened"
}

test "a correction keeps its rulings" {
  (acme, birch) = (bid("Acme", 1, disqualified_on: 6), bid("Birch", 2, disqualified_on: 7))
  was = opened_job(5, [acme, birch])
  expect rule_broken_by(was, opened_job(4, [birch, bid("ACME", 3, disqualified_on: 6)])) is none
  expect rule_broken_by(was, opened_job(5, [bid("Acme", 1), birch])) is none  // on purpose

  for spoiled in [
    opened_job(5, [bid("Acme", 3), birch]),
    opened_job(5, [bid("Acme", 3, disqualified_on: 7), birch]),
    opened_job(5, [bid("Acme", 1), bid("Birch", 2)]),
    opened_job(5, [birch]),
    opened_job(4, [bid("Acme", 1), birch]),
    opened_job(5, [bid("Acme", 1), birch], estimate: 101),
    Job { tender: was.tender },
  ] {
    expect rule_broken_by(was, spoiled) == "a correction keeps its rulings"
  }
}

test "a bid that has rulings is renamed only if its job's prices, dates and rulings all stay" {
  (acme, birch) = (bid("Acme", 1, disqualified_on: 6), bid("Birch", 2))
  (was, renamed) = (opened_job(5, [acme, birch]), bid("Acme Ltd", 1, disqualified_on: 6))
  expect rule_broken_by(was, opened_job(5, [renamed, birch])) is none

  var opened_later = opened_job(5, [renamed, birch])
  opened_later.opening = Opening { opened_on: day(6), bids: [renamed, birch] }
  for spoiled in [
    opened_job(5, [bid("Acme Ltd", 1), birch]),
    opened_job(5, [bid("Acme Ltd", 1, disqualified_on: 7), birch]),
    opened_job(5, [bid("Acme Ltd", 3, disqualified_on: 6), birch]),
    opened_job(5, [bid("us", 1, disqualified_on: 6), birch]),
    opened_job(5, [bid("Birch", 1, disqualified_on: 6), bid("Acme", 2)]),
    opened_job(5, [renamed, bid("Birch", 3)]),
    opened_job(5, [renamed]),
    opened_job(5, [renamed, birch], estimate: 101),
    opened_later,
  ] {
    expect rule_broken_by(was, spoiled) == "a correction keeps its rulings"
  }
}

test "a ruling that has been overturned can't be changed" {
  acme = bid("Acme", 1, disqualified_on: 6)
  was = opened_job(5, [overturned(acme, 8)])
  for latest_changed in [acme, overturned(acme, 7), overturned(overturned(acme, 8), 9)] {
    expect rule_broken_by(was, opened_job(5, [latest_changed])) is none
  }

  for spoiled in [[bid("Acme", 1)], [overturned(bid("Acme", 1, disqualified_on: 7), 8)]] {
    expect rule_broken_by(was, opened_job(5, spoiled)) == "a correction keeps its rulings"
  }
}

fn set_spread(edit state: State, on: Int, spread: Spread = 4) {
  state.spreads.put(("roads", day(on)), Setting { job_type: "roads", spread })
}

test "only a director can set a spread" {
  role = each(Role.all)
  expect is_allowed(role, state => set_spread(edit state, 0)) == (role is :director)
}

test "there are at most 10,000 spreads" {
  expect is_allowed(:director, state => for on in 0..10_000 { set_spread(edit state, on) })
  expect not is_allowed(:director, state => for on in 0..10_001 { set_spread(edit state, on) })
}

test "a spread is never backdated or deleted, and is replaced only on its own day" {
  var before = State {}
  for on in [3, 5] { set_spread(edit before, on) }

  (on, is_deleted) = each((3, false), (4, false), (5, false), (3, true), (5, true))
  broken = broken_rule(before, Role.director, on: 5, state => {
    if is_deleted {
      state.spreads.remove(("roads", day(on)))
    } else {
      set_spread(edit state, on, 2)
    }
  })

  expect (broken is none) == (on == 5 and not is_deleted)
}
