// These tests take the same drawn steps on the server and the model, and compare what they say.
import time { Date }
import server/scenarios
import ./comparisons { compare_everything, compare_lists }
import ./ledger { Filter, Ledger }
import ./moves {
  DrawnBid, DrawnJob, Firm, Move, Moves, Pick, Spelling, Step, Trade, Verdict, days_from_today,
  later, take_step,
}
import ../main { with_server }
import ../scenes/requests { log_in }

with scenarios

const first_day = Date { year: 2027, month: 3, day: 1 }  // A scene's clock starts then.

// Three results and two disqualifications, so that the drawn steps have something to disturb.
fn first_moves() -> List<Move> {
  var steps = List<Step>()
  for number in 0..3 {
    expected = Set.of(Firm.all.last_items(number))
    steps.push(:post(DrawnJob {
      reference: number,
      trade: :roads,
      estimate: number,
      due: number,
      expected,
    }))

    bids = Map.of(Firm.all, firm => {
      (firm, DrawnBid { percent: (Int(firm) + 3 * number + 1) % 5, has_odd_cent: number == 1 })
    })

    steps.push(:open(number, 0, bids))
  }

  steps.append([:rule(1, :acme, :disqualified, 2), :rule(2, :us, :disqualified, 3)])
  steps.map(step => Move { step })
}

test "the routes agree with a plain model after any changes" (
  moves: Moves,
  trade: Trade,
  spelling: Spelling,
  day: Pick,
) {
  set_time_limit(5m)
  with_server(() => {
    dora = log_in("dora")
    var model = Ledger { today: first_day }
    for move in first_moves() { take_step(edit model, dora, move) }
    for move in moves {
      take_step(edit model, dora, move)
      compare_everything(model, dora)
    }

    edge = later(model.today, days_from_today[day])
    for filter in [
      Filter { job_type: spelling.of(trade.name) },
      Filter { from: edge },
      Filter { to: edge },
    ] {
      compare_lists(model, dora, filter)
    }
  })
}

test "the routes agree with the model however far the server's clock is set back" (moves: Moves) {
  set_time_limit(5m)
  with_server(() => {
    dora = log_in("dora")
    var model = Ledger { today: first_day }
    for move in first_moves() + moves { take_step(edit model, dora, move) }
    for days in [1, 2, 400, 500] {
      scenarios.move_clock(-24h * days)
      model.today = later(model.today, -days)

      // A session ends if the clock goes far enough back.
      compare_everything(model, log_in("dora"))
    }
  })
}

// The steps above seldom open a job after a setting, so each of these days has both.
data DrawnDay { settings: List<(Trade, Pick)>, is_set_first: Bool }
type DrawnDays = List<DrawnDay> where it.size <= 5 and it.all(day => day.settings.size <= 3)

test "the routes agree with the model after any settings, which leave opened jobs' trials alone" (
  days: DrawnDays,
  spelling: Spelling,
) {
  set_time_limit(5m)
  with_server(() => {
    dora = log_in("dora")
    var model = Ledger { today: first_day }
    for number, day in days {
      job = DrawnJob {
        reference: Pick(number),
        trade: :roads,
        estimate: 0,
        due: 3,
        expected: Set(),
      }

      bids = Map.of(Firm.all, it => (it, DrawnBid { percent: Pick(number), has_odd_cent: false }))
      opens = [Move { step: :post(job) }, Move { step: :open(Pick(number), 0, bids) }]
      if not day.is_set_first {
        for move in opens { take_step(edit model, dora, move) }
      }

      before = dora.get("/trials").body
      for (trade, spread) in day.settings {
        take_step(edit model, dora, Move { step: :set_spread(trade, spread), spelling })
        expect dora.get("/trials").body == before
      }

      if day.is_set_first {
        for move in opens { take_step(edit model, dora, move) }
      }

      compare_everything(model, dora)
      take_step(edit model, dora, Move { step: :next_day })
    }
  })
}

// The steps above seldom meet on one bid, so these are all about one.
type Turn = rule(Verdict, delay: Pick) | delete_ruling(Verdict) | correct(delay: Pick)
type Turns = List<Turn> where it.size <= 16

test "the routes agree with the model after any rulings on one bid" (firm: Firm, turns: Turns) {
  set_time_limit(5m)
  with_server(() => {
    dora = log_in("dora")
    var model = Ledger { today: first_day }

    // A job is opened on each of four days, and the first has the bids.
    bids = Map.of(Firm.all, it => (it, DrawnBid { percent: Int(it) + 1, has_odd_cent: false }))
    for number in 0..4 {
      job = DrawnJob { reference: number, trade: :roads, estimate: 0, due: 3, expected: Set() }
      for step in [
        Step.post(job),
        :open(number, 0, if number == 0 { bids } else { Map() }),
        :next_day,
      ] {
        take_step(edit model, dora, Move { step })
      }
    }

    for turn in [Turn.rule(:disqualified, 2)] + turns {
      step: Step = match turn {
        :rule(verdict, delay) => :rule(0, firm, verdict, delay)
        :delete_ruling(verdict) => :delete_ruling(0, firm, verdict)
        :correct(delay) => :open(0, delay, bids)
      }

      take_step(edit model, dora, Move { step })
      compare_everything(model, dora)
    }
  })
}

// In the first of these tests, most rivals have bid against each other, and so can't be joined.
// Here each job has at most two bids.
data DrawnResult { expected: Set<Firm>, bids: List<(Firm, Pick)>, disqualified: Firm }
type DrawnResults = List<DrawnResult> where it.size <= 4 and it.all(job => job.bids.size <= 2)
type Renames = List<(Firm, Firm, Spelling)> where it.size <= 4

test "the routes agree with the model after any renames" (results: DrawnResults, renames: Renames) {
  set_time_limit(5m)
  with_server(() => {
    dora = log_in("dora")
    var model = Ledger { today: first_day }
    for number, DrawnResult { expected, bids, disqualified } in results {
      at = Pick(number)
      offers = Map.of(bids, ((firm, percent)) => (firm, DrawnBid { percent, has_odd_cent: false }))
      for step in [
        Step.post(DrawnJob { reference: at, trade: :roads, estimate: 0, due: at, expected }),
        :open(at, 0, offers),
        :rule(at, disqualified, :disqualified, 0),
      ] {
        take_step(edit model, dora, Move { step })
      }
    }

    for (from, to, spelling) in renames {
      take_step(edit model, dora, Move { step: :rename(from, to), spelling })
      compare_everything(model, dora)
    }
  })
}
