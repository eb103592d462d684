// Trials of the advice on past jobs, and the track record that adds them up.
import json
import server/scenarios { TestClient, wait }
import ./histories { add_first_result, add_tried_result }
import ./requests { add_job, add_result, disqualify, hire, log_in, opening, tender }
import ../main { with_server }
import ../model/reports { Band, TrackRecord }

with scenarios

test "a trial is advised by what was public then, and judged by what's known now" {
  with_server(() => {
    dora = log_in("dora")
    first = add_result(dora, "T1", "2027-01-01", [
      ("us", "101000"),
      ("Acme", "104000"),
      ("Birch", "112000"),
    ])
    _ = disqualify(dora, first, "Acme", "2027-01-10")
    _ = add_result(dora, "T2", "2027-01-10", [("us", "102000"), ("Birch", "103500")])
    third = add_result(dora, "T3", "2027-01-11", [
      ("us", "120000"),
      ("Acme", "90000"),
      ("Birch", "115000"),
    ])
    _ = disqualify(dora, third, "Acme", "2027-02-01")
    _ = add_job(dora, tender("unopened", "2027-01-12"))

    report = dora.get("/trials")
    expect report.int_at("trials.size") == 3

    // T3 knows that Acme was thrown out of T1, and wins once Acme is thrown out of T3 too.
    expect report.json_at("trials.0.best.markup") == "11.50"
    expect report.json_at("trials.0.advised")
      == `{"price":111500.00,"outcome":"won","profit":11500.00}`
    expect report.json_at("trials.0.actual") == `{"price":120000.00,"outcome":"lost","profit":0.00}`

    // T2 was due on the day of that news, so it still tries to get under Acme.
    expect report.json_at("trials.1.advised")
      == `{"price":103500.00,"outcome":"tied","profit":0.00}`

    // T1 can't learn from itself.
    expect report.int_at("trials.2.results") == 0 and report.json_at("trials.2.best") == "null"
    expect report.text_at("trials.2.advised.outcome") == "no_bid"

    expect report.json_at("page_totals")
      == `{"jobs":2,"expected_wins":1.4969,"expected_profit":9214.35,`
        + `"advised":{"wins":1,"profit":11500.00},"actual":{"wins":1,"profit":2000.00}}`

    // Choosing which jobs to try doesn't change what they learn from.
    expect dora.get("/trials?from=2027-01-11").json_at("trials.0") == report.json_at("trials.0")
  })
}

test "a trial gives the advice that an estimator was really given the night before" {
  with_server(() => {
    dora = log_in("dora")
    var given = List<Text>(), jobs = List<Text>()
    for i in 0..8 {
      given.push(dora.get("/advice?job_type=roads&estimate=100000").json_at("best"))
      wait(24h)
      today = "2027-03-0{i + 2}"
      (acme, birch) = ("{102_000 + i * 3_700 % 9_000}", "{115_000 - i * 900}")
      jobs.push(add_result(dora, "T{i}", today, [("Acme", acme), ("Birch", birch)]))
      if i % 3 == 2 {
        expect disqualify(dora, jobs[i - 2], "Acme", today).status() == 200
      }
    }

    report = dora.get("/trials")
    expect List.filled_by(8, i => report.json_at("trials.{7 - i}.best")) == given
    expect Set.of(given).size > 4
  })
}

test "correcting a job's type, estimate or dates moves it in the advice and the trials" {
  with_server(() => {
    dora = log_in("dora")
    past = add_result(dora, "T1", "2027-01-01", [("Acme", "110000")])
    _ = add_result(dora, "T2", "2027-01-10", [("Acme", "150000")], job_type: "schools")
    (roads, trial) = ("/advice?job_type=roads&estimate=100000", "/trials?job_type=schools&limit=1")
    expect dora.get(roads).json_at("best.markup") == "9.50"
    expect dora.get(trial).int_at("trials.0.results") == 0

    // As a school, it teaches T2, and says nothing more about roads.
    expect dora.put(past, tender("T1", "2027-01-01", job_type: "Schools")).status() == 200
    expect dora.get(roads).int_at("results") == 0
    expect dora.get(trial).json_at("trials.0.best.markup") == "9.50"

    // Against a lower estimate, the same price is a markup of 25%.
    expect dora.put(past, tender("T1", "2027-01-01", "88000", "schools")).status() == 200
    expect dora.get(trial).json_at("trials.0.best.markup") == "24.50"

    // If it was opened on the day that T2 was due, it came too late for T2.
    expect dora.put("{past}/opening", opening("2027-01-10", [("Acme", "110000")])).status() == 200
    expect dora.get(trial).int_at("trials.0.results") == 0

    // If it was due after T2 was opened, it's the one that learns.
    expect dora.put("{past}/opening", opening("2027-01-11", [("Acme", "110000")])).status() == 200
    expect dora.put(past, tender("T1", "2027-01-11", "88000", "schools")).status() == 200
    latest = dora.get(trial)
    expect latest.text_at("trials.0.reference") == "T1" and latest.int_at("trials.0.results") == 1
    expect latest.json_at("trials.0.advised")
      == `{"price":114400.00,"outcome":"lost","profit":0.00}`
  })
}

fn track_record(reader: TestClient, query: Str = "") -> TrackRecord {
  json.decode<TrackRecord>(reader.get("/track-record?{query}").body)
}

test "the track record shows how each spread would have done" {
  with_server(() => {
    (dora, esme) = (log_in("dora"), hire("esme", "estimator"))
    _ = (add_first_result(dora), add_tried_result(dora))
    TrackRecord { complete, spreads } = track_record(esme)
    expect complete and spreads.map(it => it.spread) == [0, 2, 4, 6, 8]
    expect spreads.all(
      it => it.totals.jobs == 1 and it.totals.actual == reports.Score { wins: 1, profit: 7_500 }
    )
    expect spreads.map(it => it.totals.expected_wins) == [1, 1, 0.875, 0.6667, 0.5625]
    expect spreads.map(it => it.totals.advised.wins) == [0, 0, 1, 0, 0]
    expect spreads.flat_map(it => it.bands.filter(band => band.jobs > 0).map(band => band.from))
      == [0.8, 0.8, 0.8, 0.6, 0.4]

    on_edge = track_record(esme, "spread=5&min_markup=7&max_markup=7").spreads[0]
    expect on_edge.bands.map(band => band.jobs) == [0, 0, 0, 0, 1]
    expect on_edge.bands[4] == Band { from: 0.8, jobs: 1, expected_wins: 0.8, wins: 1 }

    no_best = track_record(esme, "spread=5&max_markup=0").spreads[0]
    expect no_best.totals.jobs == 1 and no_best.bands.all(band => band.jobs == 0)

    nothing = spreads.map(it => reports.spread_record(it.spread, []))
    expect track_record(esme, "job_type=schools")
      == TrackRecord { complete: true, spreads: nothing }
  })
}

test "the track record takes up to six different spreads, in any order" {
  with_server(() => {
    (dora, six) = (log_in("dora"), "spread=20&spread=0.01&spread=10&spread=9&spread=0&spread=4")
    expect track_record(dora, six).spreads.map(it => it.spread) == [0, 0.01, 4, 9, 10, 20]
    for bad in [
      "{six}&spread=5",
      "spread=4&spread=2&spread=4.00",
      "spread=4&spread=",
      "step=0.09",
      "from=2026-01-02&to=2026-01-01",
    ] {
      expect dora.get("/track-record?{bad}").status() == 400
    }
  })
}

test "the totals include a job that the firm didn't bid on" {
  with_server(() => {
    dora = log_in("dora")
    _ = add_result(dora, "A", "2026-03-02", [("Acme", "110000")])
    _ = add_result(dora, "B", "2026-04-01", [("us", "109900"), ("Acme", "110000")])
    _ = add_result(dora, "C", "2026-05-04", [("Acme", "110000")])
    trials = dora.get("/trials")
    expect trials.text_at("trials.0.reference") == "C"
    expect trials.text_at("trials.0.actual.outcome") == "no_bid"

    of_page = json.decode<reports.TrialTotals>(trials.json_at("page_totals"))
    for totals in [of_page, track_record(dora, "spread=0").spreads[0].totals] {
      expect totals.jobs == 2
      expect totals.advised == reports.Score { wins: 2, profit: 19_000 }
      expect totals.actual == reports.Score { wins: 1, profit: 9_900 }
    }
  })
}
