// What a spread does to the advice and the trials, and how directors set the firm's.
import json
import tasks
import server/scenarios { TestClient, kill, start, wait }
import ./histories { add_first_result, add_tried_result }
import ./replies { chance_at, items_of, no_settings }
import ./requests {
  add_job, add_result, disqualify, hire, log_in, pages_of, roads_advice, set_spread, tender,
}
import ../main { with_server }
import ../model/ledger { Cash }
import ../model/reports { TrialRow }

with scenarios

test "with a spread, one result doesn't promise a sure win" {
  with_server(() => {
    dora = log_in("dora")
    job = add_first_result(dora)
    spread = dora.get("{roads_advice}&spread=4")
    asked: List<Cash> = [6, 8, 10, 13.5, 14]
    expect asked.filter_map(markup => chance_at(spread, markup)) == [1, 0.75, 0.5, 0.0625, 0]
    expect spread.json_at("spread") == "4.00"
    expect spread.json_at("best")
      == `{"markup":7.00,"price":107000.00,"chance":0.8750,"expected_profit":6125.00}`

    sharp = dora.get(roads_advice)
    expect sharp.json_at("spread") == "0.00" and sharp.json_at("best.markup") == "9.50"
    expect chance_at(sharp, 9.5) == 1 and chance_at(sharp, 10) == 0

    expect disqualify(dora, job, "Acme", "2025-03-09").status() == 200
    without_acme = dora.get("{roads_advice}&spread=4")
    expect chance_at(without_acme, 10) == 1 and chance_at(without_acme, 14) == 0.5
    expect without_acme.json_at("best.markup") == "10.00"
  })
}

test "a spread applies to a named rival's prices and to the market's" {
  with_server(() => {
    dora = log_in("dora")
    _ = add_first_result(dora)
    fields: List<List<Text>> = [["Birch"], ["Acme"], ["Acme", "Birch"]]
    chances = fields.filter_map(expected => {
      job = add_job(dora, tender("B", "2026-03-02", expected: expected))
      advice = dora.get("{job}/advice?spread=4")
      expect dora.delete(job).status() == 204
      chance_at(advice, 12)
    })

    expect chances == [0.55, 0.45, 0.3289]
  })
}

// The spread and the best markup in the latest trial, and how that fared.
fn latest_trial(reader: TestClient, query: Str = "") -> Text {
  report = reader.get("/trials?{query}")
  ["spread", "best.markup", "advised.outcome", "advised.profit"]
    .map(field => report.json_at("trials.0.{field}"))
    .join(" ")
}

test "a trial is advised with a spread, and still judged against the real prices" {
  with_server(() => {
    dora = log_in("dora")
    _ = (add_first_result(dora), add_tried_result(dora))
    expect latest_trial(dora) == `0.00 9.50 "lost" 0.00`
    expect latest_trial(dora, "spread=4") == `4.00 7.00 "won" 7000.00`
    expect latest_trial(dora, "spread=2") == `2.00 8.00 "tied" 0.00`
  })
}

const bad_spreads = ["-1", "20.01", "1.005", "wide", "", "4&spread=4.00"]

test "a spread is from 0 to 20, with at most two places" {
  with_server(() => {
    dora = log_in("dora")
    for path in [
      "{roads_advice}&",
      "{add_first_result(dora)}/advice?",
      "/trials?",
      "/track-record?",
    ] {
      for bad in bad_spreads { expect dora.get("{path}spread={bad}").status() == 400 }
      for good in ["0", "0.01", "20"] { expect dora.get("{path}spread={good}").status() == 200 }
    }
  })
}

test "a day's second setting replaces its first, and earlier days' are kept" {
  with_server(() => {
    (dora, esme) = (log_in("dora"), hire("esme", "estimator"))
    expect set_spread(dora, "roads", "6").status() == 200
    first = set_spread(dora, "ROADS", "4").body
    expect first == `{"job_type":"ROADS","spread":4.00,"set_on":"2027-03-01"}`
    expect esme.get("/spreads").json_at("spreads") == "[{first}]"

    wait(24h)
    second = set_spread(dora, "bridges", "20").body
    wait(24h)
    third = set_spread(dora, "ro\u{ad}ads", "0").body
    expect pages_of(esme, "/spreads?").map(page => items_of(page, "spreads"))
      == [[third, second], [first]]
    expect items_of(esme.get("/spreads?job_type=Roads"), "spreads") == [third, first]
    expect esme.get("/spreads?job_type=schools").body == no_settings
  })
}

test "a setting needs a director and a good spread, and can't be given a date" {
  with_server(() => {
    (dora, cleo, esme) = (log_in("dora"), hire("cleo", "clerk"), hire("esme", "estimator"))
    for bad in ["-1", "20.01", "1.005", "null", `"wide"`, `4,"set_on":"2027-03-01"`] {
      expect set_spread(dora, "roads", bad).status() == 400
    }

    expect set_spread(dora, "\u{200b}", "4").status() == 400
    for other in [cleo, esme] { expect set_spread(other, "roads", "4").status() == 403 }
    for path in ["/spreads", "/track-record"] { expect cleo.get(path).status() == 403 }
    expect dora.delete("/spreads").status() == 405
    expect dora.get("/spreads").body == no_settings
  })
}

test "when two directors set a spread at once, one setting is kept" {
  with_server(() => {
    directors = [log_in("dora"), hire("dina", "director")]
    replies = simulate(
      only: [],
      () => tasks.map_index(2, i => set_spread(directors[i], "roads", "{i + 1}")),
    )
    [kept] = items_of(directors[0].get("/spreads"), "spreads") else panic("there isn't just one")
    expect replies.all(reply => reply.status() == 200) and replies.any(reply => reply.body == kept)
  })
}

test "whatever fails, an acknowledged setting is kept" {
  with_server(() => {
    dora = log_in("dora")
    reply = simulate(() => set_spread(dora, "roads", "4"))
    if reply.end is :status(200) {
      expect items_of(dora.get("/spreads"), "spreads") == [reply.body]
    }
  })
}

test "the firm's spread applies from now on, unless a request has its own" {
  with_server(() => {
    dora = log_in("dora")
    (_, past) = (add_first_result(dora), add_tried_result(dora))
    (next_week, due_today) =
      (add_job(dora, tender("C", "2027-03-08")), add_job(dora, tender("D", "2027-03-01")))
    missed = add_job(dora, tender("E", "2027-02-01"))
    expect set_spread(dora, "roads", "6").status() == 200
    expect set_spread(dora, "ROADS", "4").status() == 200

    for is_restarted in [false, true] {
      if is_restarted {
        kill()
        start([])
      }

      expect dora.get("/spreads").json_at("spreads")
        == `[{"job_type":"ROADS","spread":4.00,"set_on":"2027-03-01"}]`
      for path in ["{roads_advice}&", "{next_week}/advice?", "{due_today}/advice?"] {
        expect dora.get(path).json_at("spread") == "4.00"
        expect dora.get("{path}spread=0").json_at("spread") == "0.00"
      }

      expect dora.get("/advice?job_type=schools&estimate=100000").json_at("spread") == "0.00"
      expect latest_trial(dora) == `0.00 9.50 "lost" 0.00`
      advice = dora.get("{past}/advice")
      expect advice.json_at("spread") == "0.00" and advice.json_at("best.markup") == "9.50"
      expect dora.get("{missed}/advice").json_at("spread") == "0.00"
    }
  })
}

fn tried_spreads(reader: TestClient, query: Str = "") -> List<Cash> {
  json.decode<List<TrialRow>>(reader.get("/trials?{query}").json_at("trials"))
    .reversed()
    .map(row => row.spread)
}

test "a trial uses the last spread that was set before its due day" {
  with_server(() => {
    dora = log_in("dora")
    for day in 1..=4 {
      if day % 2 == 1 {
        expect set_spread(dora, "roads", "{5 - day}").status() == 200
      }

      _ = add_result(dora, "T{day}", "2027-03-0{day}", [("Acme", "110000")])
      wait(24h)
    }

    expect tried_spreads(dora) == [0, 4, 4, 2] and tried_spreads(dora, "spread=0") == [0, 0, 0, 0]
    listed = json.decode<List<ledger.Setting>>(dora.get("/spreads").json_at("spreads"))
    expect listed.map(setting => setting.spread) == [2, 4]
  })
}

test "a setting isn't backdated, and changes no trial, if the server's clock is set back" {
  with_server(() => {
    dora = log_in("dora")
    _ = add_first_result(dora)
    expect set_spread(dora, "roads", "4").status() == 200
    wait(24h)
    _ = add_result(dora, "B", "2027-03-02", [("Acme", "108000")])
    _ = add_job(dora, tender("unopened", "2027-03-09"))
    expect set_spread(dora, "schools", "6").status() == 200
    before = dora.get("/trials").body

    scenarios.move_clock(-24h)
    for job_type in ["roads", "schools"] {
      expect set_spread(dora, job_type, "2").text_at("set_on") == "2027-03-02"
      expect dora.get("/advice?job_type={job_type}&estimate=1").json_at("spread") == "2.00"
    }

    expect dora.get("/trials").body == before
    expect set_spread(dora, "bridges", "2").text_at("set_on") == "2027-03-01"
  })
}
