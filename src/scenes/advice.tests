// Advice on a job, whether or not it has been posted.
import server/scenarios { wait }
import ./histories { close_prices, wide_prices }
import ./replies { gist_of, items_of }
import ./requests {
  add_job, add_result, disqualify, hire, log_in, opening, reinstate, roads_advice, tender,
}
import ../main { with_server }
import ../model/moves { Firm }

with scenarios

test "advice follows each result and disqualification as soon as it's posted" {
  with_server(() => {
    (cleo, esme) = (hire("cleo", "clerk"), hire("esme", "estimator"))
    path = "/advice?job_type=Roads&estimate=200000"
    expect esme.get(path).body
      == `{"spread":0.00,"results":0,"effective_results":0.00,"unknown_rivals":[],`
        + `"best":null,"curve":[]}`

    job = add_result(cleo, "T1", "2027-03-01", [("Acme", "104000"), ("Birch", "112000")])
    advice = esme.get(path)
    expect advice.int_at("curve.size") == 61 and advice.json_at("curve.60.markup") == "30.00"
    expect advice.json_at("best")
      == `{"markup":3.50,"price":207000.00,"chance":1.0000,"expected_profit":7000.00}`
    expect esme.get("{path}&rival=birch").json_at("best.markup") == "11.50"

    _ = disqualify(cleo, job, "Acme", "2027-03-01")
    expect esme.get(path).json_at("best.markup") == "11.50"
    expect esme.get("{path}&min_markup=11&max_markup=13&step=0.01").json_at("best.markup")
      == "11.99"
  })
}

test "a posted job is advised on against its expected rivals, from before its bids were due" {
  with_server(() => {
    dora = log_in("dora")
    _ = add_result(dora, "T1", "2027-02-01", [("Acme", "104000"), ("Birch", "112000")])
    _ = add_result(dora, "T2", "2027-02-10", [("Birch", "101000")])
    job = add_job(dora, tender("T3", "2027-02-10", expected: ["Birch"]))
    advice = dora.get("{job}/advice")
    expect advice.int_at("results") == 1 and advice.json_at("best.markup") == "11.50"

    far_off = dora.get("{add_job(dora, tender("T4", "9999-12-31"))}/advice")
    expect far_off.body == dora.get("/advice?job_type=roads&estimate=100000").body
  })
}

test "a bad range of markups, or a rival who is named twice, is refused" {
  with_server(() => {
    (dora, path) = (log_in("dora"), "/advice?job_type=roads&estimate=1")
    for bad in ["step=0", "step=0.09", "min_markup=31", "max_markup=101", "rival=a&rival=A"] {
      expect dora.get("{path}&{bad}").status() == 400
    }

    expect dora.get("{path}&min_markup=-50&max_markup=100").status() == 200
  })
}

test "one mistyped price takes the best markup to the top of the range, until it's corrected" {
  with_server(() => {
    (dora, day, usual) = (log_in("dora"), "2026-03-02", [("Acme", "110000")])
    for reference in ["A", "B"] { _ = add_result(dora, reference, day, usual) }
    expect dora.get(roads_advice).json_at("best.markup") == "9.50"

    mistyped = add_result(dora, "C", day, [("Acme", "1100000")])
    expect dora.get(roads_advice).json_at("best")
      == `{"markup":30.00,"price":130000.00,"chance":0.3333,"expected_profit":9999.00}`
    expect dora.get("{roads_advice}&max_markup=40").json_at("best")
      == `{"markup":40.00,"price":140000.00,"chance":0.3333,"expected_profit":13332.00}`
    expect dora.get("/rivals/Acme").json_at("records.0.highest_ratio") == "11.0000"

    expect dora.put("{mistyped}/opening", opening(day, usual)).status() == 200
    expect dora.get(roads_advice).json_at("best.markup") == "9.50"
  })
}

test "results that are over 20 years old count alike" {
  with_server(() => {
    dora = log_in("dora")
    _ = add_result(dora, "A", "2003-03-03", [("Acme", "120000")])
    _ = add_result(dora, "B", "2004-03-02", [("Acme", "105000")])
    advice = dora.get(roads_advice)
    expect gist_of(advice) == "19.50 0.5000 2" and advice.json_at("effective_results") == "0.00"
  })
}

test "advice says that it has no prices for a misspelt rival, and takes them for a newcomer" {
  with_server(() => {
    dora = log_in("dora")
    _ = add_result(dora, "A", "2026-03-02", wide_prices)
    misspelt = dora.get("{roads_advice}&rival=Acmee")
    expect misspelt.json_at("unknown_rivals") == `["Acmee"]`
    expect gist_of(misspelt) == "19.50 0.5000 1"

    for named in ["&rival=ACME", ""] {
      known = dora.get("{roads_advice}{named}")
      expect known.json_at("unknown_rivals") == "[]" and known.json_at("best.markup") == "9.50"
    }

    schools = dora.get("/advice?job_type=schools&estimate=100000&rival=Acme")
    expect schools.json_at("unknown_rivals") == `["Acme"]` and schools.json_at("curve") == "[]"
    expect dora.get("{roads_advice}&rival=+New++Firm+").json_at("unknown_rivals") == `["New Firm"]`
  })
}

test "a rival is unknown if the advice uses none of their prices, even if they have bid" {
  with_server(() => {
    dora = log_in("dora")
    first = add_result(dora, "A", "2026-03-02", wide_prices)
    expect disqualify(dora, first, "Birch", "2026-04-10").status() == 200
    _ = add_result(dora, "B", "2026-03-02", [("Cole", "105000")], job_type: "schools")
    job = add_job(dora, tender("C", "2026-04-01", expected: ["Birch", "Dunn"]))
    expect dora.put("{job}/opening", opening("2026-04-01", [("Dunn", "111000")])).status() == 200

    advice = dora.get("{roads_advice}&rival=cole&rival=Acme&rival=Birch&rival=Dunn")
    expect advice.json_at("unknown_rivals") == `["cole","Birch"]`
    expect dora.get("{job}/advice").json_at("unknown_rivals") == `["Dunn"]`
  })
}

test "a disqualification on the day that a job is due changes the advice on that job" {
  with_server(() => {
    dora = log_in("dora")
    past = add_result(dora, "T1", "2027-02-20", [("Acme", "104000"), ("Birch", "112000")])
    advice = "{add_job(dora, tender("T2", "2027-03-01"))}/advice"
    expect dora.get(advice).json_at("best.markup") == "3.50"
    expect disqualify(dora, past, "Acme", "2027-03-01").status() == 200
    expect dora.get(advice).json_at("best.markup") == "11.50"
  })
}

type Zone = Int where -12 <= it <= 14
type Hour = Int where 0 <= it <= 23

test "in any time zone, a job's advice has its due day's news until its bids are opened" (
  zone: Zone,
  hour: Hour,
) {
  with_server(() => {
    (dora, due) = (log_in("dora"), "2027-03-02")
    past = add_result(dora, "T1", "2027-02-20", [("Acme", "104000"), ("Birch", "112000")])
    job = add_job(dora, tender("T2", due))

    // The server starts at 09:00 UTC on the day before, so it's now `hour` on the firm's clocks.
    wait(1h * (15 + hour - zone))
    expect disqualify(dora, past, "Acme", due).status() == 200
    _ = add_result(dora, "T3", due, [("Birch", "112000")])
    advice = dora.get("{job}/advice")
    expect advice.int_at("results") == 2 and advice.json_at("best.markup") == "11.50"
    expect advice.body == dora.get("/advice?job_type=roads&estimate=100000").body

    expect dora.put("{job}/opening", opening(due, [("Birch", "120000")])).status() == 200
    in_hindsight = dora.get("{job}/advice")
    expect in_hindsight.int_at("results") == 1 and in_hindsight.json_at("best.markup") == "3.50"
  })
}

test "advice has every result and disqualification, if the server's clock is set back" {
  with_server(() => {
    dora = log_in("dora")
    past = add_result(dora, "A", "2027-02-20", close_prices)
    expect disqualify(dora, past, "Acme", "2027-03-01").status() == 200
    paths = ["{add_job(dora, tender("B", "2027-03-15"))}/advice", roads_advice]
    trials = dora.get("/trials").body

    (days_back, effective) = each((0, "0.99"), (1, "0.99"), (21, "1.00"))
    scenarios.move_clock(-24h * days_back)
    for path in paths {
      advice = dora.get(path)
      expect gist_of(advice) == "13.50 1.0000 1"
      expect advice.json_at("effective_results") == effective
    }

    expect dora.get("/trials").body == trials
  })
}

test "advice has a reinstated bid, if the server's clock is set back" {
  with_server(() => {
    dora = log_in("dora")
    past = add_result(dora, "A", "2027-02-20", close_prices)
    expect disqualify(dora, past, "Acme", "2027-02-22").status() == 200
    expect reinstate(dora, past, "Acme", "2027-03-01").status() == 200
    paths = ["{add_job(dora, tender("B", "2027-03-15"))}/advice", roads_advice]

    scenarios.move_clock(-24h * each(0, 1))
    for path in paths { expect gist_of(dora.get(path)) == "3.50 1.0000 1" }
  })
}

test "README.md's example gets the advice that it shows" {
  with_server(() => {
    dora = log_in("dora")
    prices = [("us", "106000"), ("Acme", "98000"), ("Birch", "110000")]
    job = add_result(dora, "T-1", "2026-11-02", prices)
    expect disqualify(dora, job, "Acme", "2026-11-09").status() == 200

    advice =
      dora.get("/advice?job_type=roads&estimate=180000&min_markup=4&max_markup=12&step=4&spread=4")
    best = `{"markup":8.00,"price":194400.00,"chance":0.7500,"expected_profit":10800.00}`
    expect advice.json_at("best") == best
    expect items_of(advice, "curve") == [
      `{"markup":4.00,"price":187200.00,"chance":1.0000,"expected_profit":7200.00}`,
      best,
      `{"markup":12.00,"price":201600.00,"chance":0.2500,"expected_profit":5400.00}`,
    ]
    expect dora.get("/gaps").json_at("totals.left_by_us") == "4000.00"
  })
}
