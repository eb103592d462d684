// Renaming a rival on every job at once.
import json
import tasks
import server/scenarios { TestClient, kill, start }
import ./histories { add_dispute, add_first_result, expect_acme_is_back }
import ./replies { expect_refusal }
import ./requests {
  add_job, add_result, disqualify, hire, log_in, opening, reinstate, rename, roads_advice, tender,
}
import ../main { with_server }
import ../model/reports

with scenarios

// Posts the three jobs that the tests of renaming start from, and returns their paths.
fn add_split_record(clerk: TestClient) -> (Text, Text, Text) {
  a = add_first_result(clerk)
  b = add_result(clerk, "B", "2025-03-02", [("Acme Ltd", "104000"), ("Birch", "112000")])
  c = add_job(clerk, tender("C", "2026-03-02", expected: ["Acme"]))
  expect clerk.put("{c}/opening", opening("2026-03-02", [("Cole", "111000")])).status() == 200
  (a, b, c)
}

// Each rival, and their number of bids.
fn listed_rivals(reader: TestClient) -> Text {
  rivals = json.decode<List<reports.Rival>>(reader.get("/rivals").json_at("rivals"))
  rivals.map(rival => "{rival.name} {rival.bids}").join(", ")
}

test "a rename joins two rivals' records, and survives a restart" {
  with_server(() => {
    (cleo, esme) = (hire("cleo", "clerk"), hire("esme", "estimator"))
    _ = add_split_record(cleo)
    expect listed_rivals(cleo) == "Acme 1, Acme Ltd 1, Birch 2, Cole 1"
    renamed = rename(cleo, "ACME  LTD", "Acme")
    expect renamed.status() == 200 and renamed.body == `{"jobs":1}`

    if each(false, true) {
      kill()
      start([])
    }

    expect listed_rivals(cleo) == "Acme 2, Birch 2, Cole 1"
    acme = esme.get("/rivals/Acme")
    expect acme.int_at("records.0.valid_bids") == 2
    expect acme.json_at("records.0.lowest_ratio") == "1.0400"
    expect acme.json_at("records.0.highest_ratio") == "1.1000"
    expect esme.get("/rivals/Acme%20Ltd").status() == 404
  })
}

const joined_best = `{"markup":9.50,"price":109500.00,"chance":0.6667,"expected_profit":6333.65}`

test "a rename reaches the trials and the gaps" {
  with_server(() => {
    dora = log_in("dora")
    _ = add_split_record(dora)
    split = dora.get("/trials")
    expect split.json_at("trials.0.best.markup") == "9.50"
    expect split.json_at("trials.0.best.chance") == "0.8000"

    expect rename(dora, "Acme Ltd", "Acme").status() == 200
    expect dora.get("/trials").json_at("trials.0.best") == joined_best
    gaps = dora.get("/gaps")
    expect gaps.text_at("gaps.1.reference") == "B" and gaps.json_at("gaps.1.gap") == "8000.00"
    expect gaps.text_at("gaps.1.winner.rival") == "Acme"
  })
}

test "a rename reaches expected rivals too" {
  with_server(() => {
    dora = log_in("dora")
    (a, _, c) = add_split_record(dora)
    expect rename(dora, "Acme", " Acme  Ltd ").int_at("jobs") == 2
    expect dora.get(a).text_at("opening.rival_bids.0.rival") == "Acme Ltd"
    expect dora.get(c).json_at("expected_rivals") == `["Acme Ltd"]`
    expect dora.get("/trials").json_at("trials.0.best") == joined_best
  })
}

test "a rename can mend capitals or give a new name, and then changes no chance or gap" {
  with_server(() => {
    dora = log_in("dora")
    _ = add_split_record(dora)
    paths = ["/jobs", "/trials", "/gaps", roads_advice]
    before = paths.map(path => dora.get(path).body)
    for (from, to) in [("birch", "BIRCH"), ("BIRCH", "BIRCH"), ("BIRCH", "Birch/Dunn JV")] {
      expect rename(dora, from, to).int_at("jobs") == 2
      expect paths.map(path => dora.get(path).body) == before.map(it => it.replace("Birch", to))
    }
  })
}

test "a rename isn't remembered" {
  with_server(() => {
    cleo = hire("cleo", "clerk")
    _ = add_split_record(cleo)
    expect rename(cleo, "Acme Ltd", "Acme").status() == 200
    expect rename(cleo, "Acme Ltd", "Acme").status() == 404
    _ = add_result(cleo, "D", "2026-04-01", [("Acme Ltd", "120000")])
    expect listed_rivals(cleo) == "Acme 2, Acme Ltd 1, Birch 2, Cole 1"
  })
}

test "a correction from an old copy undoes a rename, and drops what it leaves out" {
  with_server(() => {
    (dora, day) = (log_in("dora"), "2026-03-02")
    job = add_job(dora, tender("A", day, expected: ["Fox"]))
    prices = [("us", "105000"), ("Fox", "110000")]
    expect dora.put("{job}/opening", opening(day, prices)).status() == 200
    expect rename(dora, "Fox", "Fox plc").int_at("jobs") == 1

    old_copy = `{"opened_on":"2026-03-02","rival_bids":[{"rival":"Fox","price":111000}]}`
    reopened = dora.put("{job}/opening", old_copy)
    expect reopened.json_at("opening.rival_bids") == `[{"rival":"Fox","price":111000.00}]`
    expect reopened.json_at("opening.our_bid") == "null"
    expect reopened.json_at("expected_rivals") == `["Fox plc"]`
    expect dora.get("/rivals/Fox%20plc").status() == 404

    corrected = dora.put(job, tender("A", day))
    expect corrected.json_at("expected_rivals") == "[]"
    expect corrected.json_at("opening") == reopened.json_at("opening")
  })
}

test "a rename needs a clerk, a rival that a job has, and a name that an opening would accept" {
  with_server(() => {
    (cleo, esme) = (hire("cleo", "clerk"), hire("esme", "estimator"))
    _ = add_split_record(cleo)
    before = cleo.get("/jobs").body
    for from in ["Nobody", "..", "x".repeat(201)] {
      expect_refusal(rename(cleo, from, "Acme"), "404 not_found")
    }

    expect rename(cleo, "", "Acme").status() == 400
    expect cleo.post("/rename-rival", `{"to":"Acme"}`).status() == 400
    expect cleo.post("/rename-rival", `{"from":"Acme"}`).status() == 400
    for to in ["", " ", "..", "A/./S", "A\u{2}", "\u{fffd}", "x".repeat(201)] {
      expect rename(cleo, "Acme", to).status() == 400
    }

    expect rename(esme, "Acme Ltd", "Acme").status() == 403
    expect cleo.get("/jobs").body == before
    expect rename(cleo, "Acme", "x".repeat(200)).status() == 200
  })
}

test "a rival who has only been expected can be renamed, even from a name that couldn't bid" {
  with_server(() => {
    cleo = hire("cleo", "clerk")
    job = add_job(cleo, tender("A", "2027-04-01", expected: ["..", "Birch", "Acme"]))
    expect rename(cleo, "..", "Acme").int_at("jobs") == 1
    expect cleo.get(job).json_at("expected_rivals") == `["Acme","Birch"]`
  })
}

test "a renamed bid keeps its rulings, and is ruled on by its new name" {
  with_server(() => {
    dora = log_in("dora")
    job = add_dispute(dora)
    before = dora.get(job).body
    expect rename(dora, "Acme", "Acme Ltd").int_at("jobs") == 1
    expect dora.get(job).body == before.replace("Acme", "Acme Ltd")
    expect reinstate(dora, job, "Acme", "2026-05-04").status() == 404
    expect reinstate(dora, job, "Acme Ltd", "2026-05-04").status() == 200
    expect rename(dora, "Acme Ltd", "Acme").int_at("jobs") == 1
    expect_acme_is_back(dora, job)
  })
}

test "no job is renamed while both rivals have a bid on one" {
  with_server(() => {
    cleo = hire("cleo", "clerk")
    _ = add_split_record(cleo)
    both = add_result(cleo, "D", "2026-04-01", [("Acme", "120000"), ("Acme Ltd", "120000")])
    before = cleo.get("/jobs").body
    refused = rename(cleo, "Acme Ltd", "Acme")
    expect_refusal(refused, "409 both_bid")
    expect "/jobs/{refused.text_at("job")}" == both and cleo.get("/jobs").body == before

    corrected = opening("2026-04-01", [("Acme Ltd", "120000")])
    expect cleo.put("{both}/opening", corrected).status() == 200
    expect rename(cleo, "Acme Ltd", "Acme").int_at("jobs") == 2
  })
}

test "whatever fails, a rename happens on all of its jobs or on none" {
  with_server(() => {
    dora = log_in("dora")
    _ = add_split_record(dora)
    before = dora.get("/jobs").body
    after = before.replace(`"Acme"`, `"Dunn"`)
    keyed = dora.with_header("idempotency-key", "once")
    reply = simulate(() => rename(keyed, "Acme", "Dunn"))
    now = dora.get("/jobs").body
    expect now == after or (now == before and reply.end is not :status(200))

    expect rename(keyed, "Acme", "Dunn").body == `{"jobs":2}`
    scenarios.power_loss()
    start([])
    expect dora.get("/jobs").body == after
  })
}

test "of two renames that arrive together, one gets every job" {
  with_server(() => {
    (dora, wanted) = (log_in("dora"), ["Dunn", "Eyre"])
    _ = add_split_record(dora)
    before = dora.get("/jobs").body
    statuses =
      simulate(only: [], () => tasks.map_index(2, i => rename(dora, "Birch", wanted[i]).status()))
    expect statuses.sorted() == [200, 404]
    expect dora.get("/jobs").body
      == before.replace("Birch", wanted[if statuses[0] == 200 { 0 } else { 1 }])
  })
}

test "a rename takes effect wholly before or after a ruling or an opening that arrives with it" {
  with_server(() => {
    dora = log_in("dora")
    (_, b, c) = add_split_record(dora)
    both = opening("2026-03-02", [("Acme", "111000"), ("Acme Ltd", "112000")])
    [renamed, ruled, opened] = simulate(only: [], () => tasks.map_index(3, i => match i {
      0 => rename(dora, "Acme Ltd", "Acme").status()
      1 => disqualify(dora, b, "Acme Ltd", "2025-03-09").status()
      else => dora.put("{c}/opening", both).status()
    })) else panic("there are three")

    expect opened == 200 and (renamed, ruled) is (200, 200) | (200, 404) | (409, 200)
    expect listed_rivals(dora)
      == if renamed == 200 { "Acme 3, Acme Ltd 1, Birch 2" } else { "Acme 2, Acme Ltd 2, Birch 2" }
    expect dora.get(b).json_at("opening.price_to_beat")
      == if ruled == 200 { "112000.00" } else { "104000.00" }
  })
}
