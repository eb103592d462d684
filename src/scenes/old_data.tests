// Starting on data that an earlier release saved.
import json
import server/scenarios { anonymous, start }
import ./replies { chance_at, expect_refusal, no_settings }
import ./requests {
  disqualify, first_cursor, log_in, opening, page_after, reinstate, rename, roads_advice,
  set_spread, tender,
}
import ../main { with_stopped_server }
import ../model/ledger { Cash }
import ../model/reports

with scenarios

// The first release saved this folder. It has these jobs, each of `roads` unless it says otherwise:
// - "T-1". O'Neil bid 104,000 and was disqualified, and O<U+2019>Neil bid 112,000.
// - "T<U+2013>1", of ro<U+00AD>ads, which expected both spellings and Birch. O<U+2019>Neil bid.
// - "<U+200B>", of <U+FEFF>, which expected <U+00AD>. They bid, and the firm was disqualified.
// - "T<U+2013>2", which hasn't been opened.
const first_release = embed "../../test/first_release/"

fn with_old_data(scene: fn()) {
  with_stopped_server(() => {
    for (name, bytes) in first_release { scenarios.write_file("data/{name}", bytes) }
    scene()
  })
}

test "a disqualification that the first release saved is its bid's one ruling" {
  with_old_data(() => {
    start([])
    jobs = log_in("dora").get("/jobs")
    expect jobs.json_at("jobs.3.opening.price_to_beat") == "112000.00"
    expect jobs.json_at("jobs.3.opening.rival_bids.0.rulings")
      == `[{"kind":"disqualified","announced_on":"2026-03-09","reason":"no bond"}]`
    expect jobs.json_at("jobs.1.opening.our_bid.rulings")
      == `[{"kind":"disqualified","announced_on":"2026-05-05","reason":"late"}]`
    expect jobs.json_at("jobs.2.opening.our_bid") == `{"price":106000.00}`
  })
}

test "data from before there were spreads has no settings, and the same chances" {
  with_old_data(() => {
    start([])
    dora = log_in("dora")
    expect dora.get("/spreads").body == no_settings
    advice = dora.get(roads_advice)
    expect advice.json_at("spread") == "0.00"

    // These are what the release before spreads gave.
    asked: List<Cash> = [10, 12, 14, 16]
    expect asked.filter_map(markup => chance_at(advice, markup)) == [1, 0.5197, 0.5197, 0]
    expect set_spread(dora, "roads", "4").status() == 200
  })
}

test "saved bidders who look alike are both kept, and each can be ruled on by the name shown" {
  with_old_data(() => {
    start([])
    dora = log_in("dora")
    job = "/jobs/{dora.get("/jobs").text_at("jobs.3.id")}"
    shown = [("O'Neil", "104000"), ("O\u{2019}Neil (look-alike 2)", "112000")]
    before = dora.get(job).body
    expect dora.put("{job}/opening", opening("2026-03-02", [("us", "106000")] + shown)).body
      == before

    for at, (name, _) in shown {
      bid = "opening.rival_bids.{at}"
      expect disqualify(dora, job, name, "2026-03-09", "late")
          .text_at("{bid}.disqualification.reason")
        == "late"
      expect reinstate(dora, job, name, "2026-04-02").int_at("{bid}.rulings.size") == 2
    }
  })
}

test "saved rivals and types that look alike are joined, and blank ones get a name" {
  with_old_data(() => {
    start([])
    dora = log_in("dora")
    rivals = json.decode<List<reports.Rival>>(dora.get("/rivals").json_at("rivals"))
    expect rivals.map(rival => "{rival.name}: {rival.bids}")
      == ["\u{ad} (blank): 1", "O'Neil: 2", "O\u{2019}Neil (look-alike 2): 1"]
    expect dora.get("/advice?job_type=roads&estimate=100000").int_at("results") == 2
    expect json.decode<List<Text>>(dora.get("/jobs").json_at("jobs.2.expected_rivals"))
      == ["O\u{2019}Neil", "Birch"]

    blank = dora.get("/jobs?job_type=(blank)")
    expect blank.text_at("jobs.0.job_type") == "\u{feff} (blank)"
    expect blank.text_at("jobs.0.expected_rivals.0") == "\u{ad} (blank)"
  })
}

test "saved bidders who look alike can be renamed, but not joined" {
  with_old_data(() => {
    start([])
    (dora, second) = (log_in("dora"), "O'Neil (look-alike 2)")
    expect_refusal(rename(dora, second, "O'Neil"), "409 both_bid")
    expect rename(dora, second, "Dunn").int_at("jobs") == 1
    expect dora.get("/jobs").text_at("jobs.3.opening.rival_bids.1.rival") == "Dunn"
  })
}

test "saved references that look alike are told apart once, whatever fails as the server starts" {
  with_old_data(() => {
    simulate(() => start([]))

    // In some orders of tasks, that returns before the server is listening.
    expect scenarios.becomes_true(10s, () => anonymous().get("/healthz").end is :status(200))
    keys = scenarios.stored_rows("jobs").map(row => {
      copy json.parse(row.value).at("tender").at("reference").at("key").text()
    })

    expect keys == ["t-1", "t-1 (look-alike 2)", "(blank)", "t-2"]

    // Another start changes no name. It adds Dora, if a full disk kept her out.
    start([])
    dora = log_in("dora")
    jobs = dora.get("/jobs")
    expect List.filled_by(4, i => jobs.text_at("jobs.{i}.reference"))
      == ["T\u{2013}2", "\u{200b} (blank)", "T\u{2013}1 (look-alike 2)", "T-1"]
    for taken in ["T-2", "(blank)", "T-1 (look-alike 2)", "T\u{2013}1"] {
      expect_refusal(dora.post("/jobs", tender(taken, "2026-03-02")), "409 reference_taken")
    }
  })
}

// These are the first cursors that the release which added checksums gave for that data.
test "a cursor that an earlier release gave still works" {
  with_old_data(() => {
    start([])
    dora = log_in("dora")
    for (list, cursor) in [
      ("/jobs", "3xIpW6IH6qEGoQGAMDY2NDk5MjNlNTYxMjg3Zjg1MWVkZGRmM2UwMjI2MDk.63a74b23"),
      ("/gaps", "WXQOMaIH6qEFoQSAMDY2NDk5MjNlNTVkNDBhYWEyYWM2NDJkZTMyYmU4OTE.8ffd6a37"),
      ("/trials", "WXQOMaIH6qEFoQSAMDY2NDk5MjNlNTVkNDBhYWEyYWM2NDJkZTMyYmU4OTE.ee0c1fdf"),
      ("/rivals", "28626c616e6b29.ec72932b"),
    ] {
      expect first_cursor(dora, list) == cursor
      expect page_after(dora, list, cursor).status() == 200
    }
  })
}
