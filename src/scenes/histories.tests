// The past results that scenes on several topics start from.
import json
import server/scenarios { TestClient }
import ./requests { add_result, disqualify }
import ../model/reports

pub const wide_prices = [("Acme", "110000"), ("Birch", "120000")]
pub const close_prices = [("Acme", "104000"), ("Birch", "114000")]

// Posts a result for later jobs to learn from, and returns its path.
pub fn add_first_result(clerk: TestClient) -> Text {
  add_result(clerk, "A", "2025-03-02", [("Acme", "110000"), ("Birch", "114000")])
}

// Posts a job that's tried on what the first result taught, and returns its path.
pub fn add_tried_result(clerk: TestClient) -> Text {
  add_result(clerk, "B", "2026-03-02", [("us", "107500"), ("Acme", "108000")])
}

pub const disputed_prices = [("us", "106000"), ("Acme", "104000"), ("Birch", "112000")]

// Posts the disputed job, on which Acme was disqualified on 9 March, and four later jobs that learn
// from it. Returns the disputed job's path.
pub fn add_dispute(clerk: TestClient) -> Text {
  job = add_result(clerk, "A", "2026-03-02", disputed_prices)
  for (reference, day) in [("B", "04-01"), ("C", "05-04"), ("D", "06-01"), ("E", "07-01")] {
    _ = add_result(clerk, reference, "2026-{day}", [])
  }

  expect disqualify(clerk, job, "Acme", "2026-03-09").status() == 200
  job
}

// The best markups in the trials of the four later jobs, earliest first.
pub fn tried_markups(reader: TestClient) -> Text {
  report = reader.get("/trials")
  List.filled_by(4, i => report.json_at("trials.{3 - i}.best.markup")).join(" ")
}

// Who the gaps report says won the disputed job, and who came second.
pub fn disputed_podium(reader: TestClient) -> Text {
  row = json.decode<reports.GapRow>(reader.get("/gaps").json_at("gaps.0"))
  winner = row.winner.rival else "us"
  (second, gap) = (row.runner_up else return "{winner} alone", row.gap else panic("there are two"))
  "{winner}, then {second.rival else "us"} by {gap}"
}

// What the disputed job and the reports say once Acme has won its appeal on 4 May.
pub fn expect_acme_is_back(reader: TestClient, job: Str) {
  expect tried_markups(reader) == "11.50 11.50 3.50 3.50"
  shown = reader.get(job)
  expect shown.json_at("opening.price_to_beat") == "104000.00"
  expect shown.json_at("opening.rival_bids.0")
    == `{"rival":"Acme","price":104000.00,"rulings":[`
      + `{"kind":"disqualified","announced_on":"2026-03-09","reason":"no bond"},`
      + `{"kind":"reinstated","announced_on":"2026-05-04","reason":"appeal"}]}`
  expect disputed_podium(reader) == "Acme, then us by 2000.00"

  record = reader.get("/rivals/Acme")
  expect record.int_at("records.0.valid_bids") == 1
  expect record.int_at("records.0.disqualified_bids") == 0
}
