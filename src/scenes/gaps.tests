// The directors' report of gaps.
import server/scenarios
import ./requests { add_job, add_result, disqualify, hire, log_in, tender }
import ../main { with_server }

with scenarios

test "directors see each gap to the cent, between valid bids only" {
  with_server(() => {
    (dora, cleo) = (log_in("dora"), hire("cleo", "clerk"))
    won = add_result(cleo, "won", "2027-02-05", [
      ("us", "100.10"),
      ("Acme", "90"),
      ("Birch", "100.30"),
    ])
    _ = disqualify(cleo, won, "Acme", "2027-02-06")
    _ = add_result(cleo, "lost", "2027-02-04", [("us", "100000000000"), ("Acme", "0.01")])
    _ = add_result(cleo, "tied", "2027-02-03", [("us", "50"), ("Acme", "50"), ("Birch", "60")])
    sole = add_result(cleo, "sole", "2027-02-02", [("us", "40"), ("Acme", "70")])
    _ = disqualify(cleo, sole, "us", "2027-02-02")
    _ = add_result(cleo, "no bids", "2027-02-01", [])
    _ = add_job(cleo, tender("unopened", "2027-02-01"))

    report = dora.get("/gaps")
    rows = List.filled_by(report.int_at("gaps.size"), i => {
      "{report.text_at("gaps.{i}.our_outcome")} {report.json_at("gaps.{i}.gap")}"
    })

    expect rows == ["won 0.20", "lost 99999999999.99", "tied 0.00", "disqualified null"]
    expect report.json_at("gaps.0.winner") == `{"price":100.10}`
    expect report.json_at("gaps.0.runner_up") == `{"rival":"Birch","price":100.30}`

    totals = `{"jobs":4,"left_by_all":100000000000.19,"our_wins":1,"left_by_us":0.20}`
    expect report.json_at("totals") == totals
      and dora.get("/gaps?limit=1").json_at("totals") == totals
    expect dora.get("/gaps?to=2027-02-03").int_at("totals.jobs") == 2
    expect cleo.get("/gaps").status() == 403
  })
}
