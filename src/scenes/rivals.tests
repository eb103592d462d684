// The list of rivals, and each one's record.
import server/scenarios { anonymous }
import ./requests { add_result, disqualify, hire }
import ../main { with_server }

with scenarios

test "a rival's record is kept by job type and size, and last year's bid counts for half" {
  with_server(() => {
    (cleo, esme) = (hire("cleo", "clerk"), hire("esme", "estimator"))
    _ = add_result(cleo, "T1", "2027-03-01", [("Acme", "110000"), ("Birch", "1")])
    _ = add_result(cleo, "T2", "2026-03-01", [("ACME", "140000"), ("us", "1")])
    _ = disqualify(
      cleo,
      add_result(cleo, "T3", "2027-01-01", [("Acme", "5")]),
      "Acme",
      "2027-01-01",
    )
    _ = add_result(
      cleo,
      "T4",
      "2027-03-01",
      [("Acme", "100000000000")],
      "0.01",
      job_type: "Schools",
    )
    _ = add_result(cleo, "T5", "2027-03-01", [("Acme", "400000")], estimate: "300000")

    acme = esme.get("/rivals/acme")
    expect acme.text_at("name") == "Acme" and acme.int_at("records.size") == 3
    expect acme.json_at("records.0")
      == `{"job_type":"roads","size":"small",`
        + `"last_opened_on":"2027-03-01","valid_bids":2,"disqualified_bids":1,"effective_bids":1.50,`
        + `"mean_ratio":1.2000,"lowest_ratio":1.1000,"highest_ratio":1.4000}`
    expect acme.text_at("records.1.size") == "medium"
      and acme.json_at("records.1.mean_ratio") == "1.3333"
    expect acme.json_at("records.2.mean_ratio") == "10000000000000.0000"
    expect esme.get("/rivals/nobody").status() == 404

    first = esme.get("/rivals?limit=1")
    expect first.json_at("rivals") == `[{"name":"Acme","bids":5}]`
    second = esme.get("/rivals?limit=1&cursor={first.text_at("next")}")
    expect second.body == `{"rivals":[{"name":"Birch","bids":1}],"next":null}`
  })
}

test "a clerk can list the rivals, but can't see their records" {
  with_server(() => {
    cleo = hire("cleo", "clerk")
    _ = add_result(cleo, "T1", "2027-03-01", [("Acme", "110000")])
    expect cleo.get("/rivals").json_at("rivals") == `[{"name":"Acme","bids":1}]`
    expect cleo.get("/rivals/Acme").status() == 403
    expect anonymous().get("/rivals").status() == 401
  })
}
