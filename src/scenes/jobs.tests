// Posting, correcting and listing jobs and their openings.
import tasks
import server/scenarios { Reply, TestClient, anonymous, kill, start }
import ./requests { add_job, add_result, disqualify, hire, log_in, opening, tender }
import ../main { with_server }

with scenarios

test "a job is saved once, however its reference is spelled, and survives a crash" {
  with_server(() => {
    dora = log_in("dora")
    expect anonymous().post("/jobs", tender("T 1", "2027-02-01")).status() == 401
    added = dora.post("/jobs", tender("T 1", "2027-02-01", estimate: "1234.5"))
    expect added.status() == 201 and added.json_at("estimate") == "1234.50"

    kill()
    start([])
    expect dora.post("/jobs", tender(" t  1", "2027-02-01")).text_at("error") == "reference_taken"
  })
}

test "a job with a bad estimate, date or name is refused" {
  with_server(() => {
    dora = log_in("dora")
    for estimate in ["0", "-5", "10.001", "100000000000.01"] {
      expect dora.post("/jobs", tender("T1", "2027-02-01", estimate)).text_at("field") == "estimate"
    }

    expect dora.post("/jobs", tender("T1", "2027-02-30")).text_at("field") == "bids_due"
    expect dora.post("/jobs", tender(" ", "2027-02-01")).text_at("field") == "reference"

    twice = tender("T1", "2027-02-01", expected: ["Acme", "ACME"])
    expect dora.post("/jobs", twice).text_at("error") == "duplicate_rival"
  })
}

test "when two clerks post the same job at once, only one is saved" {
  with_server(() => {
    dora = log_in("dora")
    statuses = simulate(
      only: [],
      () => tasks.map_index(2, _ => dora.post("/jobs", tender("T1", "2027-02-01")).status()),
    )
    expect statuses.has(201) and statuses.has(409)
  })
}

test "a job can be corrected and deleted" {
  with_server(() => {
    cleo = hire("cleo", "clerk")
    job = add_job(cleo, tender("T1", "2027-02-01"))
    _ = add_job(cleo, tender("T2", "2027-02-01"))
    expect cleo.put(job, tender("T2", "2027-02-01")).text_at("error") == "reference_taken"
    expect cleo.put(job, tender("T1", "2027-02-01", estimate: "99.99")).status() == 200
    expect cleo.get(job).json_at("estimate") == "99.99"
    expect cleo.delete(job).status() == 204
    expect cleo.get(job).status() == 404 and cleo.delete(job).status() == 404
    expect cleo.put(job, tender("T1", "2027-02-01")).status() == 404
  })
}

test "jobs are listed latest first, by type and date, a page at a time" {
  with_server(() => {
    dora = log_in("dora")
    _ = add_job(dora, tender("B", "2026-02-01"))
    _ = add_job(dora, tender("C", "2026-03-01", job_type: "Schools"))
    _ = add_job(dora, tender("A", "2026-01-01"))

    first = dora.get("/jobs?limit=2")
    expect first.text_at("jobs.0.reference") == "C" and first.text_at("jobs.1.reference") == "B"
    second = dora.get("/jobs?limit=2&cursor={first.text_at("next")}")
    expect second.text_at("jobs.0.reference") == "A" and second.json_at("next") == "null"

    expect dora.get("/jobs?job_type=schools").int_at("jobs.size") == 1
    one_day = dora.get("/jobs?from=2026-02-01&to=2026-02-01")
    expect one_day.int_at("jobs.size") == 1 and one_day.text_at("jobs.0.reference") == "B"
    expect dora.get("/jobs?from=2026-02-02&to=2026-02-01").status() == 400
  })
}

test "an opening shows the price to beat, and posting it again replaces it" {
  with_server(() => {
    cleo = hire("cleo", "clerk")
    job = add_job(cleo, tender("T1", "2027-02-01"))
    expect cleo.get(job).json_at("opening") == "null"

    prices = [("us", "101000"), ("Acme", "109000.01"), ("Birch", "112000")]
    opened = cleo.put("{job}/opening", opening("2027-02-01", prices))
    expect opened.json_at("opening.price_to_beat") == "109000.01"
    expect opened.json_at("opening.our_bid.price") == "101000.00"

    expect cleo.put("{job}/opening", opening("2027-02-02", [("Birch", "112000")])).status() == 200
    expect cleo.put(job, tender("T1", "2027-01-31")).status() == 200
    corrected = cleo.get(job)
    expect corrected.int_at("opening.rival_bids.size") == 1
    expect corrected.json_at("opening.our_bid") == "null"
    expect corrected.json_at("opening.price_to_beat") == "112000.00"
  })
}

test "prices are refused if they can't be public yet, or a rival has two" {
  with_server(() => {
    cleo = hire("cleo", "clerk")
    job = add_job(cleo, tender("T1", "2027-02-01"))
    (path, prices) = ("{job}/opening", [("Acme", "1")])
    expect cleo.put(path, opening("2027-03-02", prices)).text_at("error") == "not_public_yet"
    expect cleo.put(path, opening("2027-01-31", prices)).text_at("error") == "opened_before_due"
    twice = opening("2027-03-01", [("Acme", "1"), ("acme ", "2")])
    expect cleo.put(path, twice).text_at("error") == "duplicate_rival"

    expect cleo.put(path, opening("2027-03-01", prices)).status() == 200
    expect cleo.put(job, tender("T1", "2027-03-02")).text_at("error") == "opened_before_due"
  })
}

// One of a clerk's three kinds of write, each with an idempotency key.
fn post_news(clerk: TestClient, job: Str, unopened: Str, i: Int) -> Reply {
  keyed = clerk.with_header("idempotency-key", "key-{i}")
  match i {
    0 => keyed.post("/jobs", tender("T3", "2027-02-01"))
    1 => keyed.put("{unopened}/opening", opening("2027-02-01", [("Cedar", "5")]))
    else => disqualify(keyed, job, "Acme", "2027-02-02")
  }
}

// This runs many times, with a crash, a power loss, a full disk or a failed sync at each point.
test "whatever fails, an acknowledged record is kept, and a retry doesn't save it twice" {
  with_server(() => {
    dora = log_in("dora")
    job = add_result(dora, "T1", "2027-02-01", [("Acme", "90"), ("Birch", "110")])
    unopened = add_job(dora, tender("T2", "2027-02-01"))
    replies = simulate(() => tasks.map_index(3, i => post_news(dora, job, unopened, i)))
    for reply in replies {
      if reply.end is :status(200 | 201) {
        expect dora.get("/jobs/{reply.text_at("id")}").body == reply.body
      }
    }

    expect List.filled_by(3, i => post_news(dora, job, unopened, i).status()) == [201, 200, 200]
    expect dora.get("/jobs").int_at("jobs.size") == 3
    expect dora.get(unopened).int_at("opening.rival_bids.size") == 1
    expect dora.get(job).json_at("opening.price_to_beat") == "110.00"
  })
}
