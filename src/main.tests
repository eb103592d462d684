// A scene runs the real server on a simulated network, disk and clock, from 2027-03-01. Those here
// cover every route at once. scenes/ has a file for each topic, and model/ compares with a model.
import server/access_test { Customer }
import server/request_search
import server/scenarios { anonymous }
import server/two_worlds
import ./scenes/requests {
  add_result, disqualify, first_cursor, hire, lists, log_in, new_person, page_after, reinstate,
  rename, set_spread, tender,
}

with scenarios

const first_director = ["DIRECTOR_NAME=dora", "DIRECTOR_PASSWORD=dora password"]

pub fn with_server(scene: fn()) { scenarios.run(main, settings: first_director, scene) }

// The scene starts the server itself.
pub fn with_stopped_server(scene: fn()) {
  scenarios.run(main, autostart: false, settings: first_director, scene)
}

// Gives the access test and the request search each role, and a request that works for each route.
fn set_up_staff(name: Str) -> Customer {
  (director, clerk, estimator) = (
    hire("{name}-director", "director"),
    hire("{name}-clerk", "clerk"),
    hire("{name}-estimator", "estimator"),
  )
  rival = "{name} rival"
  job = add_result(clerk, "{name} 1", "2027-02-01", [
    ("us", "101000"),
    (rival, "104000"),
    ("Birch", "109000"),
  ])
  _ = add_result(clerk, "{name} 2", "2027-02-08", [("us", "101000"), (rival, "104000")])
  for bidder in ["us", rival] {
    expect disqualify(clerk, job, bidder, "2027-02-02").status() == 200
    expect reinstate(clerk, job, bidder, "2027-02-02").status() == 200
    expect disqualify(clerk, job, bidder, "2027-02-02").status() == 200
  }

  expect estimator.get("/rivals/{rival.percent_encode()}").status() == 200
  expect estimator.get("/advice?job_type=roads&estimate=100000").status() == 200

  for job_type in ["roads", "schools"] {
    expect set_spread(director, job_type, "4").status() == 200
  }

  for list in lists {
    expect page_after(director, list, first_cursor(director, list)).status() == 200
  }

  expect rename(clerk, "birch", "Birch").status() == 200

  spare_id = director.post("/staff", new_person("{name}-spare", "director")).text_at("id")
  Customer {
    people: [director, clerk, estimator],
    refused: [
      (clerk, "/* except /jobs/* /rivals /rename-rival /login /logout /me/* /healthz"),
      (clerk, "/jobs/:id/advice"),
      (estimator, "POST PUT DELETE /jobs/*"),
      (estimator, "POST /rename-rival"),
      (estimator, "PUT /spreads"),
      (estimator, "/gaps"),
      (estimator, "/staff/*"),
    ],
    leavers: [(log_in("{name}-spare"), director.new_request("DELETE", "/staff/{spare_id}", ""))],
  }
}

// All of the staff work for one firm, so the test's two customers share everything.
test "each route refuses strangers, and the roles that it isn't for" {
  set_time_limit(5m)
  access_test.run(with_server, set_up_staff, [:shared("/*")])
}

test "a stranger, or someone who has left, can't tell what the firm has estimated" {
  set_time_limit(5m)
  two_worlds.run(with_server, worlds => {
    (dora, esme) = (log_in("dora"), hire("esme", "estimator"))
    job = add_result(dora, "T1", "2027-02-01", [("us", "101000"), ("Acme", "104000")])
    expect esme.get(job).status() == 200
    expect dora.delete("/staff/{dora.get("/staff").text_at("staff.1.id")}").status() == 204
    for outsider in [anonymous(), esme] {
      expect reinstate(outsider, job, "Acme", "2027-02-02").status() == 401
    }

    _ = worlds.secretly_either(
      owner: dora,
      outsiders: [anonymous(), esme],
      () => dora.put(job, tender("T1", "2027-02-01", estimate: "91000")),
      () => dora.put(job, tender("T1", "2027-02-01", estimate: "97000")),
    )
  })
}

test "no sequence of requests breaks a rule or causes a panic" (seed: request_search.Seed) {
  request_search.run(with_server, seed, set_up_staff)
}
