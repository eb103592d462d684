// These tests run the real server on a simulated network, disk and clock. It starts on 2027-03-01.
import url
import server/access_test { Customer }
import server/request_search
import server/scenarios { TestClient, anonymous, kill, start }
import server/two_worlds
import ./scenes/histories { wide_prices }
import ./scenes/replies { expect_bad_field }
import ./scenes/requests {
  add_result, disqualify, first_cursor, hire, lists, log_in, new_person, page_after, reinstate,
  rename, roads_advice, set_spread, tender,
}

with scenarios

const first_director = ["DIRECTOR_NAME=dora", "DIRECTOR_PASSWORD=dora password"]

pub fn with_server(scene: fn()) { scenarios.run(main, settings: first_director, scene) }

// The scene starts the server itself.
pub fn with_stopped_server(scene: fn()) {
  scenarios.run(main, autostart: false, settings: first_director, scene)
}

test "a misspelt query name is refused" {
  with_server(() => {
    (dora, cleo) = (log_in("dora"), hire("cleo", "clerk"))
    job = add_result(dora, "A", "2026-03-02", wide_prices)
    expect dora.get("{roads_advice}&rival=Birch").json_at("best.markup") == "19.50"
    expect_bad_field(dora.get("{roads_advice}&rivals=Birch"), "rivals")
    expect_bad_field(dora.get("{roads_advice}&Rival=Birch"), "Rival")
    expect_bad_field(dora.get("{roads_advice}&spead="), "spead")
    expect_bad_field(dora.get("{job}/advice?rival=Acme"), "rival")
    expect_bad_field(dora.get("/gaps?type=roads"), "type")
    expect_bad_field(dora.get("/track-record?spreads=3"), "spreads")
    expect_bad_field(dora.get("/rivals/Acme?job_type=roads"), "job_type")

    // The slip is named, and not what it leaves missing.
    expect_bad_field(dora.get("/advice?jobtype=roads&estimate=100000"), "jobtype")

    expect anonymous().get("/healthz?x=1").status() == 200
    expect anonymous().get("/gaps?type=roads").status() == 401
    expect cleo.get("/gaps?type=roads").status() == 403
  })
}

const selection_query = "job_type=roads&from=2026-01-01&to=2027-01-01"
const paging_query = "limit=1&cursor="
const range_query = "min_markup=1&max_markup=9&step=2&spread=4"

// A query with every name that README.md says the route takes.
fn whole_query(route: Str) -> Text {
  match route {
    "/jobs" | "/gaps" => "{selection_query}&{paging_query}"
    "/trials" => "{selection_query}&{paging_query}&{range_query}"
    "/track-record" => "{selection_query}&{range_query}"
    "/advice" => "job_type=roads&estimate=1&rival=Acme&{range_query}"
    "/jobs/:id/advice" => range_query
    "/rivals" => paging_query
    "/spreads" => "job_type=roads&{paging_query}"
    else => ""
  }
}

// The server lists its own routes, so this covers one that's added later.
test "no GET ignores any part of its query" {
  with_server(() => {
    dora = log_in("dora")
    job = add_result(dora, "A", "2026-03-02", wide_prices)
    routes =
      scenarios.served_routes().filter(((method, route)) => method == "GET" and route != "/healthz")
    names = Set.of(
      routes.flat_map(((_, route)) => url.parse_query(whole_query(route)).map(it => it.name))
    )
    slips = names.keys().flat_map(name => [name.upper_ascii(), "{name}s", "{name}[]", " {name}"])
    expect routes.size >= 11

    for (_, route) in routes {
      path = route.replace("/jobs/:id", job).replace(":name*", "Acme")
      query = whole_query(route)
      expect dora.get("{path}?{query}").status() == 200

      taken = url.parse_query(query).map(it => it.name)
      for name in names.keys() + slips + ["id", "name"] {
        if taken.has(name) {
          // If it really reads that name, it refuses a value that isn't even text.
          others = query.split('&').filter(pair => not pair.starts_with("{name}="))
          expect dora.get("{path}?{others.join("&")}&{name}=%FF").status() == 400
          continue
        }

        for value in ["", "=", "=1"] {
          unknown = "{name.percent_encode()}{value}"
          expect_bad_field(dora.get("{path}?{query}&{unknown}"), name)
          expect_bad_field(dora.get("{path}?{unknown}"), name)
        }
      }
    }
  })
}

// Gives each of the lists more than one row, and returns the path of the latest job.
fn fill_lists(director: TestClient) -> Text {
  for job_type in ["roads", "schools"] {
    expect set_spread(director, job_type, "4").status() == 200
  }

  _ = add_result(director, "A", "2026-03-01", wide_prices)
  _ = add_result(director, "B", "2026-03-02", wide_prices)
  add_result(director, "C", "2026-03-03", wide_prices)
}

test "a bad cursor is refused, and doesn't start the list again" {
  with_server(() => {
    dora = log_in("dora")
    _ = fill_lists(dora)
    for list in lists {
      next = first_cursor(dora, list)
      for bad in ["zz", "null"] { expect_bad_field(page_after(dora, list, bad), "cursor") }
      for lost in [1, 2, 4] {
        expect_bad_field(page_after(dora, list, next[..next.size - lost]), "cursor")
      }
    }

    expect_bad_field(page_after(dora, "/spreads", first_cursor(dora, "/jobs")), "cursor")
  })
}

// Every text that's one slip from the cursor: cut at either end, or with one character left out,
// changed or added.
fn slips_of(cursor: Str) -> List<Text> {
  var slips = List<Text>()
  for at in 0..=cursor.size {
    (head, tail, rest) = (cursor[..at], cursor[at..], cursor[min(at + 1, cursor.size)..])
    slips.append([head, tail, head + rest])
    for other in ["0", "a", "A", ".", " "] {
      slips.append([head + other + rest, head + other + tail])
    }
  }

  slips.filter(slip => slip != cursor and slip != "")
}

// The server lists its own routes, so this covers a list that's added later.
test "a list takes only a cursor that it gave" {
  set_time_limit(120s)
  with_server(() => {
    dora = log_in("dora")
    _ = fill_lists(dora)
    paged = scenarios.served_routes()
      .filter(((method, route)) => method == "GET" and whole_query(route).contains("cursor="))
    given = Map.of(paged, ((_, list)) => (list, first_cursor(dora, list)))
    expect lists.all(list => given.has(list))

    for list, cursor in given {
      expect page_after(dora, list, cursor).status() == 200
      foreign = given.filter_map((other, its) => if other == list { none } else { some(its) })
      for bad in slips_of(cursor) + foreign {
        expect_bad_field(page_after(dora, list, bad), "cursor")
      }
    }
  })
}

test "a cursor still works after its row is deleted, and after a restart" {
  with_server(() => {
    dora = log_in("dora")
    latest = fill_lists(dora)
    cursors = lists.map(list => first_cursor(dora, list))
    expect dora.delete(latest).status() == 204
    _ = add_result(dora, "D", "2026-03-04", wide_prices)
    expect rename(dora, "Acme", "Abel").status() == 200
    kill()
    start([])

    shown = [
      "jobs.0.reference", "gaps.0.reference", "trials.0.reference", "rivals.0.name",
      "spreads.0.job_type",
    ]
    firsts = List.filled_by(5, i => page_after(dora, lists[i], "").text_at(shown[i]))
    expect firsts == ["D", "D", "D", "Abel", "schools"]
    seconds = List.filled_by(5, i => page_after(dora, lists[i], cursors[i]).text_at(shown[i]))
    expect seconds == ["B", "B", "B", "Birch", "roads"]
  })
}

// Gives the next two tests someone in each role, and a request that works for each route.
fn set_up_staff(name: Str) -> Customer {
  (director, clerk, estimator) = (
    hire("{name}-director", "director"),
    hire("{name}-clerk", "clerk"),
    hire("{name}-estimator", "estimator"),
  )
  rival = "{name} rival"
  job = add_result(clerk, "{name} 1", "2027-02-01", [
    ("us", "101000"),
    (rival, "104000"),
    ("Birch", "109000"),
  ])
  _ = add_result(clerk, "{name} 2", "2027-02-08", [("us", "101000"), (rival, "104000")])
  for bidder in ["us", rival] {
    expect disqualify(clerk, job, bidder, "2027-02-02").status() == 200
    expect reinstate(clerk, job, bidder, "2027-02-02").status() == 200
    expect disqualify(clerk, job, bidder, "2027-02-02").status() == 200
  }

  expect estimator.get("/rivals/{rival.percent_encode()}").status() == 200
  expect estimator.get("/advice?job_type=roads&estimate=100000").status() == 200

  for job_type in ["roads", "schools"] {
    expect set_spread(director, job_type, "4").status() == 200
  }

  for list in lists {
    expect page_after(director, list, first_cursor(director, list)).status() == 200
  }

  expect rename(clerk, "birch", "Birch").status() == 200

  spare_id = director.post("/staff", new_person("{name}-spare", "director")).text_at("id")
  Customer {
    people: [director, clerk, estimator],
    refused: [
      (clerk, "/* except /jobs/* /rivals /rename-rival /login /logout /me/* /healthz"),
      (clerk, "/jobs/:id/advice"),
      (estimator, "POST PUT DELETE /jobs/*"),
      (estimator, "POST /rename-rival"),
      (estimator, "PUT /spreads"),
      (estimator, "/gaps"),
      (estimator, "/staff/*"),
    ],
    leavers: [(log_in("{name}-spare"), director.new_request("DELETE", "/staff/{spare_id}", ""))],
  }
}

// All of the staff work for one firm, so the test's two customers share everything.
test "each route refuses strangers, and the roles that it isn't for" {
  set_time_limit(5m)
  access_test.run(with_server, set_up_staff, [:shared("/*")])
}

test "a stranger, or someone who has left, can't tell what the firm has estimated" {
  set_time_limit(5m)
  two_worlds.run(with_server, worlds => {
    (dora, esme) = (log_in("dora"), hire("esme", "estimator"))
    job = add_result(dora, "T1", "2027-02-01", [("us", "101000"), ("Acme", "104000")])
    expect esme.get(job).status() == 200
    expect dora.delete("/staff/{dora.get("/staff").text_at("staff.1.id")}").status() == 204
    for outsider in [anonymous(), esme] {
      expect reinstate(outsider, job, "Acme", "2027-02-02").status() == 401
    }

    _ = worlds.secretly_either(
      owner: dora,
      outsiders: [anonymous(), esme],
      () => dora.put(job, tender("T1", "2027-02-01", estimate: "91000")),
      () => dora.put(job, tender("T1", "2027-02-01", estimate: "97000")),
    )
  })
}

test "no sequence of requests breaks a rule or causes a panic" (seed: request_search.Seed) {
  request_search.run(with_server, seed, set_up_staff)
}
