// These tests run the real server on a simulated network, disk and clock. It starts on 2027-03-01.
import json
import tasks
import url
import server/access_test { Customer }
import server/request_search
import server/scenarios { TestClient, anonymous, kill, start, wait }
import server/two_worlds
import ./model/ledger { Cash }
import ./model/reports { TrialRow }
import ./scenes/histories { add_first_result, add_tried_result, wide_prices }
import ./scenes/replies { chance_at, expect_bad_field, items_of, no_settings }
import ./scenes/requests {
  add_job, add_result, disqualify, first_cursor, hire, lists, log_in, new_person, page_after,
  pages_of, reinstate, rename, roads_advice, set_spread, tender,
}

with scenarios

const first_director = ["DIRECTOR_NAME=dora", "DIRECTOR_PASSWORD=dora password"]

pub fn with_server(scene: fn()) { scenarios.run(main, settings: first_director, scene) }

// The scene starts the server itself.
pub fn with_stopped_server(scene: fn()) {
  scenarios.run(main, autostart: false, settings: first_director, scene)
}

test "a misspelt query name is refused" {
  with_server(() => {
    (dora, cleo) = (log_in("dora"), hire("cleo", "clerk"))
    job = add_result(dora, "A", "2026-03-02", wide_prices)
    expect dora.get("{roads_advice}&rival=Birch").json_at("best.markup") == "19.50"
    expect_bad_field(dora.get("{roads_advice}&rivals=Birch"), "rivals")
    expect_bad_field(dora.get("{roads_advice}&Rival=Birch"), "Rival")
    expect_bad_field(dora.get("{roads_advice}&spead="), "spead")
    expect_bad_field(dora.get("{job}/advice?rival=Acme"), "rival")
    expect_bad_field(dora.get("/gaps?type=roads"), "type")
    expect_bad_field(dora.get("/track-record?spreads=3"), "spreads")
    expect_bad_field(dora.get("/rivals/Acme?job_type=roads"), "job_type")

    // The slip is named, and not what it leaves missing.
    expect_bad_field(dora.get("/advice?jobtype=roads&estimate=100000"), "jobtype")

    expect anonymous().get("/healthz?x=1").status() == 200
    expect anonymous().get("/gaps?type=roads").status() == 401
    expect cleo.get("/gaps?type=roads").status() == 403
  })
}

const selection_query = "job_type=roads&from=2026-01-01&to=2027-01-01"
const paging_query = "limit=1&cursor="
const range_query = "min_markup=1&max_markup=9&step=2&spread=4"

// A query with every name that README.md says the route takes.
fn whole_query(route: Str) -> Text {
  match route {
    "/jobs" | "/gaps" => "{selection_query}&{paging_query}"
    "/trials" => "{selection_query}&{paging_query}&{range_query}"
    "/track-record" => "{selection_query}&{range_query}"
    "/advice" => "job_type=roads&estimate=1&rival=Acme&{range_query}"
    "/jobs/:id/advice" => range_query
    "/rivals" => paging_query
    "/spreads" => "job_type=roads&{paging_query}"
    else => ""
  }
}

// The server lists its own routes, so this covers one that's added later.
test "no GET ignores any part of its query" {
  with_server(() => {
    dora = log_in("dora")
    job = add_result(dora, "A", "2026-03-02", wide_prices)
    routes =
      scenarios.served_routes().filter(((method, route)) => method == "GET" and route != "/healthz")
    names = Set.of(
      routes.flat_map(((_, route)) => url.parse_query(whole_query(route)).map(it => it.name))
    )
    slips = names.keys().flat_map(name => [name.upper_ascii(), "{name}s", "{name}[]", " {name}"])
    expect routes.size >= 11

    for (_, route) in routes {
      path = route.replace("/jobs/:id", job).replace(":name*", "Acme")
      query = whole_query(route)
      expect dora.get("{path}?{query}").status() == 200

      taken = url.parse_query(query).map(it => it.name)
      for name in names.keys() + slips + ["id", "name"] {
        if taken.has(name) {
          // If it really reads that name, it refuses a value that isn't even text.
          others = query.split('&').filter(pair => not pair.starts_with("{name}="))
          expect dora.get("{path}?{others.join("&")}&{name}=%FF").status() == 400
          continue
        }

        for value in ["", "=", "=1"] {
          unknown = "{name.percent_encode()}{value}"
          expect_bad_field(dora.get("{path}?{query}&{unknown}"), name)
          expect_bad_field(dora.get("{path}?{unknown}"), name)
        }
      }
    }
  })
}

// Gives each of the lists more than one row, and returns the path of the latest job.
fn fill_lists(director: TestClient) -> Text {
  for job_type in ["roads", "schools"] {
    expect set_spread(director, job_type, "4").status() == 200
  }

  _ = add_result(director, "A", "2026-03-01", wide_prices)
  _ = add_result(director, "B", "2026-03-02", wide_prices)
  add_result(director, "C", "2026-03-03", wide_prices)
}

test "a bad cursor is refused, and doesn't start the list again" {
  with_server(() => {
    dora = log_in("dora")
    _ = fill_lists(dora)
    for list in lists {
      next = first_cursor(dora, list)
      for bad in ["zz", "null"] { expect_bad_field(page_after(dora, list, bad), "cursor") }
      for lost in [1, 2, 4] {
        expect_bad_field(page_after(dora, list, next[..next.size - lost]), "cursor")
      }
    }

    expect_bad_field(page_after(dora, "/spreads", first_cursor(dora, "/jobs")), "cursor")
  })
}

// Every text that's one slip from the cursor: cut at either end, or with one character left out,
// changed or added.
fn slips_of(cursor: Str) -> List<Text> {
  var slips = List<Text>()
  for at in 0..=cursor.size {
    (head, tail, rest) = (cursor[..at], cursor[at..], cursor[min(at + 1, cursor.size)..])
    slips.append([head, tail, head + rest])
    for other in ["0", "a", "A", ".", " "] {
      slips.append([head + other + rest, head + other + tail])
    }
  }

  slips.filter(slip => slip != cursor and slip != "")
}

// The server lists its own routes, so this covers a list that's added later.
test "a list takes only a cursor that it gave" {
  set_time_limit(120s)
  with_server(() => {
    dora = log_in("dora")
    _ = fill_lists(dora)
    paged = scenarios.served_routes()
      .filter(((method, route)) => method == "GET" and whole_query(route).contains("cursor="))
    given = Map.of(paged, ((_, list)) => (list, first_cursor(dora, list)))
    expect lists.all(list => given.has(list))

    for list, cursor in given {
      expect page_after(dora, list, cursor).status() == 200
      foreign = given.filter_map((other, its) => if other == list { none } else { some(its) })
      for bad in slips_of(cursor) + foreign {
        expect_bad_field(page_after(dora, list, bad), "cursor")
      }
    }
  })
}

test "a cursor still works after its row is deleted, and after a restart" {
  with_server(() => {
    dora = log_in("dora")
    latest = fill_lists(dora)
    cursors = lists.map(list => first_cursor(dora, list))
    expect dora.delete(latest).status() == 204
    _ = add_result(dora, "D", "2026-03-04", wide_prices)
    expect rename(dora, "Acme", "Abel").status() == 200
    kill()
    start([])

    shown = [
      "jobs.0.reference", "gaps.0.reference", "trials.0.reference", "rivals.0.name",
      "spreads.0.job_type",
    ]
    firsts = List.filled_by(5, i => page_after(dora, lists[i], "").text_at(shown[i]))
    expect firsts == ["D", "D", "D", "Abel", "schools"]
    seconds = List.filled_by(5, i => page_after(dora, lists[i], cursors[i]).text_at(shown[i]))
    expect seconds == ["B", "B", "B", "Birch", "roads"]
  })
}

test "with a spread, one result doesn't promise a sure win" {
  with_server(() => {
    dora = log_in("dora")
    job = add_first_result(dora)
    spread = dora.get("{roads_advice}&spread=4")
    asked: List<Cash> = [6, 8, 10, 13.5, 14]
    expect asked.filter_map(markup => chance_at(spread, markup)) == [1, 0.75, 0.5, 0.0625, 0]
    expect spread.json_at("spread") == "4.00"
    expect spread.json_at("best")
      == `{"markup":7.00,"price":107000.00,"chance":0.8750,"expected_profit":6125.00}`

    sharp = dora.get(roads_advice)
    expect sharp.json_at("spread") == "0.00" and sharp.json_at("best.markup") == "9.50"
    expect chance_at(sharp, 9.5) == 1 and chance_at(sharp, 10) == 0

    expect disqualify(dora, job, "Acme", "2025-03-09").status() == 200
    without_acme = dora.get("{roads_advice}&spread=4")
    expect chance_at(without_acme, 10) == 1 and chance_at(without_acme, 14) == 0.5
    expect without_acme.json_at("best.markup") == "10.00"
  })
}

test "a spread applies to a named rival's prices and to the market's" {
  with_server(() => {
    dora = log_in("dora")
    _ = add_first_result(dora)
    fields: List<List<Text>> = [["Birch"], ["Acme"], ["Acme", "Birch"]]
    chances = fields.filter_map(expected => {
      job = add_job(dora, tender("B", "2026-03-02", expected: expected))
      advice = dora.get("{job}/advice?spread=4")
      expect dora.delete(job).status() == 204
      chance_at(advice, 12)
    })

    expect chances == [0.55, 0.45, 0.3289]
  })
}

// The spread and the best markup in the latest trial, and how that fared.
fn latest_trial(reader: TestClient, query: Str = "") -> Text {
  report = reader.get("/trials?{query}")
  ["spread", "best.markup", "advised.outcome", "advised.profit"]
    .map(field => report.json_at("trials.0.{field}"))
    .join(" ")
}

test "a trial is advised with a spread, and still judged against the real prices" {
  with_server(() => {
    dora = log_in("dora")
    _ = (add_first_result(dora), add_tried_result(dora))
    expect latest_trial(dora) == `0.00 9.50 "lost" 0.00`
    expect latest_trial(dora, "spread=4") == `4.00 7.00 "won" 7000.00`
    expect latest_trial(dora, "spread=2") == `2.00 8.00 "tied" 0.00`
  })
}

const bad_spreads = ["-1", "20.01", "1.005", "wide", "", "4&spread=4.00"]

test "a spread is from 0 to 20, with at most two places" {
  with_server(() => {
    dora = log_in("dora")
    for path in [
      "{roads_advice}&",
      "{add_first_result(dora)}/advice?",
      "/trials?",
      "/track-record?",
    ] {
      for bad in bad_spreads { expect dora.get("{path}spread={bad}").status() == 400 }
      for good in ["0", "0.01", "20"] { expect dora.get("{path}spread={good}").status() == 200 }
    }
  })
}

test "a day's second setting replaces its first, and earlier days' are kept" {
  with_server(() => {
    (dora, esme) = (log_in("dora"), hire("esme", "estimator"))
    expect set_spread(dora, "roads", "6").status() == 200
    first = set_spread(dora, "ROADS", "4").body
    expect first == `{"job_type":"ROADS","spread":4.00,"set_on":"2027-03-01"}`
    expect esme.get("/spreads").json_at("spreads") == "[{first}]"

    wait(24h)
    second = set_spread(dora, "bridges", "20").body
    wait(24h)
    third = set_spread(dora, "ro\u{ad}ads", "0").body
    expect pages_of(esme, "/spreads?").map(page => items_of(page, "spreads"))
      == [[third, second], [first]]
    expect items_of(esme.get("/spreads?job_type=Roads"), "spreads") == [third, first]
    expect esme.get("/spreads?job_type=schools").body == no_settings
  })
}

test "a setting needs a director and a good spread, and can't be given a date" {
  with_server(() => {
    (dora, cleo, esme) = (log_in("dora"), hire("cleo", "clerk"), hire("esme", "estimator"))
    for bad in ["-1", "20.01", "1.005", "null", `"wide"`, `4,"set_on":"2027-03-01"`] {
      expect set_spread(dora, "roads", bad).status() == 400
    }

    expect set_spread(dora, "\u{200b}", "4").status() == 400
    for other in [cleo, esme] { expect set_spread(other, "roads", "4").status() == 403 }
    for path in ["/spreads", "/track-record"] { expect cleo.get(path).status() == 403 }
    expect dora.delete("/spreads").status() == 405
    expect dora.get("/spreads").body == no_settings
  })
}

test "when two directors set a spread at once, one setting is kept" {
  with_server(() => {
    directors = [log_in("dora"), hire("dina", "director")]
    replies = simulate(
      only: [],
      () => tasks.map_index(2, i => set_spread(directors[i], "roads", "{i + 1}")),
    )
    [kept] = items_of(directors[0].get("/spreads"), "spreads") else panic("there isn't just one")
    expect replies.all(reply => reply.status() == 200) and replies.any(reply => reply.body == kept)
  })
}

test "whatever fails, an acknowledged setting is kept" {
  with_server(() => {
    dora = log_in("dora")
    reply = simulate(() => set_spread(dora, "roads", "4"))
    if reply.end is :status(200) {
      expect items_of(dora.get("/spreads"), "spreads") == [reply.body]
    }
  })
}

test "the firm's spread applies from now on, unless a request has its own" {
  with_server(() => {
    dora = log_in("dora")
    (_, past) = (add_first_result(dora), add_tried_result(dora))
    (next_week, due_today) =
      (add_job(dora, tender("C", "2027-03-08")), add_job(dora, tender("D", "2027-03-01")))
    missed = add_job(dora, tender("E", "2027-02-01"))
    expect set_spread(dora, "roads", "6").status() == 200
    expect set_spread(dora, "ROADS", "4").status() == 200

    for is_restarted in [false, true] {
      if is_restarted {
        kill()
        start([])
      }

      expect dora.get("/spreads").json_at("spreads")
        == `[{"job_type":"ROADS","spread":4.00,"set_on":"2027-03-01"}]`
      for path in ["{roads_advice}&", "{next_week}/advice?", "{due_today}/advice?"] {
        expect dora.get(path).json_at("spread") == "4.00"
        expect dora.get("{path}spread=0").json_at("spread") == "0.00"
      }

      expect dora.get("/advice?job_type=schools&estimate=100000").json_at("spread") == "0.00"
      expect latest_trial(dora) == `0.00 9.50 "lost" 0.00`
      advice = dora.get("{past}/advice")
      expect advice.json_at("spread") == "0.00" and advice.json_at("best.markup") == "9.50"
      expect dora.get("{missed}/advice").json_at("spread") == "0.00"
    }
  })
}

fn tried_spreads(reader: TestClient, query: Str = "") -> List<Cash> {
  json.decode<List<TrialRow>>(reader.get("/trials?{query}").json_at("trials"))
    .reversed()
    .map(row => row.spread)
}

test "a trial uses the last spread that was set before its due day" {
  with_server(() => {
    dora = log_in("dora")
    for day in 1..=4 {
      if day % 2 == 1 {
        expect set_spread(dora, "roads", "{5 - day}").status() == 200
      }

      _ = add_result(dora, "T{day}", "2027-03-0{day}", [("Acme", "110000")])
      wait(24h)
    }

    expect tried_spreads(dora) == [0, 4, 4, 2] and tried_spreads(dora, "spread=0") == [0, 0, 0, 0]
    listed = json.decode<List<ledger.Setting>>(dora.get("/spreads").json_at("spreads"))
    expect listed.map(setting => setting.spread) == [2, 4]
  })
}

test "a setting isn't backdated, and changes no trial, if the server's clock is set back" {
  with_server(() => {
    dora = log_in("dora")
    _ = add_first_result(dora)
    expect set_spread(dora, "roads", "4").status() == 200
    wait(24h)
    _ = add_result(dora, "B", "2027-03-02", [("Acme", "108000")])
    _ = add_job(dora, tender("unopened", "2027-03-09"))
    expect set_spread(dora, "schools", "6").status() == 200
    before = dora.get("/trials").body

    scenarios.move_clock(-24h)
    for job_type in ["roads", "schools"] {
      expect set_spread(dora, job_type, "2").text_at("set_on") == "2027-03-02"
      expect dora.get("/advice?job_type={job_type}&estimate=1").json_at("spread") == "2.00"
    }

    expect dora.get("/trials").body == before
    expect set_spread(dora, "bridges", "2").text_at("set_on") == "2027-03-01"
  })
}

// Gives the next two tests someone in each role, and a request that works for each route.
fn set_up_staff(name: Str) -> Customer {
  (director, clerk, estimator) = (
    hire("{name}-director", "director"),
    hire("{name}-clerk", "clerk"),
    hire("{name}-estimator", "estimator"),
  )
  rival = "{name} rival"
  job = add_result(clerk, "{name} 1", "2027-02-01", [
    ("us", "101000"),
    (rival, "104000"),
    ("Birch", "109000"),
  ])
  _ = add_result(clerk, "{name} 2", "2027-02-08", [("us", "101000"), (rival, "104000")])
  for bidder in ["us", rival] {
    expect disqualify(clerk, job, bidder, "2027-02-02").status() == 200
    expect reinstate(clerk, job, bidder, "2027-02-02").status() == 200
    expect disqualify(clerk, job, bidder, "2027-02-02").status() == 200
  }

  expect estimator.get("/rivals/{rival.percent_encode()}").status() == 200
  expect estimator.get("/advice?job_type=roads&estimate=100000").status() == 200

  for job_type in ["roads", "schools"] {
    expect set_spread(director, job_type, "4").status() == 200
  }

  for list in lists {
    expect page_after(director, list, first_cursor(director, list)).status() == 200
  }

  expect rename(clerk, "birch", "Birch").status() == 200

  spare_id = director.post("/staff", new_person("{name}-spare", "director")).text_at("id")
  Customer {
    people: [director, clerk, estimator],
    refused: [
      (clerk, "/* except /jobs/* /rivals /rename-rival /login /logout /me/* /healthz"),
      (clerk, "/jobs/:id/advice"),
      (estimator, "POST PUT DELETE /jobs/*"),
      (estimator, "POST /rename-rival"),
      (estimator, "PUT /spreads"),
      (estimator, "/gaps"),
      (estimator, "/staff/*"),
    ],
    leavers: [(log_in("{name}-spare"), director.new_request("DELETE", "/staff/{spare_id}", ""))],
  }
}

// All of the staff work for one firm, so the test's two customers share everything.
test "each route refuses strangers, and the roles that it isn't for" {
  set_time_limit(5m)
  access_test.run(with_server, set_up_staff, [:shared("/*")])
}

test "a stranger, or someone who has left, can't tell what the firm has estimated" {
  set_time_limit(5m)
  two_worlds.run(with_server, worlds => {
    (dora, esme) = (log_in("dora"), hire("esme", "estimator"))
    job = add_result(dora, "T1", "2027-02-01", [("us", "101000"), ("Acme", "104000")])
    expect esme.get(job).status() == 200
    expect dora.delete("/staff/{dora.get("/staff").text_at("staff.1.id")}").status() == 204
    for outsider in [anonymous(), esme] {
      expect reinstate(outsider, job, "Acme", "2027-02-02").status() == 401
    }

    _ = worlds.secretly_either(
      owner: dora,
      outsiders: [anonymous(), esme],
      () => dora.put(job, tender("T1", "2027-02-01", estimate: "91000")),
      () => dora.put(job, tender("T1", "2027-02-01", estimate: "97000")),
    )
  })
}

test "no sequence of requests breaks a rule or causes a panic" (seed: request_search.Seed) {
  request_search.run(with_server, seed, set_up_staff)
}
