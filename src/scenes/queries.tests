// The names that a GET takes in its query, and the lists' cursors.
import url
import server/scenarios { Reply, TestClient, anonymous, kill, start }
import ./histories { wide_prices }
import ./replies { expect_bad_field }
import ./requests {
  add_result, first_cursor, hire, lists, log_in, page_after, rename, roads_advice, set_spread,
}
import ../main { with_server }

with scenarios

const selection_query = "job_type=roads&from=2026-01-01&to=2027-01-01"
const paging_query = "limit=1&cursor="
const range_query = "min_markup=1&max_markup=9&step=2&spread=4"

// A query with every name that docs/reference.md says the route takes.
fn whole_query(route: Str) -> Text {
  match route {
    "/jobs" | "/gaps" => "{selection_query}&{paging_query}"
    "/trials" => "{selection_query}&{paging_query}&{range_query}"
    "/track-record" => "{selection_query}&{range_query}"
    "/advice" => "job_type=roads&estimate=1&rival=Acme&{range_query}"
    "/jobs/:id/advice" => range_query
    "/rivals" => paging_query
    "/spreads" => "job_type=roads&{paging_query}"
    else => ""
  }
}

test "a misspelt query name is refused" {
  with_server(() => {
    (dora, cleo) = (log_in("dora"), hire("cleo", "clerk"))
    job = add_result(dora, "A", "2026-03-02", wide_prices)
    expect dora.get("{roads_advice}&rival=Birch").json_at("best.markup") == "19.50"
    expect_bad_field(dora.get("{roads_advice}&rivals=Birch"), "rivals")
    expect_bad_field(dora.get("{roads_advice}&Rival=Birch"), "Rival")
    expect_bad_field(dora.get("{roads_advice}&spead="), "spead")
    expect_bad_field(dora.get("{job}/advice?rival=Acme"), "rival")
    expect_bad_field(dora.get("/gaps?type=roads"), "type")
    expect_bad_field(dora.get("/track-record?spreads=3"), "spreads")
    expect_bad_field(dora.get("/rivals/Acme?job_type=roads"), "job_type")

    // The slip is named, and not what it leaves missing.
    expect_bad_field(dora.get("/advice?jobtype=roads&estimate=100000"), "jobtype")

    expect anonymous().get("/healthz?x=1").status() == 200
    expect anonymous().get("/gaps?type=roads").status() == 401
    expect cleo.get("/gaps?type=roads").status() == 403
  })
}

test "the first unknown query name is refused ahead of any other fault" {
  with_server(() => {
    dora = log_in("dora")
    nameless = dora.get("/jobs?=1")
    expect nameless.status() == 400 and not nameless.body.contains(`"field"`)
    expect_bad_field(dora.get("/jobs?job_type=roads&job_type=schools"), "job_type")
    expect_bad_field(dora.get("/jobs?limit=0&y=1&x=1"), "y")
    expect_bad_field(dora.get("/jobs/nope?x=1"), "x")
    expect dora.get("/jobs/nope").status() == 404
  })
}

// The server lists its own routes, so this covers one that's added later.
test "no GET ignores any part of its query" {
  with_server(() => {
    dora = log_in("dora")
    job = add_result(dora, "A", "2026-03-02", wide_prices)
    routes =
      scenarios.served_routes().filter(((method, route)) => method == "GET" and route != "/healthz")
    names = Set.of(
      routes.flat_map(((_, route)) => url.parse_query(whole_query(route)).map(it => it.name))
    )
    slips = names.keys().flat_map(name => [name.upper_ascii(), "{name}s", "{name}[]", " {name}"])
    expect routes.size >= 11

    for (_, route) in routes {
      path = route.replace("/jobs/:id", job).replace(":name*", "Acme")
      query = whole_query(route)
      expect dora.get("{path}?{query}").status() == 200

      taken = url.parse_query(query).map(it => it.name)
      for name in names.keys() + slips + ["id", "name"] {
        if taken.has(name) {
          // If it really reads that name, it refuses a value that isn't even text.
          others = query.split('&').filter(pair => not pair.starts_with("{name}="))
          expect dora.get("{path}?{others.join("&")}&{name}=%FF").status() == 400
          continue
        }

        for value in ["", "=", "=1"] {
          unknown = "{name.percent_encode()}{value}"
          expect_bad_field(dora.get("{path}?{query}&{unknown}"), name)
          expect_bad_field(dora.get("{path}?{unknown}"), name)
        }
      }
    }
  })
}

// Gives each of the lists more than one row, and returns the path of the latest job.
fn fill_lists(director: TestClient) -> Text {
  for job_type in ["roads", "schools"] {
    expect set_spread(director, job_type, "4").status() == 200
  }

  _ = add_result(director, "A", "2026-03-01", wide_prices)
  _ = add_result(director, "B", "2026-03-02", wide_prices)
  add_result(director, "C", "2026-03-03", wide_prices)
}

test "a bad cursor is refused, and doesn't start the list again" {
  with_server(() => {
    dora = log_in("dora")
    _ = fill_lists(dora)
    for list in lists {
      next = first_cursor(dora, list)
      for bad in ["zz", "null"] { expect_bad_field(page_after(dora, list, bad), "cursor") }
      for lost in [1, 2, 4] {
        expect_bad_field(page_after(dora, list, next[..next.size - lost]), "cursor")
      }
    }

    expect_bad_field(page_after(dora, "/spreads", first_cursor(dora, "/jobs")), "cursor")
  })
}

// Every text that's one slip from the cursor: cut at either end, or with one character left out,
// changed or added.
fn slips_of(cursor: Str) -> List<Text> {
  var slips = List<Text>()
  for at in 0..=cursor.size {
    (head, tail, rest) = (cursor[..at], cursor[at..], cursor[min(at + 1, cursor.size)..])
    slips.append([head, tail, head + rest])
    for other in ["0", "a", "A", ".", " "] {
      slips.append([head + other + rest, head + other + tail])
    }
  }

  slips.filter(slip => slip != cursor and slip != "")
}

// The server lists its own routes, so this covers a list that's added later.
test "a list takes only a cursor that it gave" {
  set_time_limit(120s)
  with_server(() => {
    dora = log_in("dora")
    _ = fill_lists(dora)
    paged = scenarios.served_routes()
      .filter(((method, route)) => method == "GET" and whole_query(route).contains("cursor="))
    given = Map.of(paged, ((_, list)) => (list, first_cursor(dora, list)))
    expect lists.all(list => given.has(list))

    for list, cursor in given {
      expect page_after(dora, list, cursor).status() == 200
      foreign = given.filter_map((other, its) => if other == list { none } else { some(its) })
      for bad in slips_of(cursor) + foreign {
        expect_bad_field(page_after(dora, list, bad), "cursor")
      }
    }
  })
}

test "a made-up cursor with the right checksum is refused if its place isn't a rival's" {
  with_server(() => {
    refused = page_after(log_in("dora"), "/rivals", "zz.78388386")
    expect_bad_field(refused, "cursor")
    expect refused.contains("isn't a cursor")
  })
}

test "a cursor still works after its row is deleted, and after a restart" {
  with_server(() => {
    dora = log_in("dora")
    latest = fill_lists(dora)
    cursors = lists.map(list => first_cursor(dora, list))
    expect dora.delete(latest).status() == 204
    _ = add_result(dora, "D", "2026-03-04", wide_prices)
    expect rename(dora, "Acme", "Abel").status() == 200
    kill()
    start([])

    shown = [
      "jobs.0.reference", "gaps.0.reference", "trials.0.reference", "rivals.0.name",
      "spreads.0.job_type",
    ]
    firsts = List.filled_by(5, i => page_after(dora, lists[i], "").text_at(shown[i]))
    expect firsts == ["D", "D", "D", "Abel", "schools"]
    seconds = List.filled_by(5, i => page_after(dora, lists[i], cursors[i]).text_at(shown[i]))
    expect seconds == ["B", "B", "B", "Birch", "roads"]
  })
}

fn references_of(page: Reply) -> List<Text> {
  List.filled_by(page.int_at("jobs.size"), i => page.text_at("jobs.{i}.reference"))
}

test "a cursor works with another limit or selection" {
  with_server(() => {
    dora = log_in("dora")
    _ = add_result(dora, "A", "2026-03-01", [])
    _ = add_result(dora, "B", "2026-03-02", [], job_type: "schools")
    _ = add_result(dora, "C", "2026-03-03", [])
    rest = "/jobs?cursor={dora.get("/jobs?limit=1").text_at("next")}"
    expect references_of(dora.get(rest)) == ["B", "A"]
    expect references_of(dora.get("{rest}&job_type=roads")) == ["A"]
  })
}
