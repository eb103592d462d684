// The requests that scenes send. Dates and amounts are text, so that a scene can send bad ones.
import json
import server/scenarios { Reply, TestClient, anonymous, as_user }

pub fn log_in(name: Str) -> TestClient {
  as_user(name)
    .with_login(anonymous().post("/login", "name={name}&password={name}+password", :form))
}

pub fn new_person(name: Str, role: Str) -> Text {
  json.object().put("name", name).put("password", "{name} password").put("role", role).finish()
}

// Has the first director add someone, and signs them in.
pub fn hire(name: Str, role: Str) -> TestClient {
  expect log_in("dora").post("/staff", new_person(name, role)).status() == 201
  log_in(name)
}

// The body that posts or corrects a job. It leaves out `expected_rivals` if there are none.
pub fn tender(
  reference: Str,
  bids_due: Str,
  estimate: Str = "100000",
  job_type: Str = "roads",
  expected: [Text] = [],
) -> Text {
  rivals = if expected.is_empty() { "" } else { `,"expected_rivals":` + json.encode(expected) }
  `{"reference":"REFERENCE","job_type":"TYPE","estimate":ESTIMATE,"bids_due":"DUE"RIVALS}`
    .replace("REFERENCE", reference)
    .replace("TYPE", job_type)
    .replace("ESTIMATE", estimate)
    .replace("DUE", bids_due)
    .replace("RIVALS", rivals)
}

// Returns the new job's path.
pub fn add_job(clerk: TestClient, body: Str) -> Text {
  "/jobs/{clerk.post("/jobs", body).text_at("id")}"
}

// The body that records an opening. The bidder "us" is the firm itself.
pub fn opening(opened_on: Str, prices: [(Str, Str)]) -> Text {
  var ours = "null", rivals = List<Text>()
  for (bidder, price) in prices {
    if bidder == "us" {
      ours = price
    } else {
      rivals.push("\{\"rival\":\"{bidder}\",\"price\":{price}}")
    }
  }

  "\{\"opened_on\":\"{opened_on}\",\"our_price\":{ours},\"rival_bids\":[{rivals.join(",")}]}"
}

// Posts a job whose bids were due and opened on the same day, and returns its path.
pub fn add_result(
  clerk: TestClient,
  reference: Str,
  day: Str,
  prices: [(Str, Str)],
  estimate: Str = "100000",
  job_type: Str = "roads",
) -> Text {
  job = add_job(clerk, tender(reference, day, estimate, job_type))
  expect clerk.put("{job}/opening", opening(day, prices)).status() == 200
  job
}

// `route` is "disqualifications" or "reinstatements".
pub fn ruling_path(job: Str, route: Str, bidder: Str) -> Text {
  "{job}/{route}/{if bidder == "us" { "ours" } else { "rivals/{bidder.percent_encode()}" }}"
}

pub fn notice_body(announced_on: Str, reason: Str) -> Text {
  json.object().put("announced_on", announced_on).put("reason", reason).finish()
}

pub fn disqualify(
  clerk: TestClient,
  job: Str,
  bidder: Str,
  announced_on: Str,
  reason: Str = "no bond",
) -> Reply {
  clerk.put(ruling_path(job, "disqualifications", bidder), notice_body(announced_on, reason))
}

pub fn reinstate(clerk: TestClient, job: Str, bidder: Str, announced_on: Str) -> Reply {
  clerk.put(ruling_path(job, "reinstatements", bidder), notice_body(announced_on, "appeal"))
}

pub fn rename(clerk: TestClient, from: Str, to: Str) -> Reply {
  clerk.post("/rename-rival", json.object().put("from", from).put("to", to).finish())
}

pub fn set_spread(director: TestClient, job_type: Str, spread: Str) -> Reply {
  director.put("/spreads", "\{\"job_type\":\"{job_type}\",\"spread\":{spread}}")
}

pub const roads_advice = "/advice?job_type=roads&estimate=100000"
pub const lists = ["/jobs", "/gaps", "/trials", "/rivals", "/spreads"]

pub fn page_after(reader: TestClient, list: Str, cursor: Str) -> Reply {
  reader.get("{list}?limit=1&cursor={cursor.percent_encode()}")
}

pub fn first_cursor(reader: TestClient, list: Str) -> Text {
  page_after(reader, list, "").text_at("next")
}

// Follows a list's cursors to its end, two items at a time.
pub fn pages_of(reader: TestClient, path: Str) -> List<Reply> {
  var pages = List<Reply>(), cursor = ""
  loop {
    page = reader.get("{path}&limit=2&cursor={cursor}")
    pages.push(page)
    if page.json_at("next") == "null" { return pages }
    cursor = page.text_at("next")
  }
}
