// Compares the server's lists and reports with what reports.tests says of the model.
import json
import time { Date }
import server/scenarios { Reply, TestClient }
import ./ledger { Cash, Details, Entry, Filter, Ledger, plain }
import ./moves { Firm, Spelling, later }
import ./reports { Point, Record, TrackRecord, TrialRow }
import ../scenes/replies { items_of }
import ../scenes/requests { pages_of }

const markups = [-4, 3, 10, 17]
const markups_query = "min_markup=-4&max_markup=17&step=7"

// The spreads that a request asks for.
const overrides: List<Cash?> = [none, 7.25]

fn advice_query(override: Cash?) -> Text {
  markups_query + (override.map(spread => "&spread={spread}") else "")
}

pub fn compare_everything(model: Ledger, reader: TestClient) {
  compare_lists(model, reader, Filter {})
  compare_rivals(model, reader)
  for job in model.jobs {
    asked = job.details
    named = asked.expected_rivals.map(name => "&rival={name.percent_encode()}").join("")
    query = "job_type={asked.job_type.percent_encode()}&estimate={asked.estimate}{named}"
    for override in overrides {
      if job.opened_on is none { _ = compare_job_advice(model, reader, job, override) }
      reply = reader.get("/advice?{query}&{advice_query(override)}")
      _ = compare_advice(model, reply, asked, past_day: none, override)
    }
  }
}

pub fn compare_lists(model: Ledger, reader: TestClient, filter: Filter) {
  jobs = model.select(filter)
  listed = pages_of(reader, "/jobs?{filter.query()}").flat_map(page => items_of(page, "jobs"))
  expect listed == jobs.map(job => job.to_json())

  gaps = jobs.filter_map(job => reports.gap_row(job))
  pages = pages_of(reader, "/gaps?{filter.query()}")
  expect pages.flat_map(page => items_of(page, "gaps")) == gaps.map(row => json.encode(row))
  for page in pages {
    expect page.json_at("totals") == json.encode(reports.gap_totals(gaps))
  }

  settings = model.settings
    .filter(it => plain(it.job_type) == plain(filter.job_type else it.job_type))
    .sorted_by(it => (it.set_on, plain(it.job_type)))
  of_type = "/spreads?job_type={(filter.job_type else "").percent_encode()}"
  shown = pages_of(reader, of_type).flat_map(page => items_of(page, "spreads"))
  expect shown == settings.reversed().map(it => json.encode(it))

  var records = List<reports.SpreadRecord>()
  for override in overrides + [some(0)] {
    trials = compare_trials(model, reader, filter, override)
    if override is some(spread) { records.push(reports.spread_record(spread, trials)) }
  }

  asked = records.map(record => "&spread={record.spread}").join("")
  expect reader.get("/track-record?{filter.query()}&{markups_query}{asked}").body
    == json.encode(TrackRecord {
      complete: true,
      spreads: records.sorted_by(record => record.spread),
    })
}

fn compare_trials(
  model: Ledger,
  reader: TestClient,
  filter: Filter,
  override: Cash?,
) -> List<TrialRow> {
  trials = model.select(filter).filter(job => job.opened_on is not none).map(job => {
    (results, best) = compare_job_advice(model, reader, job, override)
    spread = override else model.spread_on(job.details.job_type, job.details.bids_due)
    reports.trial_row(job, spread, results, best)
  })

  var done = 0
  for page in pages_of(reader, "/trials?{filter.query()}&{advice_query(override)}") {
    expected = trials[done..].first_items(2)
    expect items_of(page, "trials") == expected.map(row => json.encode(row))
    expect page.json_at("page_totals") == json.encode(reports.trial_totals(expected))
    done += expected.size
  }

  expect done == trials.size
  trials
}

fn compare_job_advice(
  model: Ledger,
  reader: TestClient,
  job: Entry,
  override: Cash?,
) -> (Int, Point?) {
  reply = reader.get("/jobs/{job.id}/advice?{advice_query(override)}")

  // The steps are taken at 09:00 UTC, when it's still yesterday in the far west.
  is_being_priced = job.opened_on is none and job.details.bids_due >= later(model.today, -1)
  past_day = if is_being_priced { none } else { some(job.details.bids_due) }
  compare_advice(model, reply, job.details, past_day, override)
}

// Returns how many results the advice rests on, and its best point. A chance has four places, so
// it's checked to within its rounding, and the rest is worked out exactly from what was sent.
fn compare_advice(
  model: Ledger,
  reply: Reply,
  asked: Details,
  past_day: Date?,
  override: Cash?,
) -> (Int, Point?) {
  spread = override else model.spread_on(asked.job_type, past_day)
  expect reply.json_at("spread") == "{spread}"
  seen = reports.evidence(model, asked, past_day)
  lowest = seen.filter(it => it.is_lowest)
  expect reply.int_at("results") == lowest.size
  unknown = asked.expected_rivals.filter(name => not seen.any(it => it.rival == plain(name)))
  expect json.decode<List<Text>>(reply.json_at("unknown_rivals")) == unknown
  effective = json.decode<F64>(reply.json_at("effective_results"))
  expect (effective - lowest.sum(it => it.weight)).abs() < 0.0051

  curve = json.decode<List<Point>>(reply.json_at("curve"))
  expect curve.size == if seen.is_empty() { 0 } else { markups.size }
  for at, point in curve {
    chance = reports.chance(seen, asked.expected_rivals, markups[at], spread)
    expect (F64(point.chance) - chance).abs() < 0.0002
    expect point == reports.point(asked.estimate, markups[at], point.chance)
  }

  best = reports.best(curve)
  expect json.decode<Point?>(reply.json_at("best")) == best
  (lowest.size, best)
}

fn compare_rivals(model: Ledger, reader: TestClient) {
  known = reports.rivals(model)
  listed = pages_of(reader, "/rivals?").flat_map(page => items_of(page, "rivals"))
  expect listed == known.map(rival => json.encode(rival))

  for firm in Firm.all {
    spelling = Spelling.all[Int(firm) % 3]
    reply = reader.get("/rivals/{spelling.of(firm.name).percent_encode()}")
    rival = known.first_where(it => plain(it.name) == firm.name) else {
      expect reply.status() == 404
      continue
    }

    sent = json.decode<List<Record>>(reply.json_at("records"))
    expected = reports.records(model, rival.name)
    expect reply.text_at("name") == rival.name and sent.size == expected.size
    for at, exact in expected {
      Record { effective_bids, mean_ratio, .. } = sent[at]
      expect sent[at] == Record { ..exact, effective_bids, mean_ratio }
      expect (effective_bids - exact.effective_bids).abs() < 0.0051
      expect ((mean_ratio else -1.0) - (exact.mean_ratio else -1.0)).abs() < 0.00006
    }
  }
}
