// Which names are the same, which are blank, and which a rival can bid under.
import json
import unicode
import server/scenarios { TestClient }
import ./histories { disputed_prices }
import ./replies { expect_refusal }
import ./requests {
  add_job, add_result, disqualify, log_in, opening, reinstate, rename, ruling_path, tender,
}
import ../main { with_server }

with scenarios

test "a job isn't saved again under a reference that only looks different" {
  with_server(() => {
    dora = log_in("dora")
    _ = add_job(dora, tender("T-1", "2026-03-02"))
    for alike in ["T-\u{200b}1", "T\u{2013}1"] {
      expect_refusal(dora.post("/jobs", tender(alike, "2026-03-02")), "409 reference_taken")
    }

    expect dora.post("/jobs", tender("T1", "2026-03-02")).status() == 201
    expect dora.post("/jobs", tender("\u{200b}", "2026-03-02")).status() == 400
  })
}

test "spellings that look alike are one rival, and one type of job" {
  with_server(() => {
    (dora, straight, curly) = (log_in("dora"), "O'Neil", "O\u{2019}Neil")
    first = add_result(dora, "A", "2026-03-02", [(straight, "104000")])
    second = add_result(dora, "B", "2026-04-01", [(curly, "112000")], job_type: "ro\u{ad}ads")
    expect dora.get("/rivals").json_at("rivals") == `[{"name":"O'Neil","bids":2}]`
    expect dora.get("/advice?job_type=roads&estimate=100000").int_at("results") == 2
    expect dora.get(second).text_at("opening.rival_bids.0.rival") == curly

    for job in [first, second] {
      for name in [straight, curly] {
        expect disqualify(dora, job, name, "2026-05-04").json_at("opening.price_to_beat") == "null"
        expect reinstate(dora, job, name, "2026-05-04").status() == 200
      }
    }

    both = opening("2026-03-02", [(straight, "104000"), (curly, "112000")])
    expect_refusal(dora.put("{first}/opening", both), "400 duplicate_rival")
  })
}

test "a name that would look blank gets 400, wherever it's given" {
  with_server(() => {
    (dora, day) = (log_in("dora"), "2026-03-02")
    job = add_result(dora, "A", day, disputed_prices)
    for blank in [" ", "\u{200b}", "\u{feff} \u{ad}\u{a0}"] {
      escaped = blank.percent_encode()
      for reply in [
        dora.post("/jobs", tender(blank, day)),
        dora.post("/jobs", tender("B", day, job_type: blank)),
        dora.put(job, tender("A", day, expected: [blank])),
        dora.put("{job}/opening", opening(day, [(blank, "90")])),
        dora.get("/jobs?job_type={escaped}"),
        dora.get("/spreads?job_type={escaped}"),
        dora.get("/advice?estimate=1&job_type={escaped}"),
        dora.get("/advice?estimate=1&job_type=roads&rival={escaped}"),
        dora.get("/rivals/{escaped}"),
        rename(dora, blank, "Acme"),
        rename(dora, "Acme", blank),
        disqualify(dora, job, blank, day),
        dora.delete(ruling_path(job, "reinstatements", blank)),
      ] {
        expect reply.status() == 400
      }
    }
  })
}

test "a rival can be disqualified and looked up whatever punctuation is in their name" {
  with_server(() => {
    dora = log_in("dora")
    for name in ["O'Neil & Sons, Inc.", "A+B 100% (JV) #2?", "Müller/Ørsted; GmbH"] {
      job = add_result(dora, name, "2027-02-01", [(name, "90")])
      expect disqualify(dora, job, name, "2027-02-01").json_at("opening.price_to_beat") == "null"
      record = dora.get("/rivals/{name.percent_encode()}")
      expect record.text_at("name") == name and record.json_at("records.0.mean_ratio") == "null"
    }
  })
}

test "a bid is recorded only under a name by which it can be disqualified" {
  with_server(() => {
    dora = log_in("dora")
    job = add_job(dora, tender("T1", "2027-02-01"))
    record = "{job}/opening"
    for name in [`Acme\u0002Ltd`, `Acme\u007f`, ".", " .. ", "A/./S", `A\\..`, "Acme;.", `\ufffd`] {
      expect dora.put(record, opening("2027-02-01", [(name, "90")])).text_at("error")
        == "unusable_name"
    }

    for name in ["...", "J. Dahl A./S.", "Acme; .", "M\u{fffd}ller"] {
      expect dora.put(record, opening("2027-02-01", [(name, "90")])).status() == 200
      expect disqualify(dora, job, name, "2027-02-01").json_at("opening.price_to_beat") == "null"
      expect dora.delete("{job}/disqualifications/rivals/{name.percent_encode()}").status() == 200
    }
  })
}

// Leaves the job without a disqualification, so that it can be used again.
fn expect_refused_or_open_to_disqualification(clerk: TestClient, job: Str, name: Str) {
  quoted = json.quote(name)
  opened = clerk.put("{job}/opening", opening("2027-02-01", [(quoted[1..quoted.size - 1], "90")]))
  if opened.status() == 400 { return }
  shown = opened.text_at("opening.rival_bids.0.rival")
  expect disqualify(clerk, job, shown, "2027-02-01").json_at("opening.price_to_beat") == "null"
  expect clerk.delete("{job}/disqualifications/rivals/{shown.percent_encode()}").status() == 200
}

type NameChars = List<Size> where it.size <= 8

test "any rival whose bid is recorded can be disqualified" (picks: NameChars) {
  pieces = [".", "..", "/", `\`, ";", "a", " ", "%2e", "?", "\t", "\u{1}", "\u{85}", "\u{200b}"]
  name = picks.map(pick => pieces[pick % pieces.size]).join("")
  with_server(() => {
    dora = log_in("dora")
    job = add_job(dora, tender("T1", "2027-02-01"))
    expect_refused_or_open_to_disqualification(dora, job, name)
  })
}

test "a rival can be disqualified whatever kind of character is in their name" {
  set_time_limit(5m)

  // The first and last of each run of controls, formats, separators, punctuation and symbols.
  edges = ["Cc", "Cf", "Co", "Z", "P", "S"].flat_map(category => {
    unicode.category_ranges(category) else panic("it's a category")
  })

  with_server(() => {
    dora = log_in("dora")
    job = add_job(dora, tender("T1", "2027-02-01"))
    for code in Set.of(edges + List.filled_by(128, ascii => ascii)) {
      char = Char(u32(code))
      expect_refused_or_open_to_disqualification(dora, job, "{char}")
      expect_refused_or_open_to_disqualification(dora, job, "A{char}S")
    }
  })
}
