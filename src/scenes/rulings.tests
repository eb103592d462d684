// Disqualifications and reinstatements, and what they do to the reports.
import tasks
import server/scenarios { kill, start }
import ./histories {
  add_dispute, close_prices, disputed_podium, disputed_prices, expect_acme_is_back, tried_markups,
}
import ./replies { expect_refusal }
import ./requests { add_job, add_result, disqualify, hire, log_in, opening, reinstate, tender }
import ../main { with_server }

with scenarios

test "a disqualified bid isn't the price to beat, until that's deleted" {
  with_server(() => {
    cleo = hire("cleo", "clerk")
    job = add_result(cleo, "T1", "2027-02-01", [("us", "80"), ("Dahl A/S", "90"), ("Birch", "110")])
    one_left = disqualify(cleo, job, "dahl a/s", "2027-02-05")
    expect one_left.json_at("opening.price_to_beat") == "110.00"
    expect one_left.text_at("opening.rival_bids.0.disqualification.reason") == "no bond"
    expect disqualify(cleo, job, "Birch", "2027-02-01").json_at("opening.price_to_beat") == "null"

    deleted = cleo.delete("{job}/disqualifications/rivals/Dahl%20A%2FS")
    expect deleted.json_at("opening.price_to_beat") == "90.00"

    ours = disqualify(cleo, job, "us", "2027-02-02")
    expect ours.text_at("opening.our_bid.disqualification.announced_on") == "2027-02-02"
    expect cleo.delete("{job}/disqualifications/ours").json_at("opening.our_bid")
      == `{"price":80.00}`
  })
}

test "a disqualification needs a bid, and a date from its opening to today" {
  with_server(() => {
    cleo = hire("cleo", "clerk")
    unopened = add_job(cleo, tender("T0", "2027-02-01"))
    expect disqualify(cleo, unopened, "Acme", "2027-02-02").text_at("error") == "not_opened"

    job = add_result(cleo, "T1", "2027-02-01", [("Acme", "90")])
    expect disqualify(cleo, job, "Birch", "2027-02-02").status() == 404
    expect disqualify(cleo, job, "us", "2027-02-02").status() == 404
    expect disqualify(cleo, job, "Acme", "2027-03-02").text_at("error") == "not_public_yet"
    expect disqualify(cleo, job, "Acme", "2027-01-31").text_at("error")
      == "disqualified_before_opened"
  })
}

test "correcting an opening never makes a disqualified bid valid" {
  with_server(() => {
    cleo = hire("cleo", "clerk")
    job = add_result(cleo, "T1", "2027-02-01", [("Acme", "90"), ("Birch", "110")])
    expect disqualify(cleo, job, "Acme", "2027-02-05").status() == 200

    path = "{job}/opening"
    corrected = cleo.put(path, opening("2027-02-01", [("Birch", "111"), ("ACME", "91")]))
    expect corrected.json_at("opening.price_to_beat") == "111.00"

    renamed = cleo.put(path, opening("2027-02-01", [("Acme Ltd", "91"), ("Birch", "111")]))
    expect renamed.text_at("error") == "drops_disqualification"
    later = cleo.put(path, opening("2027-02-06", [("Acme", "91"), ("Birch", "111")]))
    expect later.text_at("error") == "disqualified_before_opened"
    expect cleo.get(job).body == corrected.body
  })
}

test "a disqualification and a correction that arrive together are both kept" {
  with_server(() => {
    cleo = hire("cleo", "clerk")
    job = add_result(cleo, "T1", "2027-02-01", [("Acme", "90"), ("Birch", "110")])
    correction = opening("2027-02-01", [("Acme", "90"), ("Birch", "111")])
    _ = simulate(only: [], () => tasks.map_index(2, i => {
      if i == 0 {
        disqualify(cleo, job, "Acme", "2027-02-05")
      } else {
        cleo.put("{job}/opening", correction)
      }
    }))

    expect cleo.get(job).json_at("opening.price_to_beat") == "111.00"
  })
}

test "a second notice replaces a disqualification, unless it has a later date" {
  with_server(() => {
    dora = log_in("dora")
    (job, notice) = (add_dispute(dora), "opening.rival_bids.0.disqualification")
    expect_refusal(disqualify(dora, job, "Acme", "2026-04-20", "late"), "409 already_ruled")
    reworded = disqualify(dora, job, "Acme", "2026-03-09", "late")
    expect tried_markups(dora) == "11.50 11.50 11.50 11.50"
    expect reworded.json_at(notice) == `{"announced_on":"2026-03-09","reason":"late"}`
    expect reworded.json_at("opening.rival_bids.0.rulings")
      == `[{"kind":"disqualified","announced_on":"2026-03-09","reason":"late"}]`

    earlier = disqualify(dora, job, "Acme", "2026-03-05", "unsigned")
    expect earlier.json_at(notice) == `{"announced_on":"2026-03-05","reason":"unsigned"}`
  })
}

test "a mistaken second notice is refused, so there's no real one to lose in undoing it" {
  with_server(() => {
    dora = log_in("dora")
    job = add_result(dora, "A", "2026-03-02", close_prices)
    rulings = "opening.rival_bids.0.rulings"
    real = disqualify(dora, job, "Acme", "2026-03-10", "no bond")
    expect real.json_at(rulings)
      == `[{"kind":"disqualified","announced_on":"2026-03-10","reason":"no bond"}]`
    expect real.json_at("opening.price_to_beat") == "114000.00"

    expect_refusal(disqualify(dora, job, "Acme", "2026-07-10", "late"), "409 already_ruled")
    expect_refusal(disqualify(dora, job, "Acme", "2027-03-02", "late"), "400 not_public_yet")
    expect dora.get(job).body == real.body

    expect disqualify(dora, job, "Acme", "2026-03-10", "no bid bond").json_at(rulings)
      == `[{"kind":"disqualified","announced_on":"2026-03-10","reason":"no bid bond"}]`
    expect disqualify(dora, job, "Acme", "2026-03-09", "no bid bond").json_at(rulings)
      == `[{"kind":"disqualified","announced_on":"2026-03-09","reason":"no bid bond"}]`

    // This is how docs/reference.md says to move a date later.
    expect dora.delete("{job}/disqualifications/rivals/Acme").status() == 200
    expect disqualify(dora, job, "Acme", "2026-03-10", "no bond").body == real.body
  })
}

test "deleting a notice doesn't bring back the one that it replaced" {
  with_server(() => {
    dora = log_in("dora")
    job = add_result(dora, "A", "2026-03-02", close_prices)
    for day in ["2026-03-10", "2026-03-09"] {
      expect disqualify(dora, job, "Acme", day).status() == 200
    }

    deleted = dora.delete("{job}/disqualifications/rivals/Acme")
    expect deleted.json_at("opening.rival_bids.0") == `{"rival":"Acme","price":104000.00}`
    expect deleted.json_at("opening.price_to_beat") == "104000.00"

    // With no idempotency key, a notice that's sent again overturns an appeal of the same day.
    expect disqualify(dora, job, "Acme", "2026-03-10").status() == 200
    expect reinstate(dora, job, "Acme", "2026-03-10").status() == 200
    again = disqualify(dora, job, "Acme", "2026-03-10")
    expect again.int_at("opening.rival_bids.0.rulings.size") == 3
    expect again.json_at("opening.price_to_beat") == "114000.00"
  })
}

test "a later reinstatement is refused too, but a later ruling of the other kind is added" {
  with_server(() => {
    dora = log_in("dora")
    job = add_result(dora, "A", "2026-03-02", disputed_prices)
    (bidder, bid) = each(("Acme", "opening.rival_bids.0"), ("us", "opening.our_bid"))
    expect disqualify(dora, job, bidder, "2026-03-10").status() == 200
    expect_refusal(disqualify(dora, job, bidder, "2026-03-11"), "409 already_ruled")

    reinstated = reinstate(dora, job, bidder, "2026-04-01")
    expect_refusal(reinstate(dora, job, bidder, "2026-04-02"), "409 already_ruled")
    expect dora.get(job).body == reinstated.body

    again = disqualify(dora, job, bidder, "2026-07-10")
    expect again.int_at("{bid}.rulings.size") == 3
    expect again.text_at("{bid}.rulings.2.announced_on") == "2026-07-10"
  })
}

test "an appeal changes only the trials of jobs that were due after it" {
  with_server(() => {
    dora = log_in("dora")
    job = add_dispute(dora)
    expect reinstate(dora, job, "Acme", "2026-05-04").status() == 200
    expect_acme_is_back(dora, job)

    kill()
    start([])
    expect_acme_is_back(dora, job)

    path = "{job}/opening"
    expect dora.put(path, opening("2026-03-02", disputed_prices)).status() == 200
    without_acme = opening("2026-03-02", [("us", "106000"), ("Birch", "112000")])
    expect_refusal(dora.put(path, without_acme), "409 drops_disqualification")
    expect_refusal(
      dora.put(path, opening("2026-03-10", disputed_prices)),
      "409 disqualified_before_opened",
    )
    expect_acme_is_back(dora, job)
  })
}

test "a reinstated bid can be disqualified again, and only its latest ruling can be deleted" {
  with_server(() => {
    dora = log_in("dora")
    job = add_dispute(dora)
    expect reinstate(dora, job, "Acme", "2026-05-04").status() == 200
    again = disqualify(dora, job, "Acme", "2026-06-01")
    expect again.int_at("opening.rival_bids.0.rulings.size") == 3
    expect again.text_at("opening.rival_bids.0.disqualification.announced_on") == "2026-06-01"
    expect tried_markups(dora) == "11.50 11.50 3.50 11.50"
    expect disputed_podium(dora) == "us, then Birch by 6000.00"

    expect_refusal(dora.delete("{job}/reinstatements/rivals/Acme"), "409 not_latest_ruling")
    expect dora.delete("{job}/disqualifications/rivals/Acme").status() == 200
    expect_refusal(dora.delete("{job}/disqualifications/rivals/Acme"), "409 not_latest_ruling")
    expect_acme_is_back(dora, job)
  })
}

test "a reinstatement needs a clerk, a disqualification, and a date from that to today" {
  with_server(() => {
    (dora, esme) = (log_in("dora"), hire("esme", "estimator"))
    job = add_dispute(dora)
    before = dora.get(job).body
    expect_refusal(reinstate(dora, job, "Birch", "2026-05-04"), "409 not_disqualified")
    expect_refusal(reinstate(dora, job, "Acme", "2026-03-08"), "409 ruling_out_of_order")
    expect_refusal(reinstate(dora, job, "Acme", "2027-03-02"), "400 not_public_yet")
    expect_refusal(reinstate(esme, job, "Acme", "2026-05-04"), "403 not_allowed")
    expect dora.delete("{job}/reinstatements/rivals/Acme").body == before
    expect dora.get(job).body == before

    expect reinstate(dora, job, "Acme", "2026-03-09").status() == 200
    expect tried_markups(dora) == "3.50 3.50 3.50 3.50"
  })
}

test "the firm's own bid can be reinstated" {
  with_server(() => {
    dora = log_in("dora")
    job = add_dispute(dora)
    expect disqualify(dora, job, "us", "2026-03-10").status() == 200
    expect disputed_podium(dora) == "Birch alone"
    expect reinstate(dora, job, "us", "2026-03-20").status() == 200
    expect disputed_podium(dora) == "us, then Birch by 6000.00"
    expect dora.delete("{job}/reinstatements/ours").status() == 200
    expect disputed_podium(dora) == "Birch alone"
  })
}

test "a tenth ruling is refused, but the ninth can be replaced" {
  with_server(() => {
    dora = log_in("dora")
    job = add_dispute(dora)
    for month in 4..8 {
      expect reinstate(dora, job, "Acme", "2026-0{month}-01").status() == 200
      expect disqualify(dora, job, "Acme", "2026-0{month}-02").status() == 200
    }

    expect_refusal(reinstate(dora, job, "Acme", "2026-08-01"), "409 too_many_rulings")
    expect_refusal(disqualify(dora, job, "Acme", "2026-06-30"), "409 ruling_out_of_order")
    expect_refusal(disqualify(dora, job, "Acme", "2026-07-03"), "409 already_ruled")
    replaced = disqualify(dora, job, "Acme", "2026-07-01", "late")
    expect replaced.int_at("opening.rival_bids.0.rulings.size") == 9
    expect replaced.json_at("opening.rival_bids.0.rulings.8")
      == `{"kind":"disqualified","announced_on":"2026-07-01","reason":"late"}`
  })
}

test "a correction and the earlier of two notices of an appeal are kept, if all arrive together" {
  with_server(() => {
    dora = log_in("dora")
    job = add_dispute(dora)
    _ = simulate(only: [], () => tasks.map_index(3, i => match i {
      0 => reinstate(dora, job, "Acme", "2026-05-04")
      1 => reinstate(dora, job, "Acme", "2026-06-15")
      else =>
        dora.put("{job}/opening", opening("2026-03-02", disputed_prices + [("Cedar", "120000")]))
    }))

    expect dora.get(job).int_at("opening.rival_bids.size") == 3
    expect_acme_is_back(dora, job)
  })
}

type DayOfApril = Int where 1 <= it <= 5
data News { is_about_acme: Bool, is_appeal: Bool, day: DayOfApril }
type DrawnNews = List<News> where it.size <= 12

test "news never changes the advice in the trial of a job that was due by then" (drawn: DrawnNews) {
  with_server(() => {
    dora = log_in("dora")
    job = add_result(dora, "A", "2026-03-02", disputed_prices)
    for day in 1..=5 { _ = add_result(dora, "T{day}", "2026-04-0{day}", []) }

    for news in drawn {
      (bidder, day) = (if news.is_about_acme { "Acme" } else { "Birch" }, "2026-04-0{news.day}")
      trials = "/trials?from=2026-04-01&to={day}&step=5"
      before = dora.get(trials)
      reply = if news.is_appeal {
        reinstate(dora, job, bidder, day)
      } else {
        disqualify(dora, job, bidder, day)
      }

      expect reply.status() == 200
        or reply.text_at("error") is "not_disqualified" | "ruling_out_of_order" | "too_many_rulings"
          | "already_ruled"
      expect dora.get(trials).body == before.body
    }
  })
}
