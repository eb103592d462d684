import ./money { Amount }
import ./names { Name }
import ./samples { bid, day, opened_job }

const everything = Filter { type_key: none, from: none, to: none }

// There's a job on each of 20 days, and they aren't saved in that order.
fn twenty_jobs() -> State {
  var state = State {}
  for number in 0..20 {
    on = number * 7 % 20
    var job =
      opened_job(on, [bid("us", 105), bid("Acme", Amount(104 + number))], job_type: "type {on % 2}")
    job.tender.reference = Name("T{number}")
    state.jobs.put("{number}", job)
  }

  state
}

test "a selection that's too large is cut to its latest jobs, the same for every spread" {
  (state, markups, spreads) = (twenty_jobs(), [Markup(3), Markup(9)], [Spread(0), Spread(4)])
  since = List.filled_by(20, first => {
    report_of(state, Filter { ..everything, from: day(first) }, markups, spreads, max_steps)
  })

  var sizes = Set<Int>()
  for budget in 0..50_000 by 200 {
    report = report_of(state, everything, markups, spreads, budget)
    if report.complete { expect report == since[0] }
    expect since.any(whole => whole.complete and whole.spreads == report.spreads)
    sizes.add(report.spreads[0].totals.jobs)
  }

  // The first job of each type has nothing to learn from.
  expect sizes.keys() == List.filled_by(18, size => size + 1)
}

test "600 jobs of five rivals each fit, whatever their names and however many are expected" {
  rivals = List.filled_by(50, i => "{i}".pad_end(200, 'x'))
  bids = [bid("us", 105)] + rivals.first_items(5).map(rival => bid(rival, 110))
  expected_rivals = rivals.first_items(each(0, 5, 50)).map(rival => Name(rival))
  jobs = List.filled_by(600, on => opened_job(on, bids))
  expect 5 * jobs.sum(job => steps_to_try(Tender { ..job.tender, expected_rivals }, jobs, 61))
    <= max_steps
}
