import ./samples { bid, day, opened_job }

fn question_for(estimate: Amount, rivals: [Str] = []) -> Question {
  Question { job_type: Name("Roads"), estimate, rivals: rivals.map(rival => Name(rival)) }
}

fn chance_at(markup: Markup, question: Question, jobs: [Job]) -> Chance {
  advise(question, jobs, day(1000), [markup]).curve[0].chance
}

test "the best markup is the one with the most expected profit" {
  jobs = [
    opened_job(1000, [bid("Acme", 106), bid("Birch", 130)]),
    opened_job(1000, [bid("Acme", 116)]),
  ]
  advice = advise(question_for(1000.01), jobs, day(1001), [-1, 5, 10, 15, 20])
  expect advice.curve.map(point => point.expected_profit) == [-10.01, 50, 50, 75, 0]
  expect advice.best == Point { markup: 15, price: 1150.01, chance: 0.5, expected_profit: 75 }
  expect advice.results == 2 and advice.effective_results == 2

  expect advise(question_for(1000), jobs, day(1001), [5, 10]).best?.markup == 5
  expect advise(question_for(1000), jobs, day(1001), [-1, 0, 20]).best is none
}

test "there's no advice without a rival's valid bid on a job of the same type" {
  jobs = [
    opened_job(1, [bid("Acme", 110)], job_type: "schools"),
    opened_job(1, [bid("us", 105), bid("Acme", 110, disqualified_on: 1)]),
  ]
  advice = advise(question_for(100, each([], ["Acme"])), jobs, day(2), [5])
  expect advice == Advice { results: 0, effective_results: 0, best: none, curve: [] }
}

test "a result counts for half after a year, and for a quarter at the next size" {
  lost = opened_job(999, [bid("Acme", 105)])
  expect chance_at(10, question_for(100), [lost, opened_job(634, [bid("Acme", 120)])]) == 0.3333

  larger = opened_job(999, [bid("Acme", 360_000)], estimate: 300_000)
  expect chance_at(10, question_for(100), [lost, larger]) == 0.2
  expect chance_at(10, question_for(300_000), [lost, larger]) == 0.8
}

test "naming the rivals uses their own records" {
  jobs = List.filled(2, opened_job(999, [bid("Keen", 105), bid("Dear", 120)]))
  expect chance_at(10, question_for(100), jobs) == 0
  expect chance_at(10, question_for(100, ["keen"]), jobs) == 0.2502
  expect chance_at(10, question_for(100, ["dear"]), jobs) == 0.7498
  expect chance_at(10, question_for(100, ["new"]), jobs) == 0.5
  expect chance_at(10, question_for(100, ["keen", "dear"]), jobs) == 0.2309
}
