import ./samples { bid, day, opened_job }

test "prices and disqualifications each count from the day after they're published" {
  jobs = [opened_job(10, [bid("us", 90), bid("Acme", 95, disqualified_on: 20), bid("Birch", 110)])]
  expect lessons_from(jobs, :past(day(10))).is_empty()
  for number in [11, 20] {
    expect lessons_from(jobs, :past(day(number)))[0].prices.map(it => it.rival) == ["acme", "birch"]
  }

  expect lessons_from(jobs, :past(day(21)))[0].prices == [RivalPrice { rival: "birch", price: 110 }]
}
