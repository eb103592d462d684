import ./samples { day }

test "the 10,001st setting is refused, but the day's own can still be replaced" {
  var state = State {}
  for number in 0..10_000 {
    _ = save(edit state, Name("type {number % 2}"), 4, day(number / 2))
  }

  for (job_type, today) in [("type 0", 5_000), ("type 2", 4_999)] {
    expect save(edit state, Name(job_type), 4, day(today)) fails error.Error {
      status: 409,
      code: "too_many_spreads",
      ..,
    }
  }

  expect save(edit state, Name("TYPE 0"), 2, day(4_999)) == day(4_999)
  expect state.spreads.size() == 10_000 and state.spreads.get(("type 0", day(4_999)))?.spread == 2
}
