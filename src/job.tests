import ./samples { bid, opened_job, overturned }

fn job_with(expected: [Str], opened: [Bid]) -> Job {
  var job = opened_job(5, opened)
  job.tender.expected_rivals = expected.map(name => Name(name))
  job
}

test "a renamed bid keeps its place, price and rulings" {
  (ours, birch) = (bid("us", 3), bid("Birch", 2, disqualified_on: 7))
  var job = job_with(["Birch", "ACME"], [ours, overturned(bid("Acme", 1, 6), 8), birch])
  job.rename_rival(Name("acme"), Name("Cole"))
  expect job == job_with(["Birch", "Cole"], [ours, overturned(bid("Cole", 1, 6), 8), birch])
}

test "two rivals have both bid even if one was disqualified, but not if one was only expected" {
  job = job_with(["Cole"], [bid("Acme", 1, each(none, some(6))), bid("Birch", 2)])
  expect job.has_bids_by_both(Name("Acme"), Name("BIRCH"))
  expect not job.has_bids_by_both(Name("Acme"), Name("ACME"))
  expect not job.has_bids_by_both(Name("Acme"), Name("Cole"))
}

test "a job that expects both names keeps the first" {
  (from, to, kept) = each(("Acme", "COLE", ["COLE", "Birch"]), ("Cole", "ACME", ["Acme", "Birch"]))
  var job = job_with(["Acme", "Birch", "Cole"], [])
  job.rename_rival(Name(from), Name(to))
  expect job == job_with(kept, [])
}
