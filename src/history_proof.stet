// The proof that nothing which was still unpublished, or was already disqualified, is in a lesson.
part of history

pub spec fn was_opened(job: Job, day: Date) -> Bool {
  job.opening is some(opening) and opening.opened_on < day
}

// Two bids that had been thrown out are alike whatever their prices. Two that hadn't are alike
// whatever happened to them before or later.
spec fn bids_were_alike(a: Bid, b: Bid, day: Date) -> Bool {
  if rulings.were_against(a.rulings, day) {
    rulings.were_against(b.rulings, day)
  } else {
    not rulings.were_against(b.rulings, day) and a.bidder == b.bidder and a.price == b.price
  }
}

// Whether two versions of a job agree on all that had been published, and still stood, when `day`
// began.
pub spec fn were_alike(a: Job, b: Job, day: Date) -> Bool {
  if not was_opened(a, day) { return not was_opened(b, day) }
  a.opening is some(first)
    and b.opening is some(second)
    and a.tender == b.tender
    and first.opened_on == second.opened_on
    and first.bids.size == second.bids.size
    and every at in 0..first.bids.size { bids_were_alike(first.bids[at], second.bids[at], day) }
}

pub proof fn unopened_job_teaches_nothing(jobs: [Job], at: Int, day: Date) {
  require 0 <= at < jobs.size and not was_opened(jobs[at], day)

  claim identical(lessons_from(jobs, :past(day)), lessons_from(jobs.without(at), :past(day)))
}

pub proof fn alike_jobs_teach_the_same(a: [Job], b: [Job], day: Date) {
  require a.size == b.size and every at in 0..a.size { were_alike(a[at], b[at], day) }

  claim identical(lessons_from(a, :past(day)), lessons_from(b, :past(day)))

  if a.size > 0 {
    last = a.size - 1
    alike_jobs_teach_the_same(a[..last], b[..last], day)
    same_lesson(a[last], b[last], day)
  }
}

proof fn same_lesson(a: Job, b: Job, day: Date) {
  require were_alike(a, b, day)

  claim identical(lesson_from(a, :past(day)), lesson_from(b, :past(day)))

  if was_opened(a, day) and a.opening is some(first) and b.opening is some(second) {
    same_prices(first.bids, second.bids, day)
  }
}

proof fn same_prices(a: [Bid], b: [Bid], day: Date) {
  require a.size == b.size and every at in 0..a.size { bids_were_alike(a[at], b[at], day) }

  claim identical(standing_prices(a, :past(day)), standing_prices(b, :past(day)))

  if a.size > 0 { same_prices(a[..a.size - 1], b[..a.size - 1], day) }
}
