// The proof that the prices in the lessons are just those that count on the jobs.
part of advice

import ./history { RivalPrice }

// The advice works out a job's price to beat for itself, as it stood on the day. Once the job's
// rulings are all public, that's the one that the job shows.
pub proof fn price_to_beat_is_the_jobs(job: Job, question: Question, day: Date) {
  require history.was_opened(job, day) and job.tender.job_type.key == question.job_type.key
  require every bid in job.bids() {
    every ruling in bid.rulings { ruling.announced_on < day }
  }

  claim lowest_of(prices_that_count(job, question, day, none))?.price
    == bids.price_to_beat(job.bids())
}

// Jobs of other types have no price that counts, so they needn't be looked up.
pub proof fn other_types_are_ignored(
  advice: Advice,
  question: Question,
  jobs: [Job],
  day: Date,
  markups: [Markup],
) {
  spec alike = jobs.filter(job => job.tender.job_type.key == question.job_type.key)

  require follows_from(advice, question, alike, day, markups)

  claim follows_from(advice, question, jobs, day, markups)

  other_types_have_no_prices(question, jobs, day, none)
  prove every rival in question.rivals {
    alike.flat_map(job => prices_that_count(job, question, day, rival.key))
      == jobs.flat_map(job => prices_that_count(job, question, day, rival.key))
  } by {
    other_types_have_no_prices(question, jobs, day, rival.key)
  }
}

proof fn other_types_have_no_prices(question: Question, jobs: [Job], day: Date, rival: Text?) {
  spec alike = jobs.filter(job => job.tender.job_type.key == question.job_type.key)

  claim alike.flat_map(job => prices_that_count(job, question, day, rival))
    == jobs.flat_map(job => prices_that_count(job, question, day, rival))
  claim alike.filter_map(job => lowest_of(prices_that_count(job, question, day, none)))
    == jobs.filter_map(job => lowest_of(prices_that_count(job, question, day, none)))

  if jobs.size > 0 {
    other_types_have_no_prices(question, jobs[..jobs.size - 1], day, rival)
  }
}

spec fn observed(
  prices: [RivalPrice],
  estimate: Amount,
  weight: Weight,
  rival: Text?,
) -> [Observation] {
  prices
    .filter(standing => rival is none or rival == standing.rival)
    .map(standing => Observation(standing.price, estimate, weight))
}

spec fn prices_in(lesson: Lesson, question: Question, day: Date, rival: Text?) -> [Observation] {
  if lesson.job_type != question.job_type.key { return [] }
  weight = weights.of_result(lesson.opened_on, lesson.estimate, day, question.estimate)
  observed(lesson.prices, lesson.estimate, weight, rival)
}

spec fn all_prices(
  lessons: [Lesson],
  question: Question,
  day: Date,
  rival: Text?,
) -> [Observation] {
  lessons.flat_map(lesson => prices_in(lesson, question, day, rival))
}

spec fn prices_to_beat(lessons: [Lesson], question: Question, day: Date) -> [Observation] {
  lessons.filter_map(lesson => lowest_of(prices_in(lesson, question, day, none)))
}

spec fn is_taught_by(field: Odds, lessons: [Lesson], question: Question, day: Date) -> Bool {
  match field {
    :open_field(sample) =>
      question.rivals.is_empty() and sample == prices_to_beat(lessons, question, day)
    :named_field(market, records) => not question.rivals.is_empty()
      and market == all_prices(lessons, question, day, none)
      and records.size == question.rivals.size
      and every at, rival in question.rivals {
        records[at] == all_prices(lessons, question, day, rival.key)
      }
  }
}

proof fn lessons_have_every_price(question: Question, jobs: [Job], day: Date) {
  claim prices_to_beat(history.public_before(jobs, day), question, day)
    == jobs.filter_map(job => lowest_of(prices_that_count(job, question, day, none)))
  claim every rival: Text? {
    all_prices(history.public_before(jobs, day), question, day, rival)
      == jobs.flat_map(job => prices_that_count(job, question, day, rival))
  } by {
    same_prices(question, jobs, day, rival)
  }

  same_prices_to_beat(question, jobs, day)
}

proof fn same_prices_to_beat(question: Question, jobs: [Job], day: Date) {
  claim prices_to_beat(history.public_before(jobs, day), question, day)
    == jobs.filter_map(job => lowest_of(prices_that_count(job, question, day, none)))

  if jobs.last() is some(job) {
    same_prices_to_beat(question, jobs[..jobs.size - 1], day)
    same_for_job(question, job, day, none)
  }
}

proof fn same_prices(question: Question, jobs: [Job], day: Date, rival: Text?) {
  claim all_prices(history.public_before(jobs, day), question, day, rival)
    == jobs.flat_map(job => prices_that_count(job, question, day, rival))

  if jobs.last() is some(job) {
    same_prices(question, jobs[..jobs.size - 1], day, rival)
    same_for_job(question, job, day, rival)
  }
}

proof fn same_for_job(question: Question, job: Job, day: Date, rival: Text?) {
  claim prices_that_count(job, question, day, rival) == match history.lesson_before(job, day) {
    some(lesson) => prices_in(lesson, question, day, rival)
    none => []
  }

  if job.opening is some(opening) {
    estimate = job.tender.estimate
    weight = weights.of_result(opening.opened_on, estimate, day, question.estimate)
    same_for_bids(opening.bids, day, estimate, weight, rival)
  }
}

proof fn same_for_bids(opened: [Bid], day: Date, estimate: Amount, weight: Weight, rival: Text?) {
  claim observed(history.standing_prices(opened, day), estimate, weight, rival)
    == opened
      .filter(bid => stood(bid, day, rival))
      .map(bid => Observation(bid.price, estimate, weight))

  if opened.size > 0 {
    same_for_bids(opened[..opened.size - 1], day, estimate, weight, rival)
  }
}

proof fn a_price_means_a_price_to_beat(lessons: [Lesson], question: Question, day: Date) {
  claim all_prices(lessons, question, day, none).is_empty()
    == prices_to_beat(lessons, question, day).is_empty()

  if lessons.size > 0 {
    a_price_means_a_price_to_beat(lessons[..lessons.size - 1], question, day)
  }
}
