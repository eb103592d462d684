// The advice is worked out from lessons, but its claims are about the stored jobs. This proves that
// the prices in the lessons are just those that count on the jobs.
part of advice

import ./history { RivalPrice }

// The advice works out a job's price to beat for itself. That's always the one that the job shows,
// whatever the clock says, except on a past day when the job's news wasn't all public.
pub proof fn price_to_beat_is_the_jobs(job: Job, question: Question, vantage: Vantage) {
  require job.tender.job_type.key == question.job_type.key
  require if vantage is :past(day) {
    history.was_opened(job, day) and every bid in job.bids() {
      every ruling in bid.rulings { ruling.announced_on < day }
    }
  }

  claim lowest_of(prices_that_count(job, question, vantage, none))?.price
    == bids.price_to_beat(job.bids())
}

// Jobs of other types have no price that counts, so they needn't be looked up.
pub proof fn other_types_are_ignored(
  advice: Advice,
  question: Question,
  jobs: [Job],
  vantage: Vantage,
  markups: [Markup],
) {
  spec alike = jobs.filter(job => job.tender.job_type.key == question.job_type.key)

  require follows_from(advice, question, alike, vantage, markups)

  claim follows_from(advice, question, jobs, vantage, markups)

  other_types_have_no_prices(question, jobs, vantage, none)
  other_types_make_nobody_known(question.rivals, question, jobs, vantage)
  prove every rival in question.rivals {
    alike.flat_map(job => prices_that_count(job, question, vantage, rival.key))
      == jobs.flat_map(job => prices_that_count(job, question, vantage, rival.key))
  } by {
    other_types_have_no_prices(question, jobs, vantage, rival.key)
  }
}

proof fn other_types_make_nobody_known(
  rivals: [Name],
  question: Question,
  jobs: [Job],
  vantage: Vantage,
) {
  spec alike = jobs.filter(job => job.tender.job_type.key == question.job_type.key)

  claim unknown_in_jobs(rivals, alike, question, vantage)
    == unknown_in_jobs(rivals, jobs, question, vantage)

  if rivals.last() is some(rival) {
    other_types_make_nobody_known(rivals[..rivals.size - 1], question, jobs, vantage)
    other_types_have_no_prices(question, jobs, vantage, rival.key)
  }
}

proof fn other_types_have_no_prices(
  question: Question,
  jobs: [Job],
  vantage: Vantage,
  rival: Text?,
) {
  spec alike = jobs.filter(job => job.tender.job_type.key == question.job_type.key)

  claim alike.flat_map(job => prices_that_count(job, question, vantage, rival))
    == jobs.flat_map(job => prices_that_count(job, question, vantage, rival))
  claim alike.filter_map(job => lowest_of(prices_that_count(job, question, vantage, none)))
    == jobs.filter_map(job => lowest_of(prices_that_count(job, question, vantage, none)))

  if jobs.size > 0 {
    other_types_have_no_prices(question, jobs[..jobs.size - 1], vantage, rival)
  }
}

// These say of lessons what `prices_that_count`, `unknown_in_jobs` and `follows_from` say of jobs.
spec fn observed(
  prices: [RivalPrice],
  estimate: Amount,
  weight: Weight,
  rival: Text?,
) -> [Observation] {
  prices
    .filter(standing => rival is none or rival == standing.rival)
    .map(standing => Observation(standing.price, estimate, weight))
}

spec fn prices_in_lesson(
  lesson: Lesson,
  question: Question,
  vantage: Vantage,
  rival: Text?,
) -> [Observation] {
  if lesson.job_type != question.job_type.key { return [] }
  weight = weights.of_result(lesson.opened_on, lesson.estimate, vantage.day(), question.estimate)
  observed(lesson.prices, lesson.estimate, weight, rival)
}

spec fn prices_in_lessons(
  lessons: [Lesson],
  question: Question,
  vantage: Vantage,
  rival: Text?,
) -> [Observation] {
  lessons.flat_map(lesson => prices_in_lesson(lesson, question, vantage, rival))
}

spec fn to_beat_in_lessons(
  lessons: [Lesson],
  question: Question,
  vantage: Vantage,
) -> [Observation] {
  lessons.filter_map(lesson => lowest_of(prices_in_lesson(lesson, question, vantage, none)))
}

spec fn unknown_in_lessons(
  rivals: [Name],
  lessons: [Lesson],
  question: Question,
  vantage: Vantage,
) -> [Text] {
  rivals
    .filter(rival => prices_in_lessons(lessons, question, vantage, rival.key).is_empty())
    .map(rival => rival.text)
}

spec fn is_taught_by(field: Odds, lessons: [Lesson], question: Question, vantage: Vantage) -> Bool {
  match field {
    :open_field(sample) =>
      question.rivals.is_empty() and sample == to_beat_in_lessons(lessons, question, vantage)
    :named_field(market, records) => not question.rivals.is_empty()
      and market == prices_in_lessons(lessons, question, vantage, none)
      and records.size == question.rivals.size
      and every at, rival in question.rivals {
        records[at] == prices_in_lessons(lessons, question, vantage, rival.key)
      }
  }
}

// This and the lemmas named `…_as_in_…` show that each term for lessons equals its term for jobs.
proof fn lessons_have_every_price(question: Question, jobs: [Job], vantage: Vantage) {
  claim to_beat_in_lessons(history.lessons_from(jobs, vantage), question, vantage)
    == jobs.filter_map(job => lowest_of(prices_that_count(job, question, vantage, none)))
  claim every rival: Text? {
    prices_in_lessons(history.lessons_from(jobs, vantage), question, vantage, rival)
      == jobs.flat_map(job => prices_that_count(job, question, vantage, rival))
  } by {
    prices_in_lessons_as_in_jobs(question, jobs, vantage, rival)
  }

  to_beat_in_lessons_as_in_jobs(question, jobs, vantage)
}

proof fn unknown_in_lessons_as_in_jobs(
  rivals: [Name],
  question: Question,
  jobs: [Job],
  vantage: Vantage,
) {
  claim unknown_in_lessons(rivals, history.lessons_from(jobs, vantage), question, vantage)
    == unknown_in_jobs(rivals, jobs, question, vantage)

  if rivals.last() is some(rival) {
    unknown_in_lessons_as_in_jobs(rivals[..rivals.size - 1], question, jobs, vantage)
    prices_in_lessons_as_in_jobs(question, jobs, vantage, rival.key)
  }
}

proof fn to_beat_in_lessons_as_in_jobs(question: Question, jobs: [Job], vantage: Vantage) {
  claim to_beat_in_lessons(history.lessons_from(jobs, vantage), question, vantage)
    == jobs.filter_map(job => lowest_of(prices_that_count(job, question, vantage, none)))

  if jobs.last() is some(job) {
    to_beat_in_lessons_as_in_jobs(question, jobs[..jobs.size - 1], vantage)
    prices_in_lesson_as_in_job(question, job, vantage, none)
  }
}

proof fn prices_in_lessons_as_in_jobs(
  question: Question,
  jobs: [Job],
  vantage: Vantage,
  rival: Text?,
) {
  claim prices_in_lessons(history.lessons_from(jobs, vantage), question, vantage, rival)
    == jobs.flat_map(job => prices_that_count(job, question, vantage, rival))

  if jobs.last() is some(job) {
    prices_in_lessons_as_in_jobs(question, jobs[..jobs.size - 1], vantage, rival)
    prices_in_lesson_as_in_job(question, job, vantage, rival)
  }
}

proof fn prices_in_lesson_as_in_job(question: Question, job: Job, vantage: Vantage, rival: Text?) {
  claim prices_that_count(job, question, vantage, rival)
    == match history.lesson_from(job, vantage) {
      some(lesson) => prices_in_lesson(lesson, question, vantage, rival)
      none => []
    }

  if job.opening is some(opening) {
    estimate = job.tender.estimate
    weight = weights.of_result(opening.opened_on, estimate, vantage.day(), question.estimate)
    prices_in_lesson_as_in_bids(opening.bids, vantage, estimate, weight, rival)
  }
}

proof fn prices_in_lesson_as_in_bids(
  opened: [Bid],
  vantage: Vantage,
  estimate: Amount,
  weight: Weight,
  rival: Text?,
) {
  claim observed(history.standing_prices(opened, vantage), estimate, weight, rival)
    == opened
      .filter(bid => stood(bid, vantage, rival))
      .map(bid => Observation(bid.price, estimate, weight))

  if opened.size > 0 {
    prices_in_lesson_as_in_bids(opened[..opened.size - 1], vantage, estimate, weight, rival)
  }
}

proof fn a_price_means_a_price_to_beat(lessons: [Lesson], question: Question, vantage: Vantage) {
  claim prices_in_lessons(lessons, question, vantage, none).is_empty()
    == to_beat_in_lessons(lessons, question, vantage).is_empty()

  if lessons.size > 0 {
    a_price_means_a_price_to_beat(lessons[..lessons.size - 1], question, vantage)
  }
}
