// What a rival's records have to say about the stored jobs.
part of rivals

// There's one record for each type and size of job that the rival has bid on.
spec fn are_records_of(records: [Record], rival: Name, jobs: [Job], today: Date) -> Bool {
  any groups: List<Group> { are_records_by(groups, records, rival, jobs, today) }
}

spec fn are_records_by(
  groups: [Group],
  records: [Record],
  rival: Name,
  jobs: [Job],
  today: Date,
) -> Bool {
  groups.size == records.size
    and groups.all_distinct(group => group)
    and every job in jobs { bid_of(rival, job) is none or groups.has(group_of(job)) }
    and every at, record in records {
      record.size == groups[at].1
        and record.describes(rival, jobs_in(groups[at], rival, jobs), today)
    }
}

spec fn group_of(job: Job) -> Group {
  (job.tender.job_type.key, JobSize.for_estimate(job.tender.estimate))
}

spec fn jobs_in(group: Group, rival: Name, jobs: [Job]) -> [Job] {
  jobs.filter(job => bid_of(rival, job) is not none and group_of(job) == group)
}

spec fn Record.describes(self, rival: Name, jobs: [Job], today: Date) -> Bool {
  is_heading_of(@job_type, @last_opened_on, jobs)
    and @disqualified_bids == disqualified_count(rival, jobs)
    and @sums_up(valid_ratios(rival, jobs, today))
}

spec fn is_heading_of(job_type: Text, last_opened_on: Date, jobs: [Job]) -> Bool {
  jobs.size > 0
    and job_type == jobs[0].tender.job_type.text
    and any job in jobs { job.opening?.opened_on == last_opened_on }
    and every job in jobs {
      job.opening is some(opening) and opening.opened_on <= last_opened_on
    }
}

spec fn disqualified_count(rival: Name, jobs: [Job]) -> Int {
  jobs.count(job => bid_of(rival, job) is some(bid) and not bid.stands())
}

spec fn valid_ratios(rival: Name, jobs: [Job], today: Date) -> [(Ratio, Weight)] {
  jobs.filter_map(job => valid_ratio(rival, job, today))
}

spec fn valid_ratio(rival: Name, job: Job, today: Date) -> (Ratio, Weight)? {
  opening = job.opening else return none
  bid = bid_of(rival, job) else return none
  if not bid.stands() { return none }
  (ratio_of(bid.price, job.tender.estimate), weights.faded_since(opening.opened_on, today))
}

spec fn Record.sums_up(self, valid: [(Ratio, Weight)]) -> Bool {
  @valid_bids == valid.size
    and is_nearest(@effective_bids.units, valid.sum(bid => bid.1) * 100, weights.full_weight)
    and is_mean_of(@mean_ratio, valid)
    and if valid.size == 0 {
      @lowest_ratio is none and @highest_ratio is none
    } else {
      @lowest_ratio is some(lowest)
        and @highest_ratio is some(highest)
        and any bid in valid { bid.0 == lowest }
        and any bid in valid { bid.0 == highest }
        and every bid in valid { lowest <= bid.0 <= highest }
    }
}

spec fn is_mean_of(mean: Ratio?, valid: [(Ratio, Weight)]) -> Bool {
  found = mean else return valid.size == 0
  valid.size > 0
    and is_nearest(found.units, valid.sum(bid => bid.0.units * bid.1), valid.sum(bid => bid.1))
}

// Whether no whole number is nearer to the fraction than `rounded` is.
spec fn is_nearest(rounded: Int, numerator: Int, denominator: Int) -> Bool {
  -denominator <= 2 * (rounded * denominator - numerator) <= denominator
}

// The same as `are_records_of`, while the bids are being counted.
spec fn are_tallies_of(tallies: Map<Group, Tally>, rival: Name, jobs: [Job], today: Date) -> Bool {
  every job in jobs { bid_of(rival, job) is none or tallies.has(group_of(job)) }
    and every group, tally in tallies { tally.counts(rival, jobs_in(group, rival, jobs), today) }
}

spec fn Tally.counts(self, rival: Name, jobs: [Job], today: Date) -> Bool {
  is_heading_of(@job_type, @last_opened_on, jobs)
    and @disqualified == disqualified_count(rival, jobs)
    and @valid == valid_ratios(rival, jobs, today)
}

proof fn one_more_job(rival: Name, jobs: [Job], job: Job) {
  claim every group: Group {
    jobs_in(group, rival, jobs + [job])
      == if bid_of(rival, job) is not none and group_of(job) == group {
        jobs_in(group, rival, jobs) + [job]
      } else {
        jobs_in(group, rival, jobs)
      }
  }
}
