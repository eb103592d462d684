// How much a past result counts. Weights are whole numbers, so that sums of them are exact.
import time { Date }
import ./money { Amount }

// What a result from today counts for.
pub const full_weight = 1_000_000

pub type Weight = Int where 1 <= it <= full_weight

const half_life_days = 365

// The weight halves every year, falling in a straight line in between. It never reaches 0.
fn faded(age_days: Int) -> Weight {
  require age_days >= 0

  (halvings, days_since) = (age_days / half_life_days, age_days % half_life_days)
  if halvings >= 20 { return 1 }  // 2^20 is more than `full_weight`.
  span = 2 * half_life_days
  (full_weight * (span - days_since)).ceil_div(span << halvings)
}

// The weight on `day` of a result that was opened on `opened_on`. That can only be after `day` if
// the server's clock has been set back, and then the result is as fresh as any.
pub fn faded_since(opened_on: Date, day: Date) -> Weight {
  claim never panics

  if opened_on > day { full_weight } else { faded(time.days_between(opened_on, day)) }
}

// A number of results, in which an old one counts as a fraction.
pub type EffectiveCount = Decimal(2)

pub fn effective_count(total_weight: Int) -> EffectiveCount {
  EffectiveCount.from_ratio(total_weight, full_weight, :half_up)
    else panic("it's smaller than the total")
}

// A job's size goes by the firm's estimate, since that's known before the bids are.
pub type JobSize = small | medium | large | major

pub fn JobSize.for_estimate(estimate: Amount) -> JobSize {
  if estimate < 250_000 { return :small }
  if estimate < 1_000_000 { return :medium }
  if estimate < 5_000_000 { :large } else { :major }
}

// A result counts a quarter as much for each size that it's away from the job being priced.
fn for_sizes(weight: Weight, past: JobSize, priced: JobSize) -> Weight {
  steps = (Int(past) - Int(priced)).abs()
  weight.ceil_div(1 << (2 * steps))
}

// What a past job's result counts for on `day`, in pricing a job whose estimate is `priced`.
pub fn of_result(opened_on: Date, estimate: Amount, day: Date, priced: Amount) -> Weight {
  claim never panics

  for_sizes(
    faded_since(opened_on, day),
    JobSize.for_estimate(estimate),
    JobSize.for_estimate(priced),
  )
}
