// What earlier releases saved, and how it's brought up to date.
import time { Date }
import server/rules
import server/store
import ./bids { Bid, Bidder }
import ./job { Job, Opening, Tender }
import ./money { Amount }
import ./names { Name }
import ./rulings { Ruling }
import ./state { database }

// A bid that could have only one ruling.
pub data BidV1 { bidder: Bidder, price: Amount, disqualification: Disqualification? = none }
pub BidV1 is store.Row

pub data Disqualification { announced_on: Date, reason: Text }

pub fn BidV1.with_rulings(self) -> Bid {
  claim result.bidder == @bidder and result.price == @price
  claim match @disqualification {
    some(Disqualification { announced_on, reason }) =>
      result.rulings == [Ruling { kind: :disqualified, announced_on, reason }]
    none => result.rulings.is_empty()
  }

  var bid = Bid { bidder: @bidder, price: @price }
  if @disqualification is some(Disqualification { announced_on, reason }) {
    bid.rulings = [Ruling { kind: :disqualified, announced_on, reason }]
  }

  bid
}

// A job whose names were keyed without regard to look-alike characters.
pub data JobV1 { tender: Tender, opening: Opening? = none }
  where (opening?.opened_on else tender.bids_due) >= tender.bids_due

pub JobV1 is store.Row

// The reference is left for `renew_references`, since it takes the other jobs to tell whether its
// new key is free.
pub fn JobV1.with_new_keys(take self) -> Job {
  claim match ((old self).opening, result.opening) {
    (some(was), some(now)) => differ_only_in_names(was, now)
    (was, now) => was is none and now is none
  }

  JobV1 { tender, opening } = take self
  var expected = List<Name>(), keys = Set<Text>()
  for saved in tender.expected_rivals {
    rival = renewed(saved)
    if keys.add(rival.key) { expected.push(rival) }
  }

  Job {
    tender: Tender { ..tender, job_type: renewed(tender.job_type), expected_rivals: expected },
    opening: opening.map(saved => with_bidders_told_apart(saved)),
  }
}

spec fn differ_only_in_names(was: Opening, now: Opening) -> Bool {
  was.opened_on == now.opened_on and was.bids.size == now.bids.size and every at, bid in was.bids {
    now.bids[at].price == bid.price
      and now.bids[at].rulings == bid.rulings
      and (now.bids[at].bidder is :us) == (bid.bidder is :us)
  }
}

fn with_bidders_told_apart(take opening: Opening) -> Opening {
  claim differ_only_in_names(old opening, result)

  saved = opening.bids.filter_map(bid => if bid.bidder is :rival(name) { name } else { none })
  var rivals = told_apart(saved).reversed()
  for edit bid in opening.bids {
    if not bid.is_ours() and rivals.pop() is some(name) { bid.bidder = :rival(name) }
  }

  opening
}

// The name with today's key, and with a suffix if it would be blank.
fn renewed(saved: Name) -> Name {
  if saved.text.is_ascii() { return saved }  // Its key hasn't changed.
  name = Name(saved.text)
  if name.key.is_empty() { Name("{stem_of(name)} (blank)") } else { name }
}

// Leaves room for a suffix, since a clerk who corrects the job has to post the whole name.
fn stem_of(name: Name) -> Str { name.text.first_bytes(180) }

// Renews names that have to stay different. Of those that would be the same, one that has no
// look-alike characters is kept, or else the first. Each of the others gets a number.
pub fn told_apart(saved: [Name]) -> List<Name> {
  var renamed = saved.map(name => renewed(name)), owners = Map<Text, Size>()
  for at, name in renamed {
    if saved.get(at) == name or not owners.has(name.key) { owners[name.key] = at }
  }

  var next_numbers = Map<Text, Int>()
  for at, edit name in renamed {
    if owners.get(name.key) == at { continue }
    stem = Name(stem_of(name))
    for number in (next_numbers.get(stem.key) else 2)..Int.max_value() {
      name = Name("{stem.text} (look-alike {number})")
      next_numbers[stem.key] = number + 1
      if not owners.has(name.key) { break }
    }

    owners[name.key] = at
  }

  renamed
}

// Gives new keys to the references that an earlier release saved. Call it before serving. If it's
// cut short, the next start finishes it.
pub fn renew_references() {
  saved = database.state().jobs.all().map(row => (row.key(), row.value().tender.reference))
  renewed = told_apart(saved.map(((_, reference)) => reference))
  var changes = List<(Text, Name)>()
  for at, (id, reference) in saved {
    if renewed[at] != reference { changes.push((id, renewed[at])) }
  }

  // A change rewrites each of its jobs, and its size is limited.
  for batch in changes.chunks(100) {
    database.change(rules.no_caller(), (state, tx) => {
      tx.allow_when_full()
      for (id, reference) in batch {
        _ = state.jobs.update(id, job => { job.tender.reference = reference })
      }
    })
  }
}

// Whether the change does nothing but replace a reference that still has its old key.
pub fn only_renews_reference(was: Job, now: Job) -> Bool {
  reference = was.tender.reference
  renewed(reference) != reference
    and was.tender == Tender { ..now.tender, reference }
    and was.opening == now.opening
}
