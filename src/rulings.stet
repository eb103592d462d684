// The buyer's rulings on one bid. Each keeps its own date, so that a trial can tell how the bid
// stood on an earlier day.
import error
import time { Date }

pub type Kind = disqualified | reinstated

pub data Ruling { kind: Kind, announced_on: Date, reason: Text }

const max_rulings = 9

// Oldest first.
pub type Rulings = List<Ruling> where it.size <= max_rulings and are_in_turn(it)

// The first disqualifies the bid. Each of the others overturns the one before, and isn't older.
fn are_in_turn(rulings: [Ruling]) -> Bool {
  (rulings.is_empty() or rulings[0].kind is :disqualified) and every at in 1..rulings.size {
    rulings[at].kind != rulings[at - 1].kind
      and rulings[at].announced_on >= rulings[at - 1].announced_on
  }
}

// Whether the last ruling that was announced before `day` disqualified the bid.
pub spec fn were_against(rulings: [Ruling], day: Date) -> Bool {
  any at in 0..rulings.size {
    rulings[at].kind is :disqualified
      and rulings[at].announced_on < day
      and every later in at + 1..rulings.size { rulings[later].announced_on >= day }
  }
}

pub fn had_disqualified(rulings: [Ruling], day: Date) -> Bool {
  claim result == were_against(rulings, day)

  rulings.last_where(ruling => ruling.announced_on < day)?.kind == :disqualified
}

// A ruling of the same kind as the latest takes its place. Any other comes after it.
pub spec fn is_added(was: [Ruling], ruling: Ruling, now: [Ruling]) -> Bool {
  if was.last() is some(latest) and latest.kind == ruling.kind {
    now == was[..was.size - 1] + [ruling]
  } else {
    now == was + [ruling]
  }
}

// The first ruling has to disqualify the bid. A later one can't be older than the one that it
// overturns, be newer than one that it replaces, or be the tenth.
pub spec fn may_be_added(was: [Ruling], ruling: Ruling) -> Bool {
  latest = was.last() else return ruling.kind is :disqualified
  if latest.kind == ruling.kind {
    ruling.announced_on <= latest.announced_on
      and (was.size == 1 or was[was.size - 2].announced_on <= ruling.announced_on)
  } else {
    latest.announced_on <= ruling.announced_on and was.size < 9
  }
}

pub fn with_added(rulings: Rulings, take ruling: Ruling) -> Rulings {
  claim succeeds == may_be_added(rulings, old ruling)
  claim if succeeds { is_added(rulings, old ruling, result) }

  var kept: List<Ruling> = copy rulings
  if rulings.last() is some(latest) and latest.kind == ruling.kind {
    // If a later notice could replace it, deleting that as a mistake would lose them both.
    if ruling.announced_on > latest.announced_on {
      fail error.conflict("that bid has that ruling from an earlier date", code: "already_ruled")
    }

    kept.pop()
  }

  if kept.is_empty() and ruling.kind is :reinstated {
    fail error.conflict("that bid hasn't been disqualified", code: "not_disqualified")
  }

  if kept.last() is some(overturned) and ruling.announced_on < overturned.announced_on {
    fail error.conflict("that's before the ruling that it overturns", code: "ruling_out_of_order")
  }

  if kept.size >= max_rulings {
    fail error.conflict("a bid can have at most 9 rulings", code: "too_many_rulings")
  }

  kept + [ruling]
}

pub spec fn may_be_deleted(was: [Ruling], kind: Kind) -> Bool {
  was.last()?.kind == kind or every ruling in was { ruling.kind != kind }
}

pub spec fn is_deleted(was: [Ruling], kind: Kind, now: [Ruling]) -> Bool {
  now == if was.last()?.kind == kind { was[..was.size - 1] } else { was }
}

// Leaves out the latest ruling, if it's of that kind. One that has been overturned has to stay.
pub fn without_latest(rulings: Rulings, kind: Kind) -> Rulings {
  claim succeeds == may_be_deleted(rulings, kind)
  claim if succeeds { is_deleted(rulings, kind, result) }

  at = rulings.find_last_where(ruling => ruling.kind == kind) else return rulings
  if at < rulings.size - 1 {
    fail error.conflict("a later ruling has overturned that one", code: "not_latest_ruling")
  }

  copy rulings[..at]
}
