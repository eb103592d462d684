// The bids on one job, once they've been opened in public.
import server/store
import ./money { Amount, Money }
import ./names { Name }
import ./old_data { BidV1 }
import ./rulings { Ruling, Rulings }

pub type Bidder = us | rival(Name)

pub fn Bidder.is_same(self, other: Bidder) -> Bool {
  claim result
    == if self is :rival(name) {
      other is :rival(other_name) and name.key == other_name.key
    } else {
      other is :us
    }

  match other {
    :us => self is :us
    :rival(name) => @is_rival(name)
  }
}

// Asking `is_same` about a Name would copy it, which is too slow to do for every stored bid.
pub fn Bidder.is_rival(self, rival: Name) -> Bool { self is :rival(name) and name.key == rival.key }

pub fn Bidder.rival_name(self) -> Text? {
  if self is :rival(name) { name.text } else { none }
}

pub data Bid { bidder: Bidder, price: Amount, rulings: Rulings = [] }

pub Bid is store.Row {
  version = 2
  fn upgrade(take old: BidV1) -> Bid { old.with_rulings() }
}

pub fn Bid.is_ours(self) -> Bool { @bidder is :us }

// The disqualification that stands now, if there is one.
pub fn Bid.disqualification(self) -> read Ruling? {
  latest = try @rulings.last()
  if latest.kind is :disqualified { latest } else { none }
}

pub fn Bid.is_valid(self) -> Bool {
  claim result == @stands()

  @disqualification() is none
}

pub spec fn Bid.stands(self) -> Bool {
  @rulings.size == 0 or @rulings[@rulings.size - 1].kind is :reinstated
}

pub fn are_by_different_bidders(bids: [Bid]) -> Bool {
  every at in 0..bids.size {
    every earlier in 0..at { not bids[earlier].bidder.is_same(bids[at].bidder) }
  }
}

// Whether each bidder who has rulings in `others` has the same ones in `bids`.
pub fn has_rulings_of(bids: [Bid], others: [Bid]) -> Bool {
  others.all(
    other => other.rulings.is_empty() or bids.any(bid => {
      bid.bidder.is_same(other.bidder) and bid.rulings == other.rulings
    })
  )
}

// The price that the firm had to be under to win. It's none if no rival's bid was valid.
pub fn price_to_beat(bids: [Bid]) -> Amount? {
  // It's the price of a rival's bid whose latest ruling doesn't disqualify it,
  claim if result is some(price) {
    any bid in bids {
      bid.price == price and bid.bidder is :rival(_) and bid.stands()
    }
  }

  // and no such bid was lower.
  claim every bid in bids {
    if bid.bidder is :rival(_) and bid.stands() { result is some(price) and price <= bid.price }
  }

  bids.filter(bid => bid.is_valid() and not bid.is_ours()).map(bid => bid.price).min()
}

// A tie isn't a win, since the buyer might draw lots or ask again.
pub type Outcome = won | tied | lost | disqualified | no_bid

pub spec fn is_outcome_at(outcome: Outcome, price: Money, bids: [Bid]) -> Bool {
  is_under_all = every bid in bids { bid.bidder is :us or not bid.stands() or price < bid.price }

  is_over_one = any bid in bids {
    bid.bidder is :rival(_) and bid.stands() and bid.price < price
  }

  outcome == if is_under_all { :won } else if is_over_one { :lost } else { :tied }
}

// How a valid bid of the firm's at this price would have fared against the rivals in `bids`.
pub fn outcome_at(price: Money, bids: [Bid]) -> Outcome {
  claim is_outcome_at(result, price, bids)

  lowest = price_to_beat(bids) else return :won
  if price < lowest { :won } else if price == lowest { :tied } else { :lost }
}

pub fn our_bid(bids: [Bid]) -> Bid? {
  claim (result is none) == every bid in bids { bid.bidder is :rival(_) }
  claim if result is some(ours) { ours.bidder is :us and bids.has(ours) }

  bids.first_where(bid => bid.is_ours())
}

pub fn our_outcome(bids: [Bid]) -> Outcome {
  claim never panics
  claim match our_bid(bids) {
    none => result is :no_bid
    some(ours) if ours.stands() => is_outcome_at(result, ours.price, bids)
    some(_) => result is :disqualified
  }

  ours = our_bid(bids) else return :no_bid
  if ours.is_valid() { outcome_at(ours.price, bids) } else { :disqualified }
}
