// What the store's rules ask about a job before and after a change. No route needs these.
import ./bids { Bid }
import ./job { Job, Opening, Tender, has_same_prices }
import ./rulings { Ruling }

pub fn has_one_bid_each(opening: Opening?) -> Bool {
  opened = opening else return true
  bids.are_by_different_bidders(opened.bids)
}

pub fn is_dated_in_order(opening: Opening?) -> Bool {
  opened = opening else return true
  opened.is_dated_in_order()
}

// This is how a ruling is added, deleted or reworded on purpose.
pub fn changes_only_one_ruling(was: Job, now: Job) -> Bool {
  (earlier, later) = (was.opening else return false, now.opening else return false)
  was.tender == now.tender
    and has_same_prices(earlier, later)
    and any changed in 0..later.bids.size {
      differ_only_in_latest(earlier.bids[changed].rulings, later.bids[changed].rulings)
        and every at in 0..later.bids.size { at == changed or earlier.bids[at] == later.bids[at] }
    }
}

// Whether the two are the same, but for one that's added, deleted or replaced at the end.
fn differ_only_in_latest(a: [Ruling], b: [Ruling]) -> Bool {
  (a.size - b.size).abs() <= 1 and every at in 0..max(a.size, b.size) - 1 { a[at] == b[at] }
}

// This is how a bid that has rulings gets another name. The expected rivals may change with it.
pub fn renames_only_one_bid(was: Job, now: Job) -> Bool {
  (earlier, later) = (was.opening else return false, now.opening else return false)
  was.tender == Tender { ..now.tender, expected_rivals: was.tender.expected_rivals }
    and earlier.opened_on == later.opened_on
    and earlier.bids.size == later.bids.size
    and any renamed in 0..later.bids.size {
      differ_only_in_name(earlier.bids[renamed], later.bids[renamed])
        and every at in 0..later.bids.size { at == renamed or earlier.bids[at] == later.bids[at] }
    }
}

// Whether both are rivals' bids, with the same price and rulings.
fn differ_only_in_name(a: Bid, b: Bid) -> Bool {
  not a.is_ours() and not b.is_ours() and a.price == b.price and a.rulings == b.rulings
}
