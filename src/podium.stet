// Who won a job, who came second, and how much was left between them.
import ./bids { Bid }
import ./money { Money }

// Places are positions in the list of bids. With one valid bid, there's no runner-up and no gap.
pub data Podium { winner: Size, runner_up: Size?, gap: Money? }

// Returns none if no bid was valid. Of bids that tie, the one that's listed first is placed first.
pub fn podium_of(bids: [Bid]) -> Podium? {
  claim never panics
  claim (result is none) == every bid in bids { not bid.stands() }

  // The winner's bid is valid, and no valid bid is lower.
  claim if result is some(podium) { is_lowest_valid(bids, podium.winner, except: none) }

  // The same goes for the runner-up among the others, and the gap is exactly their difference.
  claim if result is some(podium) and podium.runner_up is some(second) {
    is_lowest_valid(bids, second, except: podium.winner)
      and podium.gap is some(gap)
      and gap.units == bids[second].price.units - bids[podium.winner].price.units
      and gap >= 0
  }

  claim if result is some(podium) and podium.runner_up is none {
    podium.gap is none and every at in 0..bids.size { at == podium.winner or not bids[at].stands() }
  }

  winner = try lowest_valid(bids, except: none)
  runner_up = lowest_valid(bids, except: winner)
  Podium {
    winner,
    runner_up,
    gap: runner_up.map(second => Money(bids[second].price) - bids[winner].price),
  }
}

pub spec fn is_lowest_valid(bids: [Bid], place: Int, except: Size?) -> Bool {
  0 <= place < bids.size
    and except != some(place)
    and bids[place].stands()
    and every at in 0..bids.size {
      except == some(at) or not bids[at].stands() or bids[place].price <= bids[at].price
    }
}

fn lowest_valid(bids: [Bid], except: Size?) -> Size? {
  var lowest: Size? = none
  for at, bid in bids {
    invariant if lowest is some(place) {
      is_lowest_valid(bids[..at], place, except)
    } else {
      every earlier in 0..at { except == some(earlier) or not bids[earlier].is_valid() }
    }

    if except == some(at) or not bid.is_valid() { continue }
    if lowest is some(place) and bids[place].price <= bid.price { continue }
    lowest = at
  }

  lowest
}
