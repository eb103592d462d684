// The bids on one job, once they've been opened in public.
import ./money { Amount }
import ./names { Name }

pub type Bidder = us | rival(Name)

pub data Bid { bidder: Bidder, price: Amount }

pub fn Bid.is_ours(self) -> Bool { @bidder is :us }

// The price that the firm had to be under to win: the lowest of a rival's.
pub fn price_to_beat(bids: [Bid]) -> Amount? {
  bids.filter(bid => not bid.is_ours()).map(bid => bid.price).min()
}
