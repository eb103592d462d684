// What earlier releases saved, and how it's brought up to date.
import time { Date }
import server/store
import ./bids { Bidder }
import ./money { Amount }
import ./rulings { Ruling, Rulings }

// A bid that could have only one ruling.
pub data BidV1 { bidder: Bidder, price: Amount, disqualification: Disqualification? = none }
pub BidV1 is store.Row

pub data Disqualification { announced_on: Date, reason: Text }

pub fn BidV1.rulings(self) -> Rulings {
  Disqualification { announced_on, reason } = @disqualification else return []
  [Ruling { kind: :disqualified, announced_on, reason }]
}
