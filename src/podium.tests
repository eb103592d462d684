import time
import ./money { Amount }
import ./names { Name }
import ./rulings { Ruling }

type FewPrices = Amount where it <= 0.04  // so that bids often tie

test "the gap is the difference of the two lowest valid prices" (offers: List<(FewPrices, Bool)>) {
  notice = Ruling { kind: :disqualified, announced_on: time.date(Moment.epoch()), reason: "late" }
  opened = offers.map(((price, is_valid)) => Bid {
    bidder: :rival(Name("Acme")),
    price,
    rulings: if is_valid { [] } else { [notice] },
  })

  cents = offers.filter(offer => offer.1).map(offer => offer.0.units).sorted()
  podium = podium_of(opened)
  expect podium.map(it => opened[it.winner].price.units) == cents.first()
  expect podium?.gap.map(gap => gap.units) == cents.get(1).map(second => second - cents[0])
}
