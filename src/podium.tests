import time
import ./bids { Disqualification }
import ./money { Amount }
import ./names { Name }

type FewPrices = Amount where it <= 0.04  // so that bids often tie

test "the gap is the difference of the two lowest valid prices" (offers: List<(FewPrices, Bool)>) {
  notice = Disqualification { announced_on: time.date(Moment.epoch()), reason: "late" }
  opened = offers.map(((price, is_valid)) => Bid {
    bidder: :rival(Name("Acme")),
    price,
    disqualification: if is_valid { none } else { notice },
  })

  cents = offers.filter(offer => offer.1).map(offer => offer.0.units).sorted()
  podium = podium_of(opened)
  expect podium.map(it => opened[it.winner].price.units) == cents.first()
  expect podium?.gap.map(gap => gap.units) == cents.get(1).map(second => second - cents[0])
}
