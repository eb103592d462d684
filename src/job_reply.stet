// A job as clients see it.
import json { Json }
import time { Date }
import ./bids { Bid }
import ./job { Job, Opening }
import ./money { Amount }
import ./rulings { Ruling }

pub data JobReply {
  id: Text,
  reference: Text,
  job_type: Text,
  estimate: Amount,
  bids_due: Date,
  expected_rivals: List<Text>,
  opening: OpeningReply?,
}

pub JobReply is Json { writes_null = true }

pub fn JobReply.new(id: Str, job: Job) -> JobReply {
  claim result.opening?.price_to_beat == bids.price_to_beat(job.bids())

  tender = job.tender
  JobReply {
    id,
    reference: tender.reference.text,
    job_type: tender.job_type.text,
    estimate: tender.estimate,
    bids_due: tender.bids_due,
    expected_rivals: tender.expected_rivals.map(rival => rival.text),
    opening: job.opening.map(opening => OpeningReply(opening)),
  }
}

pub data OpeningReply {
  opened_on: Date,
  our_bid: BidReply?,
  rival_bids: List<BidReply>,
  price_to_beat: Amount?,
}

pub OpeningReply is Json { writes_null = true }

fn OpeningReply.new(opening: Opening) -> OpeningReply {
  claim result.price_to_beat == bids.price_to_beat(opening.bids)

  OpeningReply {
    opened_on: opening.opened_on,
    our_bid: bids.our_bid(opening.bids).map(bid => BidReply(bid)),
    rival_bids: opening.bids.filter(bid => not bid.is_ours()).map(bid => BidReply(bid)),
    price_to_beat: bids.price_to_beat(opening.bids),
  }
}

pub data DisqualificationReply is Json { announced_on: Date, reason: Text }

// The firm's own bid has no `rival`, and a valid one has no `disqualification`. `rulings` is left
// out if there are none.
pub data BidReply is Json {
  rival: Text?,
  price: Amount,
  disqualification: DisqualificationReply?,
  rulings: List<Ruling>?,
}

pub spec fn BidReply.shows(self, bid: Bid) -> Bool {
  @price == bid.price
    and (if bid.bidder is :rival(name) { @rival == name.text } else { @rival is none })
    and (if @rulings is some(shown) {
      shown.size > 0 and shown == bid.rulings
    } else {
      bid.rulings.size == 0
    })
    and if bid.stands() {
      @disqualification is none
    } else {
      @disqualification?.announced_on == bid.rulings.last()?.announced_on
        and @disqualification?.reason == bid.rulings.last()?.reason
    }
}

pub fn BidReply.new(bid: Bid) -> BidReply {
  claim result.shows(bid)

  BidReply {
    rival: bid.bidder.rival_name(),
    price: bid.price,
    disqualification: bid.disqualification().map(notice => DisqualificationReply {
      announced_on: notice.announced_on,
      reason: notice.reason,
    }),
    rulings: if bid.rulings.is_empty() { none } else { bid.rulings },
  }
}
