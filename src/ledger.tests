// A slow, plain model of the records, written from README.md and NOTES.md. It shares no code with
// the server. main.tests takes the same steps in both, and compares what they say.
import json { Json }
import time { Date }

pub type Cash = Decimal(2)

pub data Notice is Json { announced_on: Date, reason: Text }

pub data Ruling is Json { kind: Text, announced_on: Date, reason: Text }

// The firm's own offer has no `rival`.
pub data Offer is Json {
  rival: Text?,
  price: Cash,
  disqualification: Notice? = none,
  rulings: List<Ruling>? = none,
}

pub fn Offer.history(self) -> List<Ruling> { @rulings else [] }

fn Offer.set_history(edit self, history: [Ruling]) {
  (@disqualification, @rulings) = (none, none)
  Ruling { kind, announced_on, reason } = history.last() else return
  @rulings = copy history
  if kind == "disqualified" { @disqualification = Notice { announced_on, reason } }
}

pub fn Offer.is_by(self, rival: Text?) -> Bool {
  @rival.map(name => name.lower_ascii()) == rival.map(name => name.lower_ascii())
}

pub data Details is Json {
  reference: Text,
  job_type: Text,
  estimate: Cash,
  bids_due: Date,
  expected_rivals: List<Text>,
}

// A job has no offers until it's opened. Then the firm's own comes first.
pub data Entry { id: Text, details: Details, opened_on: Date? = none, offers: List<Offer> = [] }

pub fn Entry.our_offer(self) -> Offer? { @offers.first_where(offer => offer.rival is none) }

// The valid offers, lowest first.
pub fn Entry.ranking(self) -> List<Offer> {
  @offers.filter(offer => offer.disqualification is none).sorted_by(offer => offer.price)
}

pub fn Entry.price_to_beat(self) -> Cash? {
  @ranking().filter(offer => offer.rival is not none).map(offer => offer.price).first()
}

// Each of the next three changes a job, or else returns the status and code of the refusal.
pub fn Entry.correct(edit self, details: Details) -> Text? {
  if @opened_on is some(day) and day < details.bids_due { return "409 opened_before_due" }
  @details = details
  none
}

pub fn Entry.open(edit self, day: Date, take offers: List<Offer>, today: Date) -> Text? {
  if day > today { return "400 not_public_yet" }
  if day < @details.bids_due { return "409 opened_before_due" }
  for earlier in @offers {
    notice = earlier.disqualification else continue
    at = offers.find_where(offer => offer.is_by(earlier.rival))
      else return "409 drops_disqualification"
    if notice.announced_on < day { return "409 disqualified_before_opened" }
    offers[at].set_history(earlier.history())
  }

  @opened_on = day
  @offers = offers
  none
}

pub fn Entry.set_notice(edit self, rival: Text?, notice: Notice?, today: Date) -> Text? {
  if notice is some(given) and given.announced_on > today { return "400 not_public_yet" }
  opened_on = @opened_on else return "409 not_opened"
  at = @offers.find_where(offer => offer.is_by(rival)) else return "404 not_found"
  if notice is some(given) and given.announced_on < opened_on {
    return "409 disqualified_before_opened"
  }

  given = notice else {
    @offers[at].set_history([])
    return none
  }

  dates = [given.announced_on] + @offers[at].history().map(ruling => ruling.announced_on)
  @offers[at].set_history([
    Ruling { kind: "disqualified", announced_on: dates.sorted()[0], reason: given.reason },
  ])
  none
}

data Opened { opened_on: Date, our_bid: Offer?, rival_bids: List<Offer>, price_to_beat: Cash? }
Opened is Json { writes_null = true }

// What `GET /jobs/:id` sends.
pub fn Entry.to_json(self) -> Text {
  opening = @opened_on.map(opened_on => json.encode(Opened {
    opened_on,
    our_bid: @our_offer(),
    rival_bids: @offers.filter(offer => offer.rival is not none),
    price_to_beat: @price_to_beat(),
  }))

  details = json.encode(@details)
  "\{\"id\":\"{@id}\",{details[1..details.size - 1]},\"opening\":{opening else "null"}}"
}

// The jobs are in the order that they were posted.
pub data Ledger { today: Date, jobs: List<Entry> = [] }

pub data Filter { job_type: Text? = none, from: Date? = none, to: Date? = none }

pub fn Filter.query(self) -> Text {
  (from, to) = (@from.map(day => "{day}") else "", @to.map(day => "{day}") else "")
  "job_type={@job_type else ""}&from={from}&to={to}"
}

// Latest first.
pub fn Ledger.select(self, filter: Filter) -> List<Entry> {
  var jobs = copy @jobs
  if filter.job_type is some(wanted) {
    jobs.retain(job => job.details.job_type.equals_no_case_ascii(wanted))
  }

  if filter.from is some(from) { jobs.retain(job => job.details.bids_due >= from) }
  if filter.to is some(to) { jobs.retain(job => job.details.bids_due <= to) }
  jobs.sorted_by(job => job.details.bids_due).reversed()
}
