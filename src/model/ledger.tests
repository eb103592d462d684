// A slow, plain model of the records, written from docs/reference.md and NOTES.md. It shares no
// code with the server. agreement.tests takes the same steps in both, and compares what they say.
import json { Json }
import time { Date }

pub type Cash = Decimal(2)

// A name as it's compared. The tests type only these look-alikes.
pub fn plain(name: Str) -> Text {
  visible = name.replace("\u{ad}", "").replace("\u{feff}", "")
  visible.replace("\u{2013}", "-").trim().lower_ascii()
}

pub data Notice is Json { announced_on: Date, reason: Text }

pub data Ruling is Json { kind: Text, announced_on: Date, reason: Text }

// The firm's own offer has no `rival`.
pub data Offer is Json {
  rival: Text?,
  price: Cash,
  disqualification: Notice? = none,
  rulings: List<Ruling>? = none,
}

pub fn Offer.history(self) -> List<Ruling> { @rulings else [] }

fn Offer.set_history(edit self, history: [Ruling]) {
  (@disqualification, @rulings) = (none, none)
  Ruling { kind, announced_on, reason } = history.last() else return
  @rulings = copy history
  if kind == "disqualified" { @disqualification = Notice { announced_on, reason } }
}

pub fn Offer.is_by(self, rival: Text?) -> Bool {
  @rival.map(name => plain(name)) == rival.map(name => plain(name))
}

pub data Details is Json {
  reference: Text,
  job_type: Text,
  estimate: Cash,
  bids_due: Date,
  expected_rivals: List<Text>,
}

// A job has no offers until it's opened. Then the firm's own comes first.
pub data Entry { id: Text, details: Details, opened_on: Date? = none, offers: List<Offer> = [] }

pub fn Entry.our_offer(self) -> Offer? { @offers.first_where(offer => offer.rival is none) }

// The valid offers, lowest first.
pub fn Entry.ranking(self) -> List<Offer> {
  @offers.filter(offer => offer.disqualification is none).sorted_by(offer => offer.price)
}

pub fn Entry.price_to_beat(self) -> Cash? {
  @ranking().filter(offer => offer.rival is not none).map(offer => offer.price).first()
}

// Each of the next four changes a job, or else returns the status and code of the refusal.
pub fn Entry.correct(edit self, details: Details) -> Text? {
  if @opened_on is some(day) and day < details.bids_due { return "409 opened_before_due" }
  @details = details
  none
}

pub fn Entry.open(edit self, day: Date, take offers: List<Offer>, today: Date) -> Text? {
  if day > today { return "400 not_public_yet" }
  if day < @details.bids_due { return "409 opened_before_due" }
  for earlier in @offers {
    if earlier.rulings is none { continue }
    at = offers.find_where(offer => offer.is_by(earlier.rival))
      else return "409 drops_disqualification"
    if earlier.history().any(ruling => ruling.announced_on < day) {
      return "409 disqualified_before_opened"
    }

    offers[at].set_history(earlier.history())
  }

  @opened_on = day
  @offers = offers
  none
}

pub fn Entry.rule(edit self, rival: Text?, ruling: Ruling, today: Date) -> Text? {
  if ruling.announced_on > today { return "400 not_public_yet" }
  opened_on = @opened_on else return "409 not_opened"
  at = @offers.find_where(offer => offer.is_by(rival)) else return "404 not_found"
  if ruling.announced_on < opened_on { return "409 disqualified_before_opened" }

  var history = @offers[at].history()
  if history.is_empty() and ruling.kind == "reinstated" { return "409 not_disqualified" }
  if history.any(other => other.kind != ruling.kind and other.announced_on > ruling.announced_on) {
    return "409 ruling_out_of_order"
  }

  if history.last()?.kind == ruling.kind {
    edit latest = history[history.size - 1]
    if latest.announced_on < ruling.announced_on { return "409 already_ruled" }
    latest = ruling
  } else {
    history.push(ruling)
  }

  if history.size == 10 { return "409 too_many_rulings" }
  @offers[at].set_history(history)
  none
}

pub fn Entry.delete_ruling(edit self, rival: Text?, kind: Str) -> Text? {
  if @opened_on is none { return "409 not_opened" }
  at = @offers.find_where(offer => offer.is_by(rival)) else return "404 not_found"
  history = @offers[at].history()
  last = history.find_last_where(ruling => ruling.kind == kind) else return none
  if last != history.size - 1 { return "409 not_latest_ruling" }
  @offers[at].set_history(history[..last])
  none
}

data Opened { opened_on: Date, our_bid: Offer?, rival_bids: List<Offer>, price_to_beat: Cash? }
Opened is Json { writes_null = true }

// What `GET /jobs/:id` sends.
pub fn Entry.to_json(self) -> Text {
  opening = @opened_on.map(opened_on => json.encode(Opened {
    opened_on,
    our_bid: @our_offer(),
    rival_bids: @offers.filter(offer => offer.rival is not none),
    price_to_beat: @price_to_beat(),
  }))

  details = json.encode(@details)
  "\{\"id\":\"{@id}\",{details[1..details.size - 1]},\"opening\":{opening else "null"}}"
}

pub data Setting is Json { job_type: Text, spread: Cash, set_on: Date }

// The jobs and settings are in the order that they were posted.
pub data Ledger { today: Date, jobs: List<Entry> = [], settings: List<Setting> = [] }

pub fn Ledger.set_spread(edit self, job_type: Str, spread: Cash) -> Setting {
  (today, setting) = (copy @today, Setting { job_type, spread, set_on: @today })
  @settings.retain(other => other.set_on != today or plain(other.job_type) != plain(job_type))
  @settings.push(setting)
  setting
}

// Returns the status, and the number of jobs or the code of the refusal.
pub fn Ledger.rename(edit self, from: Text, to: Text) -> Text {
  var jobs = copy @jobs, count = 0
  for edit job in jobs {
    var had_it = false
    for edit offer in job.offers {
      if offer.is_by(from) { (offer.rival, had_it) = (to, true) }
    }

    for edit name in job.details.expected_rivals {
      if plain(name) == plain(from) { (name, had_it) = (to, true) }
    }

    if job.offers.count(offer => offer.is_by(to)) > 1 { return "409 both_bid" }
    spellings = job.details.expected_rivals.group_by(name => plain(name))
    job.details.expected_rivals = spellings.map((_, typed) => typed[0])
    if had_it { count += 1 }
  }

  @jobs = jobs
  if count == 0 { "404 not_found" } else { "200 {count}" }
}

// A past day knows only the news from before it. The present knows all of it.
pub fn is_known(dated: Date, past_day: Date?) -> Bool {
  day = past_day else return true
  dated < day
}

// The firm's spread as a past day began, or else now.
pub fn Ledger.spread_on(self, job_type: Str, past_day: Date?) -> Cash {
  known = @settings.filter(it => is_known(it.set_on, past_day))
  known.last_where(it => plain(it.job_type) == plain(job_type))?.spread else 0
}

pub data Filter { job_type: Text? = none, from: Date? = none, to: Date? = none }

pub fn Filter.query(self) -> Text {
  (from, to) = (@from.map(day => "{day}") else "", @to.map(day => "{day}") else "")
  "job_type={(@job_type else "").percent_encode()}&from={from}&to={to}"
}

// Latest first.
pub fn Ledger.select(self, filter: Filter) -> List<Entry> {
  var jobs = copy @jobs
  if filter.job_type is some(wanted) {
    jobs.retain(job => plain(job.details.job_type) == plain(wanted))
  }

  if filter.from is some(from) { jobs.retain(job => job.details.bids_due >= from) }
  if filter.to is some(to) { jobs.retain(job => job.details.bids_due <= to) }
  jobs.sorted_by(job => job.details.bids_due).reversed()
}
