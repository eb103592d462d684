import unicode
import ./bids
import ./names { Label }
import ./samples { bid, day }

// A name as the first release saved it.
fn saved_name(text: Str) -> Name { Name { text, key: unicode.name_key(text) } }

// These often look alike, look blank, fill a name, or have the suffix that another would be given.
type Stem = nothing | straight | curly | longest
type Ending = nothing | zero_width | soft_hyphen | look_alike | blank
data DrawnName { stem: Stem, ending: Ending }

fn DrawnName.text(self) -> Text {
  ending = match @ending {
    :nothing => ""
    :zero_width => "\u{200b}"
    :soft_hyphen => "\u{ad}"
    :look_alike => " (look-alike 2)"
    :blank => " (blank)"
  }

  stem: Text = match @stem {
    :nothing => "\u{feff}"
    :straight => "O'Neil"
    :curly => "O\u{2019}Neil"
    :longest => "é".repeat((200 - ending.size) / 2)
  }

  stem + ending
}

fn saved_names(drawn: Set<DrawnName>) -> List<Name> { drawn.map(it => saved_name(it.text())) }

// Each name has to be one that a clerk could post today. It's changed only if it has to be.
fn expect_told_apart(saved: [Name], now: [Name]) {
  expect now.size == saved.size and Set.of(now.map(name => name.key)).size == saved.size
  for at, name in now {
    expect name == Name(name.text) and Label.of(name.text) is not none
    was = Name(saved[at].text)
    is_alone = saved.count(other => Name(other.text).key == was.key) == 1
    if was == saved[at] or (is_alone and not was.key.is_empty() and was.key != "(blank)") {
      expect name == was
    } else {
      expect name.text.starts_with(was.text.first_bytes(180))
    }
  }
}

test "an upgrade keeps every bid and ruling, and each expected rival once" (
  bidders: Set<DrawnName>,
  expected: Set<DrawnName>,
  job_type: DrawnName,
) {
  rivals = saved_names(bidders)
  var opened = [bid("us", 100, disqualified_on: 5)] + List.filled_by(rivals.size, at => {
    bid("rival", Amount(at + 1), disqualified_on: if at % 2 == 0 { 5 + at } else { none })
  })

  for at, rival in rivals { opened[at + 1].bidder = :rival(rival) }
  tender = Tender {
    reference: Name("T"),
    job_type: saved_name(job_type.text()),
    estimate: 100,
    bids_due: day(5),
    expected_rivals: saved_names(expected),
  }

  job = JobV1 { tender, opening: Opening { opened_on: day(5), bids: opened } }.with_new_keys()
  expect job.bids().map(it => (it.price, it.rulings)) == opened.map(it => (it.price, it.rulings))
  expect job.bids()[0].is_ours() and bids.are_by_different_bidders(job.bids())
  expect_told_apart(rivals, job.bids()
    .filter_map(it => if it.bidder is :rival(name) { name } else { none }))
  expect_told_apart([tender.job_type], [job.tender.job_type])

  keys = tender.expected_rivals.map(rival => Name(rival.text).key)
  wanted: Set<Text> = Set.of(keys.map(key => if key.is_empty() { "(blank)" } else { copy key }))
  expect job.tender.expected_rivals.map(rival => rival.key) == wanted.keys()
}
