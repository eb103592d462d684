// The first and last code point of each run.
const invisible_runs =
  unicode.property_ranges("Default_Ignorable_Code_Point") else panic("it's a property")

// What a character counts as, by docs/reference.md.
fn counts_as(char: Char) -> Text {
  code = Int(char)
  if invisible_runs.chunks(2).any(run => run[0] <= code <= run[1]) { return "" }
  if code == 0x2018 or code == 0x2019 { return "'" }
  if 0x2010 <= code <= 0x2015 or code == 0x2212 { return "-" }
  if char.is_space() { " " } else { "{char}" }
}

test "every character is ignored, counts as a plain one, or makes another name" {
  set_time_limit(5m)
  for code in 0..=0x10ffff {
    char = Char.of(u32(code)) else continue
    (name, plain) = (Name("A{char}b"), counts_as(char))
    expect name.key == unicode.name_key("A{plain}b")
    expect name.text == if char.is_space() { "A b" } else { "A{char}b" }
    expect (Label.of(" {char}") is none) == (plain == "" or plain == " ")
  }
}

const pieces = ["a", "E", "\u{301}", " ", "\u{a0}", "'", "\u{2018}", "-", "\u{2212}", "\u{ad}"]
type Picks = List<Size> where it.size <= 8

test "an invisible character makes no difference, wherever it is" (picks: Picks, place: Size) {
  parts = picks.map(pick => pieces[pick % pieces.size])
  at = place % (parts.size + 1)
  (plain, pasted) = (parts.join(""), "{parts[..at].join("")}\u{200b}{parts[at..].join("")}")
  expect Name(pasted).key == Name(plain).key
  expect (Label.of(pasted) is none) == (Label.of(plain) is none)
}
