// Names that people type, such as a rival's. Two spellings are the same name if they differ only in
// case, spacing, invisible characters or the kind of apostrophe or dash, so that "ACME  Ltd" and
// "Acme Ltd" build one record.
import error
import unicode

pub type Label = Text
  where it.size <= 200 and not is_blank(it), "must be 1 to 200 bytes, and not blank"

fn is_blank(typed: Str) -> Bool {
  typed.chars.all(char => char.is_space() or unicode.is_default_ignorable(char))
}

// Show `text`, and compare by `key`. Keys are saved, so changing how they're made takes an upgrade.
pub data Name { text: Text, key: Text }

pub fn Name.new(typed: Str) -> Name {
  // A name that's pasted from a document often has no-break spaces, soft hyphens and the like.
  var spaced = "", plain = ""
  for char in typed.chars {
    shown = if char.is_space() { ' ' } else { char }
    spaced.push_char(shown)
    if not unicode.is_default_ignorable(char) { plain.push_char(plain_form(shown)) }
  }

  Name { text: without_extra_spaces(spaced), key: unicode.name_key(without_extra_spaces(plain)) }
}

table plain_form(char: Char) -> Char {
  '\u{2018}' or '\u{2019}'              => '\''
  '\u{2010}'..='\u{2015}' or '\u{2212}' => '-'
  else                                  => char
}

fn without_extra_spaces(text: Str) -> Text { text.words().list().join(" ") }

// A rival's name that's given to find them by, as in a path. Fails with 400 if it's blank.
pub fn sought(typed: Str) -> Name {
  error.check(not is_blank(typed), "a rival's name can't be blank")
  Name(typed)
}

expect Name(" Acme \t Ltd ") == Name { text: "Acme Ltd", key: "acme ltd" }
expect Name("Acme\u{a0}Ltd") == Name("Acme Ltd")
expect Name("MÜLLER Bau").key == Name("Müller bau").key

const path_separators = ascii_set(`/\;`)

// The server refuses a path that has a control character, or a part that's just one or two dots. It
// takes a lone replacement character for a name that couldn't be read.
fn Name.fits_in_path(self) -> Bool {
  @text != "\u{fffd}"
    and @text.bytes.all(byte => byte >= 0x20 and byte != 0x7f)
    and @text.split_in(path_separators).all(piece => piece != "." and piece != "..")
}

// A ruling names its rival in the path, and every bid has to be open to one.
pub fn Name.check_can_bid(self) {
  error.check(
    @fits_in_path(),
    "a rival's name is unreadable, or has a control character or a part that's only dots",
    code: "unusable_name",
  )
}

pub const max_rivals = 50

pub type Rivals = List<Label> where it.size <= max_rivals, "can have at most 50 rivals"

// Fails with 400 if a rival is named twice, since they would then count twice.
pub fn distinct_rivals(typed: [Label]) -> List<Name> {
  rivals = typed.map(label => Name(label))
  keys = Set.of(rivals.map(rival => rival.key))
  error.check(keys.size == rivals.size, "a rival is named twice", code: "duplicate_rival")
  rivals
}

// The rivals, with `to` in the place of `from`. If they have both, only the first is kept, since
// that rival would otherwise count twice.
pub fn renamed(rivals: [Name], from: Name, to: Name) -> List<Name> {
  claim are_renamed(rivals, result, from, to)

  var kept = List<Name>()
  for done, rival in rivals {
    invariant are_renamed(rivals[..done], kept, from, to)

    name = if rival.key == from.key { to } else { rival }
    if name.key != to.key or not kept.any(other => other.key == to.key) { kept.push(name) }
  }

  kept
}

// The other rivals stay, in order, and the two become one. Unless both were there, that's just a
// change of `from` to `to`.
pub spec fn are_renamed(was: [Name], now: [Name], from: Name, to: Name) -> Bool {
  joined = was.count(name => name.key == from.key or name.key == to.key)
  now.filter(name => name.key != to.key)
      == was.filter(name => name.key != from.key and name.key != to.key)
    and now.count(name => name.key == to.key) == min(joined, 1)
    and if joined <= 1 {
      now == was.map(name => if name.key == from.key { to } else { name })
    }
}
