// Names that people type, such as a rival's. Two spellings are the same name if they differ only in
// case or spacing, so that "ACME  Ltd" and "Acme Ltd" build one record.
import error
import unicode

pub type Label = Text
  where it.size <= 200 and not unicode.trim(it).is_empty(), "must be 1 to 200 bytes, and not blank"

// Show `text`, and compare by `key`.
pub data Name { text: Text, key: Text }

pub fn Name.new(typed: Str) -> Name {
  // A name that's pasted from a document often has no-break spaces.
  var spaced = ""
  for char in typed.chars {
    spaced.push_char(if char.is_space() { ' ' } else { char })
  }

  text = spaced.words().list().join(" ")
  Name { text, key: unicode.name_key(text) }
}

expect Name(" Acme \t Ltd ") == Name { text: "Acme Ltd", key: "acme ltd" }
expect Name("Acme\u{a0}Ltd") == Name("Acme Ltd")
expect Name("MÜLLER Bau").key == Name("Müller bau").key

const path_separators = ascii_set(`/\;`)

// The server refuses a path that has a control character, or a part that's just one or two dots. It
// takes a lone replacement character for a name that couldn't be read.
pub fn Name.fits_in_path(self) -> Bool {
  @text != "\u{fffd}"
    and @text.bytes.all(byte => byte >= 0x20 and byte != 0x7f)
    and @text.split_in(path_separators).all(piece => piece != "." and piece != "..")
}

pub const max_rivals = 50

pub type Rivals = List<Label> where it.size <= max_rivals, "can have at most 50 rivals"

// Fails with 400 if a rival is named twice, since they would then count twice.
pub fn distinct_rivals(typed: [Label]) -> List<Name> {
  rivals = typed.map(label => Name(label))
  keys = Set.of(rivals.map(rival => rival.key))
  error.check(keys.size == rivals.size, "a rival is named twice", code: "duplicate_rival")
  rivals
}
