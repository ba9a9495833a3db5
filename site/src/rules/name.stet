// A person's name. Two names are the same if they have the same match key, which ignores case,
// zero-width characters, how words are spaced, and whether an apostrophe is curly.
import unicode

must not panic

// The longest name that a form or a list takes.
pub const max_name_chars = 40

// The key is kept so that a pool's names are quick to compare, as they are whenever one is read.
// Only `new` makes a Name, even from a link or from storage, so it always goes with the text.
pub type Name { pub readonly written: Text, pub readonly match_key: Text }

pub fn Name.new(typed: Str) -> Name {
  claim result.written == unicode.trim(typed) and result.match_key == match_key_of(typed)

  Name { written: unicode.trim(typed), match_key: match_key_of(typed) }
}

// The code asks these two questions here. Claims compare the keys themselves, so they'd catch a
// slip in either.
pub fn Name.matches(self, other: Name) -> Bool { @match_key == other.match_key }

pub fn Name.is_blank(self) -> Bool { @match_key.is_empty() }

// Zero-width characters go first, since one may split a run of spaces, or a letter and its accent.
pub fn match_key_of(typed: Str) -> Text {
  shown = unicode.split_where(typed, is_zero_width).join("")
  unicode.name_key(unicode.words(shown).join(" ").replace("’", "'").replace("‘", "'"))
}

// The only letters that Unicode calls ignorable are the Hangul fillers, which do take up room.
fn is_zero_width(c: Char) -> Bool { unicode.is_default_ignorable(c) and not unicode.is_letter(c) }

pub Name is Shown, FromText {
  fn text(self) -> Text { @written }
  fn read(text: Str) -> Name? { Name(text) }
}

expect Name(each("", " \t", "\u{a0}", "\u{feff}")).match_key == ""
expect Name(" TOMÁS").match_key == Name("toma\u{301}s").match_key

test "a name that's saved reads back with the same key" (typed: Text) {
  expect Name.read("{Name(typed)}") == Name(typed)
}
