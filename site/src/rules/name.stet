// A person's name. Two names are the same if they have the same match key, which ignores case,
// zero-width characters, how words are spaced, and whether an apostrophe is curly.
import unicode

must not panic

// The keys are kept so that a pool's names are quick to compare, as they are whenever one is read.
// Only `new` makes a Name, even from a link or from storage, so they always go with the text.
pub type Name { pub readonly written: Text, key: Text, pub readonly match_key: Text }

pub fn Name.new(typed: Str) -> Name {
  claim result.written == unicode.trim(typed) and result.match_key == match_key_of(typed)

  Name {
    written: unicode.trim(typed),
    key: unicode.name_key(typed),
    match_key: match_key_of(typed),
  }
}

// What told names apart when older pools were saved. It ignores only case and the spaces at the
// ends.
pub fn Name.former_key(self) -> Str { @key }

// Zero-width characters go first, since one may split a run of spaces, or a letter and its accent.
pub fn match_key_of(typed: Str) -> Text {
  shown = unicode.split_where(typed, is_zero_width).join("")
  unicode.name_key(unicode.words(shown).join(" ").replace("’", "'").replace("‘", "'"))
}

// The only letters that Unicode calls ignorable are the Hangul fillers, which do take up room.
fn is_zero_width(c: Char) -> Bool { unicode.is_default_ignorable(c) and not unicode.is_letter(c) }

pub Name is Shown, FromText {
  fn text(self) -> Text { @written }
  fn read(text: Str) -> Name? { Name(text) }
}

expect Name(each("", " \t", "\u{a0}", "\u{feff}")).match_key == ""
expect Name(" TOMÁS").match_key == Name("toma\u{301}s").match_key

test "a name that's saved reads back with the same key" (typed: Text) {
  expect Name.read("{Name(typed)}") == Name(typed)
}
