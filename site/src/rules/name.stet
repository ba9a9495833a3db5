// A person's name. Two names are the same if they have the same key, which ignores case.
import unicode

must not panic

// The key is kept so that a pool's names are quick to compare, as they are whenever one is read.
// Only `new` makes a Name, even from a link or from storage, so the key always goes with the text.
pub type Name { pub readonly written: Text, pub readonly key: Text }

pub fn Name.new(typed: Str) -> Name {
  claim result.written == unicode.trim(typed) and result.key == unicode.name_key(typed)

  Name { written: unicode.trim(typed), key: unicode.name_key(typed) }
}

pub Name is Shown, FromText {
  fn text(self) -> Text { @written }
  fn read(text: Str) -> Name? { Name(text) }
}

expect Name(each("", " \t", "\u{a0}", "\u{feff}")).key == ""
expect Name(" TOMÁS").key == Name("toma\u{301}s").key

test "a name that's saved reads back with the same key" (typed: Text) {
  expect Name.read("{Name(typed)}") == Name(typed)
}
