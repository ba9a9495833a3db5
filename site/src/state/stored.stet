// Reads a pool from storage or from a link. Names once matched only if they differed by no more
// than case, so an older pool may have a blank name, or namesakes whose names now match. Those are
// given numbers.
import json { Json }
import unicode
import ../rules/name { Name, max_name_chars }
import ../rules/pool { Guess, Pool, has_name, max_guesses }

must only panic explicitly

data Unchecked { guesses: List<Guess>, rest: json.Unknown }
Unchecked is Json

// A pool that breaks any other rule is still refused.
pub fn read_pool(text: Str) -> Pool? {
  if json.try_decode<Pool>(text) is some(pool) { return pool }

  var older = try json.try_decode<Unchecked>(text)
  if older.guesses.size > max_guesses or not were_names_allowed(older.guesses) { return none }
  older.guesses = with_own_names(older.guesses)
  json.try_decode<Pool>(json.encode(older))
}

// The rule when older pools were saved, which ignored only case and the spaces at the ends.
fn were_names_allowed(guesses: [Guess]) -> Bool {
  keys = Set.of(guesses.map(guess => unicode.name_key(guess.name.written)))
  keys.size == guesses.size and not keys.has("")
}

// The first of each set of namesakes keeps its name, and a number never makes anyone else's.
fn with_own_names(guesses: [Guess]) -> List<Guess> {
  claim result.size == guesses.size
  claim every i, was in guesses { result[i].id == was.id and result[i].minute == was.minute }
  claim every guess in result { guess.name.match_key != "" }
  claim result.all_distinct(guess => guess.name.match_key)

  spoken_for = Set.of(guesses.map(guess => guess.name.match_key))
  var renamed = List<Guess>(), last_numbers = Map<Text, Int>()
  for guess in guesses {
    var name = guess.name
    if not is_free(name, renamed) {
      edit number = last_numbers.get_or_insert(name.match_key, if name.is_blank() { 0 } else { 1 })
      while not is_free(name, renamed) or spoken_for.has(name.match_key) {
        number += 1
        name = numbered(guess.name, number)
      }
    }

    renamed.push(Guess { ..guess, name })
  }

  renamed
}

fn is_free(name: Name, guesses: [Guess]) -> Bool {
  not name.is_blank() and not has_name(guesses, name)
}

// A long name is cut to make room for its number, so that a list can still give it.
fn numbered(name: Name, number: Int) -> Name {
  suffix = " ({number})"
  var text = ""
  for c in (if name.is_blank() { "Unnamed" } else { name.written }).chars {
    if text.char_count() + suffix.size >= max_name_chars { break }
    text.push_char(c)
  }

  Name(text + suffix)
}
