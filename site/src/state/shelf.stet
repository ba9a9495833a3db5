// All that the browser holds: the current pool, and the last one that was replaced. They're saved
// as one value, so a full storage can't take half of a replacement.
import format { Flat }
import json { Json }
import ../rules/pool { Pool }
import ./example { is_worth_keeping }
import ./stored { read_pool }

// The current pool's fields are written at the top, so a pool that was saved alone is a Shelf too.
pub type Shelf { pub current: Flat<Pool>, pub readonly kept: Pool? = none }
pub Shelf is Json

pub fn Shelf.new(current: Pool, kept: Pool?) -> Shelf { Shelf { current: Flat(current), kept } }

spec fn Shelf.holds(self, pool: Pool) -> Bool { @current.value == pool or @kept == pool }

// Whether the shelf has every guess and past breakup that someone entered in this pool.
spec fn Shelf.has_entries_of(self, pool: Pool) -> Bool {
  @holds(pool)
    or ((every guess in pool.guesses { example.is_made_up_guess(guess) })
      and every breakup in pool.past { example.is_made_up_breakup(breakup) })
}

// What becomes of the current pool when another takes its place. There's room to keep only one, so
// keeping it may drop the one that was kept earlier.
pub type Replacement = discards(outgoing: Pool) | keeps(outgoing: Pool, dropped: Pool?)

pub fn Replacement.dropped(self) -> Pool? {
  if self is :keeps(_, dropped) { dropped } else { none }
}

// `incoming` is none for a pool that hasn't been made yet. One that's on the shelf drops nothing.
pub fn Shelf.replacement(self, incoming: read Pool?) -> Replacement {
  outgoing = @current.value
  if not is_worth_keeping(outgoing) { return :discards(outgoing) }
  is_on_shelf = incoming == outgoing or incoming == @kept
  :keeps(outgoing, if is_on_shelf { none } else { @kept })
}

fn Shelf.make_current(edit self, incoming: Pool) {
  if @replacement(incoming) is :keeps(outgoing, _) { @kept = outgoing }
  @current = Flat(incoming)
}

// Another tab has changed what a replacement would lose, since the organizer was warned of it.
pub data StaleWarning {}

// `warned_of` is the pool that the organizer was told they'd lose.
pub fn Shelf.replace(edit self, other: Pool, warned_of: Pool?) {
  spec was = old @current.value
  claim if warned_of == (old self).replacement(other).dropped() { succeeds }
  claim if fails or other == was { identical(self, old self) }
  claim if succeeds and other != was {
    @current.value == other and @kept == if is_worth_keeping(was) { some(was) } else { old @kept }
  }

  // The harms to rule out: losing the pool that's replaced, or the kept one without a warning.
  claim if is_worth_keeping(was) { @holds(was) }
  claim @has_entries_of(was)
  claim if (old @kept) is some(earlier) { @holds(earlier) or warned_of == earlier }

  if other == @current.value { return }
  dropped = @replacement(other).dropped()
  if dropped is not none and dropped != warned_of { fail StaleWarning {} }
  @make_current(other)
}

pub fn Shelf.swap(edit self) {
  spec was = old @current.value
  claim if (old @kept) is some(earlier) {
    @current.value == earlier and @kept == if is_worth_keeping(was) { some(was) } else { none }
  } else {
    identical(self, old self)
  }

  // The harm to rule out: a swap, which never warns, loses something that was entered.
  claim @has_entries_of(was)

  earlier = @kept.take() else return
  @make_current(earlier)
}

// A pool that breaks a rule is refused, but doesn't take the other with it.
pub fn read(text: Str) -> Shelf? {
  json.try_decode<Shelf>(text) else Shelf(try read_pool(text), read_kept(text))
}

data JustKept { kept: json.RawJson }
JustKept is Json

pub fn read_kept(text: Str) -> Pool? {
  read_pool((try json.try_decode<JustKept>(text)).kept.text())
}
