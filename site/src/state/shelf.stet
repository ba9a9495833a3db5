// All that the browser holds: the current pool, and the last one that was replaced. They're saved
// as one value, so a full storage can't take half of a replacement.
import format { Flat }
import json { Json }
import ../rules/pool { Pool }
import ./example { is_worth_keeping }
import ./stored { read_pool }

// The current pool's fields are written at the top, so a pool that was saved alone is a Shelf too.
pub type Shelf { pub current: Flat<Pool>, pub readonly kept: Pool? = none }
pub Shelf is Json

pub fn Shelf.new(current: Pool, kept: Pool?) -> Shelf { Shelf { current: Flat(current), kept } }

spec fn Shelf.holds(self, pool: Pool) -> Bool { @current.value == pool or @kept == pool }

// Whether the shelf has every guess and past breakup that someone entered in this pool.
spec fn Shelf.has_entries_of(self, pool: Pool) -> Bool {
  @holds(pool)
    or ((every guess in pool.guesses { example.is_made_up_guess(guess) })
      and every breakup in pool.past { example.is_made_up_breakup(breakup) })
}

// The kept pool, if it would be lost by putting another in place of the current one.
pub fn Shelf.at_risk(self) -> Pool? {
  if is_worth_keeping(@current.value) { @kept } else { none }
}

pub fn Shelf.dropped_by(self, other: Pool) -> Pool? {
  if other == @current.value or @kept == other { none } else { @at_risk() }
}

// Another tab has changed what a replacement would lose, since the organizer was warned of it.
pub data StaleWarning {}

// `warned_of` is the pool that the organizer was told they'd lose.
pub fn Shelf.replace(edit self, other: Pool, warned_of: Pool?) {
  spec was = old @current.value
  claim if warned_of == old @dropped_by(other) { succeeds }
  claim if fails or other == was { identical(self, old self) }
  claim if succeeds and other != was {
    @current.value == other and @kept == if is_worth_keeping(was) { some(was) } else { old @kept }
  }

  // The harms to rule out: losing the pool that's replaced, or the kept one without a warning.
  claim if is_worth_keeping(was) { @holds(was) }
  claim @has_entries_of(was)
  claim if (old @kept) is some(earlier) { @holds(earlier) or warned_of == earlier }

  if other == @current.value { return }
  if @dropped_by(other) is some(dropped) and warned_of != dropped { fail StaleWarning {} }
  if is_worth_keeping(@current.value) { @kept = @current.value }
  @current = Flat(other)
}

pub fn Shelf.swap(edit self) {
  spec was = old @current.value
  claim if (old @kept) is some(earlier) {
    @current.value == earlier and @kept == if is_worth_keeping(was) { some(was) } else { none }
  } else {
    identical(self, old self)
  }

  // The harm to rule out: a swap, which never warns, loses something that was entered.
  claim @has_entries_of(was)

  earlier = @kept.take() else return
  if is_worth_keeping(@current.value) { @kept = @current.value }
  @current = Flat(earlier)
}

// A pool that breaks a rule is refused, but doesn't take the other with it.
pub fn read(text: Str) -> Shelf? {
  json.try_decode<Shelf>(text) else Shelf(try read_pool(text), read_kept(text))
}

data JustKept { kept: json.RawJson }
JustKept is Json

pub fn read_kept(text: Str) -> Pool? {
  read_pool((try json.try_decode<JustKept>(text)).kept.text())
}
