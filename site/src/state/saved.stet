// The pool and the last one that it replaced, which are saved in the browser and are the same in
// every tab.
import storage
import time
import extra/undo
import ../rules/pool { Pool }
import ./clock
import ./example
import ./shelf { Replacement, Shelf }

// Each pool that replaces another gets the next number, so that Undo can tell them apart.
data Version { shelf: Shelf, pool_number: Int }

var first_pool = example.pool_for(time.date(Clock.now()))
var pool_number = 0

// No step is forgotten, since this has the only copy of a pool that's been dropped.
var edits = undo.History<Version>.new(max_steps: Size.largest())

// If the current pool can't be read, the example takes its place, and the kept one is still
// offered.
var stand_in = Shelf(@first_pool, shelf.read_kept(Storage.get(:local, "pool") else ""))

live slot = storage.slot("pool", @stand_in, from_text: shelf.read, on.outside_change: give_way())

// Neither Undo nor a running clock may erase what another tab has done. A tab can miss the news, so
// both read the slot again before they save.
fn give_way() {
  @edits.clear()
  clock.play.stop()
  @running_clock = none
}

pub live is_first_visit = @slot.found is none
pub live is_unreadable = @slot.is_unreadable
pub live can_undo = @edits.can_undo()
pub live can_redo = @edits.can_redo()

// A running clock moves at every frame, so it isn't saved until it stops.
var running_clock: Int? = none

pub live pool = with_clock(@slot.value.current.value, @running_clock)
pub live kept_pool = @slot.value.kept
pub live has_example_label = example.has_label(@pool)
pub live coming_spring = @first_pool.season

fn with_clock(take stored: Pool, shown: Int?) -> Pool {
  if shown is some(minute) { stored.set_clock(minute) }
  stored
}

pub fn read_again() { @slot.read_again() }

pub fn show_clock(minute: Int) { @running_clock = minute }

pub fn save_shown_clock() {
  @slot.read_again()
  if @running_clock is some(minute) { set_clock(minute) }
}

pub fn set_clock(minute: Int) {
  @running_clock = none
  @slot.change(it => it.current.value.set_clock(minute))
}

// Makes a change that can be undone. Moving the clock isn't one of those.
pub fn change<T: Owned, E>(make_change: pure fn(edit Pool) -> T fails E) -> T fails E {
  change_shelf(it => make_change(edit it.current.value))
}

fn change_shelf<T: Owned, E>(make_change: pure fn(edit Shelf) -> T fails E) -> T fails E {
  clock.pause()
  (before, answer) = @slot.change(it => {
    was = copy it
    (was, make_change(edit it))
  })

  if before != @slot.value {
    @edits.record(Version { shelf: before, pool_number: @pool_number })
  }

  answer
}

pub fn replacement(incoming: read Pool?) -> Replacement { @slot.value.replacement(incoming) }

pub fn replace_pool(other: Pool, warned_of: Pool?) {
  if other == @pool { return }
  change_shelf(it => it.replace(other, warned_of))
  @pool_number += 1
}

pub fn bring_back() {
  change_shelf(it => it.swap())
  @pool_number += 1
}

pub fn undo_change() {
  @slot.read_again()
  var version = shown_version()
  if @edits.undo(edit version) { restore(version) }
}

pub fn redo_change() {
  @slot.read_again()
  var version = shown_version()
  if @edits.redo(edit version) { restore(version) }
}

fn shown_version() -> Version {
  Version { shelf: Shelf(@pool, @kept_pool), pool_number: @pool_number }
}

// The clock stays where it is, unless this is another pool, or changes the season, the report or
// the breakup, which move it too.
fn restore(take version: Version) {
  clock.pause()
  edit restored = version.shelf.current.value
  keeps_clock = version.pool_number == @pool_number
    and restored.season == @pool.season
    and restored.report == @pool.report
    and restored.went_out == @pool.went_out
  if keeps_clock { restored.set_clock(@pool.clock) }
  @pool_number = version.pool_number
  @slot.set(version.shelf)
}
