// The pool, which is kept in the browser and is the same in every tab.
import storage
import time
import extra/undo
import ../rules/pool { Pool }
import ./clock
import ./example

// Each pool that replaces another gets the next number, so that Undo can tell them apart.
data Version { pool: Pool, pool_number: Int }

var first_pool = example.pool_for(time.date(Clock.now()))
var pool_number = 0

// No step is forgotten, since this has the only copy of a pool that's been replaced.
var edits = undo.History<Version>.new(max_steps: Size.largest())

live slot = storage.slot("pool", @first_pool, on.outside_change: give_way())

// Neither Undo nor a running clock may erase what another tab has done. A tab can miss the news, so
// both read the slot again before they save.
fn give_way() {
  @edits.clear()
  clock.play.stop()
  @running_clock = none
}

pub live is_first_visit = @slot.found is none
pub live is_unreadable = @slot.is_unreadable
pub live can_undo = @edits.can_undo()
pub live can_redo = @edits.can_redo()

// A running clock moves at every frame, so it isn't saved until it stops.
var running_clock: Int? = none

pub live pool = with_clock(@slot.value, @running_clock)
pub live is_example = example.is_example(@pool)
pub live coming_spring = @first_pool.season

fn with_clock(take stored: Pool, shown: Int?) -> Pool {
  if shown is some(minute) { stored.set_clock(minute) }
  stored
}

pub fn show_clock(minute: Int) { @running_clock = minute }

pub fn save_shown_clock() {
  @slot.read_again()
  if @running_clock is some(minute) { set_clock(minute) }
}

pub fn set_clock(minute: Int) {
  @running_clock = none
  @slot.change(it => it.set_clock(minute))
}

// Makes a change that can be undone. Moving the clock isn't one of those.
pub fn change<E>(make_change: pure fn(edit Pool) fails E) fails E {
  clock.pause()
  before = @slot.change(it => {
    was = copy it
    make_change(edit it)
    was
  })

  if before != @slot.value {
    @edits.record(Version { pool: before, pool_number: @pool_number })
  }
}

pub fn replace_pool(other: Pool) {
  if other == @pool { return }
  change(it => it = copy other)
  @pool_number += 1
}

pub fn undo_change() {
  @slot.read_again()
  var version = Version { pool: @pool, pool_number: @pool_number }
  if @edits.undo(edit version) { restore(version) }
}

pub fn redo_change() {
  @slot.read_again()
  var version = Version { pool: @pool, pool_number: @pool_number }
  if @edits.redo(edit version) { restore(version) }
}

// The clock stays where it is, unless this is another pool, or changes the season or the breakup,
// which move it too.
fn restore(take version: Version) {
  clock.pause()
  keeps_clock = version.pool_number == @pool_number
    and version.pool.season == @pool.season
    and version.pool.went_out == @pool.went_out
  if keeps_clock { version.pool.set_clock(@pool.clock) }
  @pool_number = version.pool_number
  @slot.set(version.pool)
}
