// The pool, which is kept in the browser and is the same in every tab.
import storage
import time
import ../rules/pool { Pool }
import ./example

var first_pool = example.pool_for(time.date(Clock.now()).year)
live slot = storage.slot("pool", @first_pool)

// A running clock moves at every frame, so it isn't saved until it stops.
var running_clock: Int? = none

pub live pool = with_clock(@slot.value, @running_clock)

fn with_clock(take stored: Pool, clock: Int?) -> Pool {
  if clock is some(minute) { stored.set_clock(minute) }
  stored
}

pub fn show_clock(minute: Int) { @running_clock = minute }

pub fn set_clock(minute: Int) {
  @running_clock = none
  @slot.change(it => it.set_clock(minute))
}
