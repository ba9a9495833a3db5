// The pool, which is kept in the browser and is the same in every tab.
import storage
import time
import ./example

var first_pool = example.pool_for(time.date(Clock.now()).year)
live slot = storage.slot("pool", @first_pool)

pub live pool = @slot.value
