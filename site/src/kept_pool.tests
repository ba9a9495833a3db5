// The last pool that was replaced is kept, and can be brought back.
import random
import test_tabs { BrowserTab, css, open_tab }
import time { Date }
import ./creek { april, creek_pool, pool_on }
import ./helpers {
  add_past, join, link_to, names, open_creek, open_pool, paste_list, remove_guess, rivers,
  start_pool, start_your_own, store_pool, stored_pool,
}
import ./rules/history { Breakup }
import ./rules/pool { Pool }
import ./state/example
import ./state/shelf { Shelf }

with test_tabs

test "a replaced pool comes back whole after a reload" {
  var before = creek_pool()
  before.set_clock(april(4, 6))
  tab = open_pool(before)
  start_pool(tab, "Mill Race")
  tab.reload()
  tab.click("Bring back Test Creek")
  expect stored_pool(tab) == before
  expect tab.texts(css(".clock-face")) == ["Apr 4, 6:00 am"] and tab.texts(css(".out b")) == ["Ada"]
  expect rivers(tab) == ["Test Creek", "Bring back Mill Race"]
}

test "a link says which pool it would drop, and Undo keeps that one again" {
  tab = open_creek()
  start_pool(tab, "Mill Race")
  tab.visit(link_to(pool_on("Yukon")))
  expect tab.has_text(css("dialog"), "Test Creek will be dropped")
  tab.click("Keep mine")
  expect rivers(tab) == ["Mill Race", "Bring back Test Creek"]
  tab.visit(link_to(pool_on("Yukon")))
  tab.click("Open it")
  expect rivers(tab) == ["Yukon", "Bring back Mill Race"]
  tab.click("Undo")
  expect rivers(tab) == ["Mill Race", "Bring back Test Creek"]
}

test "starting your own pool on a first visit leaves nothing to bring back" {
  tab = open_tab("/")
  start_your_own(tab, "Mill Race")
  expect rivers(tab) == ["Mill Race"]
}

test "guesses that I enter in the example are kept when I start my own pool" {
  set_time_limit(2m)
  tab = open_tab("/")
  for name in names(tab) { remove_guess(tab, name) }

  paste_list(tab, "Di, Apr 20, 3 pm\nEd, Apr 22, 3 pm")
  tab.click("Start your own")
  expect tab.has_text(css("dialog"), "which is kept")
  tab.type("River", "Mill Race")
  tab.click("Start the pool")
  tab.reload()
  tab.click("Bring back Little Otter River")
  expect names(tab) == ["Di", "Ed"]
  expect tab.has_text(css("hgroup"), "A made-up example")
}

test "an example that I've only played with isn't kept" {
  tab = open_tab("/")
  tab.type("Clock", "57599")
  remove_guess(tab, "Wendell")
  tab.click("Start your own")
  expect tab.has_text(css("dialog"), "which isn't kept")
  tab.type("River", "Mill Race")
  tab.click("Start the pool")
  expect rivers(tab) == ["Mill Race"]
}

test "Bring back keeps an example that I've added a guess to" {
  set_time_limit(2m)
  tab = open_creek()
  tab.visit(link_to(example.pool_for(Date { year: 2027, month: 1, day: 1 })))
  tab.click("Open it")
  join(tab, "Di", "2027-04-20T15:00")
  tab.click("Bring back Test Creek")
  tab.reload()
  expect stored_pool(tab) == creek_pool()
  tab.click("Bring back Little Otter River")
  expect tab.count(css(".floe")) == 10 and names(tab).has("Di")
}

test "a link asks before it drops my guesses in the example, even if nothing can be saved" {
  tab = open_tab("/")
  tab.set_storage_full(true)
  paste_list(tab, "Di, Apr 20, 3 pm")
  tab.visit(link_to(creek_pool()))
  tab.click("Open it")
  tab.visit(link_to(pool_on("Yukon")))
  expect tab.has_text(css("dialog"), "Little Otter River will be dropped")
}

test "a link holds only the current pool" {
  tab = open_creek()
  start_pool(tab, "Mill Race")
  tab.click("Share")
  expect tab.copied()?.ends_with(link_to(stored_pool(tab))) == true
}

test "a link to the kept pool drops nothing" {
  tab = open_creek()
  start_pool(tab, "Mill Race")
  tab.visit(link_to(creek_pool()))
  expect not tab.has_text(css("dialog"), "dropped")
  tab.click("Open it")
  expect rivers(tab) == ["Test Creek", "Bring back Mill Race"]
}

test "a link asks again if another tab has changed what it would drop" {
  tab = open_creek()
  tab.visit(link_to(pool_on("Yukon")))
  other = open_tab("/")
  start_pool(other, "Mill Race")
  tab.click("Open it")
  expect rivers(other) == ["Mill Race", "Bring back Test Creek"]
  expect tab.has_text(css("dialog"), "Test Creek will be dropped")
  tab.click("Open it")
  expect rivers(other) == ["Yukon", "Bring back Mill Race"]
}

test "a new pool doesn't drop one that this tab hasn't heard of" {
  tab = open_creek()
  theirs = Shelf(pool_on("Mill Race"), creek_pool())
  store_pool(tab, theirs, is_heard: false)
  start_pool(tab, "Yukon")
  expect tab.has_text(css("dialog .danger"), "Another tab")
  expect tab.has_text(css("dialog"), "Test Creek will be dropped")
  expect rivers(tab) == ["Mill Race", "Bring back Test Creek"]
  tab.click("Start the pool")
  expect rivers(tab) == ["Yukon", "Bring back Mill Race"]
}

test "a replacement that can't be saved loses neither pool" {
  tab = open_creek()
  start_pool(tab, "Mill Race")
  tab.set_storage_full(true)
  start_pool(tab, "Yukon")
  expect tab.has_text(css("body"), "couldn't be saved")
  expect rivers(open_tab("/")) == ["Mill Race", "Bring back Test Creek"]
}

test "a saved pool that breaks a rule is refused, and the other one still opens" {
  tab = open_creek()
  start_pool(tab, "Mill Race")
  both = tab.stored(:local, "pool") else panic("nothing is saved")
  tab.store(:local, "pool", both.replace(`"Bo"`, `"Ada"`))
  tab.reload()
  expect rivers(tab) == ["Mill Race"]

  tab.store(:local, "pool", both.replace(`"Mill Race"`, `7`))
  tab.reload()
  expect tab.has_text(css("main > .alert"), "can't be read")
  tab.click("Bring back Test Creek")
  expect stored_pool(tab) == creek_pool() and rivers(tab) == ["Test Creek"]
}

type Step =
  | new_pool
  | open_link
  | open_example
  | swap
  | change
  | move_clock
  | undo
  | reload
  | new_tab

// What the organizer should have. `is_own` is false for the example, until something is entered in
// it.
data Model { current: Pool, is_own: Bool = true, kept: Pool? = none }

fn Model.replace(edit self, other: Pool, is_own: Bool) {
  if @is_own { @kept = @current }
  (@current, @is_own) = (other, is_own)
}

// Accepts the open dialog, which has to name the pool that this drops, and no other.
fn accept(tab: BrowserTab, button: Str, model: Model) {
  if model.is_own and model.kept is some(kept) {
    expect tab.has_text(css("dialog"), "{kept.river} will be dropped")
  } else {
    expect not tab.has_text(css("dialog"), "dropped")
  }

  tab.click(button)
}

test "in any order of steps, my last replaced pool comes back as it was" {
  set_time_limit(5m)
  var rng = random.new(each(0..12))
  steps = List.filled_by(30, _ => Step.all[rng.below(Step.all.size)])
  var tab = open_creek(), model = Model { current: creek_pool() }, undoable = List<Model>()
  for turn, step in steps {
    before = copy model
    match step {
      :new_pool => {
        is_example = model.current.river == "Little Otter River"
        tab.click(if is_example { "Start your own" } else { "New pool" })
        tab.type("River", "River {turn}")
        accept(tab, "Start the pool", model)
        model.replace(stored_pool(tab), true)
      }
      :open_link | :open_example => {
        shared = if step == :open_link {
          pool_on("River {turn}")
        } else {
          example.pool_for(Date { year: 2030 + turn, month: 1, day: 1 })
        }

        tab.visit(link_to(shared))
        accept(tab, "Open it", model)
        model.replace(shared, step == :open_link)
      }
      :swap => if model.kept.take() is some(kept) {
        tab.click("Bring back {kept.river}")
        model.replace(kept, true)
      }
      :change => {
        date = Date { year: 1900 + turn, month: 4, day: 5 }
        add_past(tab, "{date}")
        model.current.add_past(Breakup { date })
        model.is_own = true
      }
      :move_clock => {
        tab.type("Clock", "{400 * turn}")
        model.current.set_clock(model.current.season.first + 400 * turn)
      }
      :undo => if undoable.pop() is some(earlier) {
        tab.click("Undo")
        model = earlier
        if model.current.river == before.current.river
            and model.current.season == before.current.season {
          model.current.set_clock(before.current.clock)
        }
      }
      :reload => tab.reload()
      :new_tab => tab = open_tab("/")
    }

    if step is :reload | :new_tab { undoable.clear() }
    if step is not :move_clock | :undo and model != before { undoable.push(before) }
    offer = if model.kept is some(kept) { ["Bring back {kept.river}"] } else { List<Text>() }
    expect stored_pool(tab) == model.current and tab.texts(css(".bring-back")) == offer
  }

  kept = model.kept else return
  tab.reload()
  tab.click("Bring back {kept.river}")
  expect stored_pool(tab) == kept
}
