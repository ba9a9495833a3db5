// Compares the current pool and the kept one with a plain model, over generated steps.
import random
import test_tabs { BrowserTab, css, open_tab }
import time { Date }
import ./creek { creek_pool, pool_on }
import ./helpers { add_past, link_to, open_creek, stored_pool }
import ./rules/history { Breakup }
import ./rules/pool { Pool }
import ./state/example

with test_tabs

type Step =
  | new_pool
  | open_link
  | open_example
  | swap
  | change
  | move_clock
  | undo
  | reload
  | new_tab

// What the organizer should have. `is_own` is false for the example, until something is entered in
// it.
data Model { current: Pool, is_own: Bool = true, kept: Pool? = none }

fn Model.replace(edit self, other: Pool, is_own: Bool) {
  if @is_own { @kept = @current }
  (@current, @is_own) = (other, is_own)
}

// Accepts the open dialog, which has to name the pool that this drops, and no other.
fn accept(tab: BrowserTab, button: Str, model: Model) {
  if model.is_own and model.kept is some(kept) {
    expect tab.has_text(css("dialog"), "{kept.river} will be dropped")
  } else {
    expect not tab.has_text(css("dialog"), "dropped")
  }

  tab.click(button)
}

test "in any order of steps, my last replaced pool comes back as it was" {
  set_time_limit(5m)
  var rng = random.new(each(0..12))
  steps = List.filled_by(30, _ => Step.all[rng.below(Step.all.size)])
  var tab = open_creek(), model = Model { current: creek_pool() }, undoable = List<Model>()
  for turn, step in steps {
    before = copy model
    match step {
      :new_pool => {
        is_example = model.current.river == "Little Otter River"
        tab.click(if is_example { "Start your own" } else { "New pool" })
        tab.type("River", "River {turn}")
        accept(tab, "Start the pool", model)
        model.replace(stored_pool(tab), true)
      }
      :open_link | :open_example => {
        shared = if step == :open_link {
          pool_on("River {turn}")
        } else {
          example.pool_for(Date { year: 2030 + turn, month: 1, day: 1 })
        }

        tab.visit(link_to(shared))
        accept(tab, "Open it", model)
        model.replace(shared, step == :open_link)
      }
      :swap => if model.kept.take() is some(kept) {
        tab.click("Bring back {kept.river}")
        model.replace(kept, true)
      }
      :change => {
        date = Date { year: 1900 + turn, month: 4, day: 5 }
        add_past(tab, "{date}")
        model.current.add_past(Breakup { date })
        model.is_own = true
      }
      :move_clock => {
        tab.type("Clock", "{400 * turn}")
        model.current.set_clock(model.current.season.first + 400 * turn)
      }
      :undo => if undoable.pop() is some(earlier) {
        tab.click("Undo")
        model = earlier
        if model.current.river == before.current.river
            and model.current.season == before.current.season {
          model.current.set_clock(before.current.clock)
        }
      }
      :reload => tab.reload()
      :new_tab => tab = open_tab("/")
    }

    if step is :reload | :new_tab { undoable.clear() }
    if step is not :move_clock | :undo and model != before { undoable.push(before) }
    offer = if model.kept is some(kept) { ["Bring back {kept.river}"] } else { List<Text>() }
    expect stored_pool(tab) == model.current and tab.texts(css(".bring-back")) == offer
  }

  kept = model.kept else return
  tab.reload()
  tab.click("Bring back {kept.river}")
  expect stored_pool(tab) == kept
}
