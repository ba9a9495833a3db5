// The proofs stop at the rules. This tests that the page gives them the pool as it is now and the
// displayed estimate, and shows what they answer.
import test_tabs { BrowserTab, css }
import time { Date }
import ../creek { april, creek_pool }
import ../helpers { add_past, join, open_pool, remove_guess, store_pool }
import ../readers/minute_field
import ../rules/history { Blur, Breakup }
import ../rules/minutes { Span }
import ../rules/pool { Pool }
import ../rules/suggestion { prospect_of, suggest }
import ../words

with test_tabs

// With so few choices, shared minutes and ties are common.
type Person = ada | di | eli
type Day = Int where 1 <= it <= 10

type Step =
  | join_at_best(Person)
  | join_in_other_tab(Person, Day)
  | lengthen_in_other_tab
  | remove_first
  | move_clock(Day, is_past_midnight: Bool)
  | weigh(Weighting)
  | add_past(Day)
  | blur(Blur)

type Steps = List<Step> where it.size <= 8

// Takes a step both on the page and in `pool`.
fn take_step(step: Step, tab: BrowserTab, edit pool: Pool, edit chosen: Weighting) {
  match step {
    :join_at_best(person) => {
      pool.add_guess(person.name, best_guess(pool, chosen)) catch :name_taken(_) { return }
      join(tab, person.name)
      tab.click("Find the best open guess")
    }
    :join_in_other_tab(person, day) => {
      pool.add_guess(person.name, april(day)) catch :name_taken(_) { return }
      store_pool(tab, pool)
    }
    :lengthen_in_other_tab => {
      pool.set_season(Span { first: april(1), last: april(12, 23, 59) })
      store_pool(tab, pool)
    }
    :remove_first => if copy pool.guesses.first() is some(guess) {
      remove_guess(tab, guess.name.written)
      pool.remove_guess(guess)
    }
    :move_clock(day, is_past_midnight) => {
      pool.set_clock(april(day) + Int(is_past_midnight))
      tab.type("Clock", "{pool.clock - april(1)}")
    }
    :weigh(choice) => {
      tab.click(choice.label)
      chosen = choice
    }
    :add_past(day) => {
      date = Date { year: 2021, month: 4, day }
      add_past(tab, "{date}")
      pool.add_past(Breakup { date })
    }
    :blur(days) => if days != pool.blur {
      tab.type("Blur", "{days}")
      (pool.blur, chosen) = (days, :history)
    }
  }
}

fn estimate_by(choice: Weighting, pool: Pool) -> Estimate {
  match choice {
    :time => Estimate.even(pool.season)
    :history => history.estimate_from(pool.past, pool.season, pool.blur)
  }
}

fn best_guess(pool: Pool, chosen: Weighting) -> Minute {
  suggest(pool, estimate_by(chosen, pool)) else panic("the last day is always open")
}

fn expect_shown(tab: BrowserTab, pool: Pool, chosen: Weighting) {
  thaw = Thaw(pool, estimate_by(:time, pool), estimate_by(:history, pool))
  downstream = thaw.everyone.filter(row => not row.is_afloat()).sorted_by(row => -row.guess.minute)
  rows = thaw.afloat.sorted_by(row => row.guess.minute) + downstream
  gone = downstream.map(row => row.guess.name.written)
  expect tab.texts(css(".by-time")) == rows.map(row => words.percent(row.by_time))
  expect tab.texts(css(".by-history")) == rows.map(row => words.percent(row.by_history))
  expect tab.texts(css(".out b")) == gone
  for row in rows {
    expect tab.count(css(".gone[data-owner='{row.guess.id}']")) == Int(not row.is_afloat())
  }

  expect tab.is_disabled("Next floe") == (thaw.next is none)
  if thaw.next is some(:departure(next)) {
    news = "Next downstream: {words.names(next.leaving)}, on {words.minute(next.minute)}."
    expect tab.texts(css(".news")) == ["{rows.size - gone.size} of {rows.size} afloat. {news}"]
  }

  best = best_guess(pool, chosen)
  chance = words.percent(prospect_of(best, pool, estimate_by(chosen, pool)).chance)
  expect tab.value("Your minute") == minute_field.text_of(best)
  condition = if pool.clock > april(1) { " if the ice holds" } else { "" }
  expect tab.texts(css(".prospect text")) == ["Best open guess: {chance}{condition}"]
}

test "after every step, the page shows what the rules say" (steps: Steps) {
  set_time_limit(5m)
  var pool = creek_pool(), chosen = Weighting.time
  tab = open_pool(pool)
  tab.click("Find the best open guess")
  for step in steps {
    take_step(step, tab, edit pool, edit chosen)
    expect_shown(tab, pool, chosen)
  }
}
