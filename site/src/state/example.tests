import test_tabs { css, open_tab }
import ../helpers { add_past, open_pool, start_pool, start_your_own, stored_pool }

with test_tabs

test "a real pool on the example's river isn't called made up, and keeps its record" {
  tab = open_tab("/")
  expect tab.has_text(css("hgroup"), "A made-up example")
  start_your_own(tab, "Little Otter River")
  add_past(tab, "2021-04-25")
  expect not tab.has_text(css("hgroup"), "A made-up example")

  start_pool(tab)
  expect tab.texts(css(".year")) == ["2021 Apr 25"]
}

test "trying It broke! on the example doesn't put your own pool a year late" {
  tab = open_tab("/")
  tab.click("It broke!")
  tab.click("Name the winner")
  tab.click("Start your own")
  coming = pool_for(time.date(Clock.now())).season
  expect tab.value("First day") == "{minutes.date(coming.first)}"
}

type Play = nothing | join | move_clock | record_breakup | remove_guesses | remove_past

test "however the example was played with, your own pool is empty and for the coming spring" {
  today = time.date(Clock.now())
  var played = pool_for(each(today, Date { year: today.year - 1, month: 1, day: 1 }))
  match Play.all[each(0..Play.all.size)] {
    :nothing => {}
    :join => played.add_guess("Di", played.season.last)
    :move_clock => played.set_clock(played.season.last)
    :record_breakup => played.record_breakup(played.season.last)
    :remove_guesses => for guess in copy played.guesses { played.remove_guess(guess) }
    :remove_past => for breakup in copy played.past { played.remove_past(breakup.date.year) }
  }

  tab = open_pool(played)
  expect tab.has_text(css("hgroup"), "A made-up example")
  own_river = each("Tanana", river)
  start_your_own(tab, own_river)
  expect stored_pool(tab) == Pool(own_river, pool_for(today).season)
  expect not tab.has_text(css("hgroup"), "A made-up example")
}
