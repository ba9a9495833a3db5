import test_tabs { css, open_tab }
import ../creek { creek_pool, pool_on }
import ../helpers {
  add_past, join, link_to, names, open_creek, open_pool, paste_list, remove_guess, rivers,
  start_pool, start_your_own, stored_pool,
}

with test_tabs

test "a real pool on the example's river isn't called made up, and keeps its record" {
  tab = open_tab("/")
  expect tab.has_text(css("hgroup"), "A made-up example")
  start_your_own(tab, "Little Otter River")
  add_past(tab, "2021-04-25")
  expect not tab.has_text(css("hgroup"), "A made-up example")

  start_pool(tab)
  expect tab.texts(css(".year")) == ["2021 Apr 25"]
}

test "trying It broke! on the example doesn't put your own pool a year late" {
  tab = open_tab("/")
  tab.click("It broke!")
  tab.click("Name the winner")
  tab.click("Start your own")
  coming = pool_for(time.date(Clock.now())).season
  expect tab.value("First day") == "{minutes.date(coming.first)}"
}

type Play = nothing | join | move_clock | record_breakup | remove_guesses | remove_past

test "however the example was played with, your own pool is empty and for the coming spring" {
  today = time.date(Clock.now())
  var played = pool_for(each(today, Date { year: today.year - 1, month: 1, day: 1 }))
  match Play.all[each(0..Play.all.size)] {
    :nothing => {}
    :join => played.add_guess("Di", played.season.last)
    :move_clock => played.set_clock(played.season.last)
    :record_breakup => played.record_breakup(played.season.last)
    :remove_guesses => for guess in copy played.guesses { played.remove_guess(guess) }
    :remove_past => for breakup in copy played.past { played.remove_past(breakup.date.year) }
  }

  tab = open_pool(played)
  expect tab.has_text(css("hgroup"), "A made-up example")
  own_river = each("Tanana", river)
  start_your_own(tab, own_river)
  expect stored_pool(tab) == Pool(own_river, pool_for(today).season)
  expect not tab.has_text(css("hgroup"), "A made-up example")
}

test "starting your own pool on a first visit leaves nothing to bring back" {
  tab = open_tab("/")
  start_your_own(tab, "Mill Race")
  expect rivers(tab) == ["Mill Race"]
}

test "guesses that I enter in the example are kept when I start my own pool" {
  set_time_limit(2m)
  tab = open_tab("/")
  for name in names(tab) { remove_guess(tab, name) }

  paste_list(tab, "Di, Apr 20, 3 pm\nEd, Apr 22, 3 pm")
  tab.click("Start your own")
  expect tab.has_text(css("dialog"), "which is kept")
  tab.type("River", "Mill Race")
  tab.click("Start the pool")
  tab.reload()
  tab.click("Bring back Little Otter River")
  expect names(tab) == ["Di", "Ed"]
  expect tab.has_text(css("hgroup"), "A made-up example")
}

test "an example that I've only played with isn't kept" {
  tab = open_tab("/")
  tab.type("Clock", "57599")
  remove_guess(tab, "Wendell")
  tab.click("Start your own")
  expect tab.has_text(css("dialog"), "which isn't kept")
  tab.type("River", "Mill Race")
  tab.click("Start the pool")
  expect rivers(tab) == ["Mill Race"]
}

test "Bring back keeps an example that I've added a guess to" {
  set_time_limit(2m)
  tab = open_creek()
  tab.visit(link_to(pool_for(Date { year: 2027, month: 1, day: 1 })))
  tab.click("Open it")
  join(tab, "Di", "2027-04-20T15:00")
  tab.click("Bring back Test Creek")
  tab.reload()
  expect stored_pool(tab) == creek_pool()
  tab.click("Bring back Little Otter River")
  expect tab.count(css(".floe")) == 10 and names(tab).has("Di")
}

test "a link asks before it drops my guesses in the example, even if nothing can be saved" {
  tab = open_tab("/")
  tab.set_storage_full(true)
  paste_list(tab, "Di, Apr 20, 3 pm")
  tab.visit(link_to(creek_pool()))
  tab.click("Open it")
  tab.visit(link_to(pool_on("Yukon")))
  expect tab.has_text(css("dialog"), "Little Otter River will be dropped")
}
