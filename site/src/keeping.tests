import test_tabs { BrowserTab, css, wait }
import ./desk/steady { Scrolling }
import ./helpers {
  NoOtherTabs, NoScrolling, all_figures, build_shed, choices, choose_line, convert, date, figures,
  follow_crate, has_shed, is_paused, kept_text, kept_world, new_game, open_page, open_page_after,
  play, purse, purse_and_lessons, reload_with, says_moved, says_unsaved, start_again, stories,
  ticked_lessons,
}
import ./rules/calendar { ticks_per_month }
import ./rules/fixtures { pass }
import ./tabs { OtherTabs }

with test_tabs, OtherTabs = NoOtherTabs {}, Scrolling = NoScrolling {}

test "a shed, its cost and its lesson outlast a reload, and the lesson isn't announced again" {
  tab = new_game()
  build_shed(tab, "Threeways")
  expect tab.has_text(css(".toast"), "Lesson done.")
  tab.reload()
  wait(20s)
  expect is_paused(tab) and tab.count(css(".toast")) == 0
  expect figures(tab) == ["March 1846", "£200", "20", "3", "635", "Lessons 1 of 8"]
  expect has_shed(tab, "Threeways") and tab.count(css("rect")) == 24
  expect stories(tab) == ["March 1846. A wheel-changing shed opens at Threeways."]

  tab.click("Carry on")
  wait(9s)
  expect date(tab) == "April 1846" and not tab.is_visible("Carry on")
}

test "a gang that was waiting for a train still waits for it, and isn't paid again" {
  tab = new_game()
  convert(tab, "Eastport", "Kingsferry", "broad")
  tab.reload()
  choose_line(tab, "Eastport", "Kingsferry")
  expect purse(tab) == "£490"
  tab.click("Carry on")
  while tab.count(css(".stranded")) == 0 {
    expect tab.texts(css(".work")) == ["Closed. The gang is waiting for 1 train to leave."]
    wait(200ms)
  }

  expect tab.has_text(css(".label", showing: "Kingsferry"), "1 stranded")
  expect tab.texts(css(".work")) == ["Closed. The gang is relaying it in broad gauge."]
  wait(8s)
  expect tab.texts(css(".about")) == ["55 miles of broad gauge, 7 ft"]
  delivered = tab.texts(css("dd"))[2].to_int() else panic("it isn't a number")
  expect purse(tab) == "£{490 + delivered - 635}"
}

test "a paused game comes back exactly, even part of the way through a tick" {
  tab = open_page_after(blank => blank.set_frame_rate(7))
  tab.click("Let the class decide, and watch")
  wait(11s)
  tab.click("Pause")
  (shown, text) = (all_figures(tab), kept_text(tab))
  expect reopen(text) is some(opening) and opening.between > 0.01
  tab.close()
  wait(1h)

  later = open_page()
  wait(1s)
  expect later.texts(css(".label, .clock, .ledger, .lessons, .gazette")) == shown
  expect kept_text(later) == text and not later.is_checked("Let the class decide, and watch")
}

test "a running game goes back by less than a month, and never loses an order or a lesson" {
  (speed, ticks_a_second) = each(("Play", 20), ("Fast", 80))
  tab = open_page()
  expect not is_paused(tab)
  tab.click(speed)
  start = kept_world(tab).now
  for second in 1..=18 {
    wait(1s)
    expect kept_world(tab).now > start + second * ticks_a_second - ticks_per_month - 20
  }

  convert(tab, "Skarn", "Tarnwick", "broad")
  tab.reload()
  expect is_paused(tab) and tab.has_text(css(".gazette"), "Skarn to Tarnwick closes")

  tab.click(speed)
  wait(1s)
  follow_crate(tab, "Skarn", "Pippin")
  tab.reload()
  expect ticked_lessons(tab) == ["Follow a crate across a border"]
}

test "an order that the class votes for is kept at once, in a pause or at the turn of a month" {
  tab = new_game()
  tab.click("Let the class decide, and watch")
  expect kept_world(tab).news.size == 1
  tab.click("Fast")
  while stories(tab).count(story => story.contains("closes")) < 2 { wait(200ms) }
  expect kept_world(tab).news.count(news => news.event is :begun(_)) == 2
}

test "a game that's reloaded again and again is, a year on, the game that was left open" {
  set_time_limit(2m)
  tab = new_game()
  var left_open = kept_world(tab)
  build_shed(tab, "Threeways")
  convert(tab, "Skarn", "Tarnwick", "broad")
  expect left_open.order(:shed(:threeways)) and left_open.order(:convert(:skarn_tarnwick, :broad))
  for time in [2s, 2s, 2s, 3s, 5s, 96s] {
    tab.reload()
    play(tab, time)
  }

  reloaded = kept_world(tab)
  expect reloaded.now > left_open.now + 12 * ticks_per_month
  pass(edit left_open, reloaded.now - left_open.now)
  expect json.encode(reloaded.snapshot()) == json.encode(left_open.snapshot())
}

test "a first visit has no notice, and a later one gives the game's date until play goes on" {
  tab = open_page()
  wait(17s)
  expect not tab.is_visible("Carry on") and not tab.is_visible("New class")
  tab.reload()
  expect tab.texts(css(".resume p")) == ["Your class's game was kept, and is paused in May 1846."]
  tab.click("Pause")
  expect tab.is_visible("Carry on") and tab.is_visible("New class")
  tab.click("Fast")
  expect tab.count(css(".resume")) == 0
}

test "starting again keeps the lessons, a new class doesn't, and each is kept at once" {
  tab = new_game()
  build_shed(tab, "Threeways")
  tab.reload()
  start_again(tab)
  expect tab.count(css(".resume")) == 0
  tab.reload()
  expect figures(tab) == ["March 1846", "£600", "52", "3", "635", "Lessons 1 of 8"]
  expect not has_shed(tab, "Threeways")

  // The route that's on the card would tick its lesson again, if it were left there.
  build_shed(tab, "Marlow")
  tab.type(css("select"), "Skarn")
  (shown, text) = (figures(tab), kept_text(tab))
  tab.click("New class")
  tab.click("Cancel")
  expect figures(tab) == shown and kept_text(tab) == text and is_paused(tab)

  tab.click("New class")
  tab.click("Start a new class")
  expect not is_paused(tab) and tab.count(css(".resume")) == 0
  tab.reload()
  expect figures(tab) == ["March 1846", "£600", "52", "3", "635", "Lessons 0 of 8"]
}

// The page wrote this before the class ran the fleet, in a new game with a shed at Threeways.
const old_game: [u8] = embed "kept_before_the_fleet.json"

test "a game that was kept before the class ran the fleet still opens, with its lessons" {
  tab = new_game()
  reload_with(tab, old_game.utf8_lossy())
  expect is_paused(tab) and has_shed(tab, "Threeways")
  expect figures(tab) == ["March 1846", "£200", "20", "3", "635", "Lessons 1 of 8"]
}

test "an old game's average is a dash until a month begins with a new crate to count" {
  tab = new_game()
  reload_with(tab, old_game.utf8_lossy())
  var world = kept_world(tab), month = 0
  first_new = world.cargo.shipped
  tab.click("Carry on")
  wait(1s)
  while new_crates_delivered(world, first_new) == 0 {
    expect tab.texts(css(".journey")) == ["Average journey — (inherited: 5.8 months)"]
    pass(edit world, ticks_per_month)
    wait(8s)
    month += 1
  }

  // The old crates have been months on their way, and no new one can have been.
  tenths = world.journeys.average() else panic("there's a crate to count")
  expect world.cargo.delivered > 635 + new_crates_delivered(world, first_new)
  expect 0 < tenths <= 10 * month
  expect tab.texts(css(".journey b")) == ["{tenths / 10}.{tenths % 10} months"]
}

fn new_crates_delivered(world: World, first_new: Int) -> Int {
  under_way = world.cargo.holds.values().sum(crates => crates.count(crate => crate.id >= first_new))
  world.cargo.shipped - first_new - under_way
}

const unreadable_notice = "The old game couldn't be opened, so a new one has begun."

test "a game that's cut off, or edited to break a rule, gives way to a new one with a warning" {
  set_time_limit(2m)
  tab = new_game()
  build_shed(tab, "Threeways")
  text = kept_text(tab)
  running = `{"wheels":"narrow","town":"skarn","run":{"line":"skarn_tarnwick","ticks":30}}`
  first_train = `"trains":[` + json.encode(kept_world(tab).railway.trains[0])

  // It's only the broad wheels that spoil this one.
  expect reopen(text.replace(first_train, `"trains":[` + running)) is not none
  for damaged in [
    text.first_bytes(text.size / 2),
    text.replace(first_train, `"trains":[` + running.replace("narrow", "broad")),
    text.replace(`"delivered":635`, `"delivered":636`),
    text.replace(`"between":0`, `"between":9`),
    text.replace(`"run":`, `"rum":`),
    "",
  ] {
    reload_with(tab, damaged)
    expect tab.is_visible(unreadable_notice) and not is_paused(tab)
    expect figures(tab) == ["March 1846", "£600", "52", "3", "635", "Lessons 0 of 8"]

    tab.reload()
    expect not tab.is_visible(unreadable_notice) and tab.is_visible("Carry on")
  }
}

test "with the storage full, play goes on under a warning, and is saved once there's room" {
  set_time_limit(2m)
  tab = new_game()
  expect not says_unsaved(tab)
  tab.set_storage_full(true)
  build_shed(tab, "Threeways")
  expect has_shed(tab, "Threeways") and purse(tab) == "£200" and says_unsaved(tab)

  tab.click(each("Play", "Pause"))
  wait(20s)
  expect says_unsaved(tab)
  tab.set_storage_full(false)
  wait(8s)
  expect not says_unsaved(tab)
  tab.reload()
  expect has_shed(tab, "Threeways")
}

test "a first visit is told at once if nothing can be saved" {
  tab = open_page_after(blank => blank.set_storage_full(true))
  expect says_unsaved(tab) and not is_paused(tab) and not tab.is_visible(unreadable_notice)
}

type Deed = wait | carry_on | build | follow | vote | start_again

fn carry_out(tab: BrowserTab, deed: Deed) {
  match deed {
    :wait => {}
    :carry_on => tab.click("Carry on")
    :build => build_shed(tab, "Threeways")
    :follow => follow_crate(tab, "Skarn", "Pippin")
    :vote => tab.click("Let the class decide, and watch")
    :start_again => start_again(tab)
  }
}

// Opens a game whose last tab then saves a shed at Marlow, too late for this one to have read it.
fn open_too_soon(is_heard: Bool) -> BrowserTab {
  tab = new_game()
  before = kept_text(tab)
  build_shed(tab, "Marlow")
  after = kept_text(tab)
  tab.store(:local, game_key, before, is_heard: false)
  tab.reload()
  tab.store(:local, game_key, after, is_heard: is_heard)
  tab
}

test "whatever is done in a tab, it never saves over play that it hasn't seen" {
  tab = open_too_soon(false)
  carry_out(tab, each(Deed.all))
  wait(9s)
  expect kept_world(tab).railway.has_shed(:marlow)
}

test "a tab that has an order of its own stops at play that it hasn't seen, and reloads to it" {
  tab = open_too_soon(false)
  build_shed(tab, "Threeways")
  expect says_moved(tab) and choices(tab) == ["Reload"]
  tab.click("Reload")
  expect purse_and_lessons(tab) == ["£200", "Lessons 1 of 8"]
  expect has_shed(tab, "Marlow") and not has_shed(tab, "Threeways")
}

test "a tab that hears of play that it opened too soon for takes it up, and keeps the game" {
  tab = open_too_soon(true)
  expect purse_and_lessons(tab) == ["£200", "Lessons 1 of 8"]
  expect is_paused(tab) and tab.count(css("dialog, .toast")) == 0
  tab.click("Carry on")
  wait(9s)
  tab.reload()
  expect date(tab) == "April 1846" and has_shed(tab, "Marlow")
}
