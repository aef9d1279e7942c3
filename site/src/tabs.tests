import test_tabs { BrowserTab, becomes_true, css, wait }
import ./helpers {
  all_figures, build_shed, choices, choose_town, figures, has_shed, is_paused, kept_text,
  kept_world, new_game, open_page, open_page_after, purse_and_lessons, says_moved, says_unsaved,
}

with test_tabs

test "a second tab takes the game, and the first stops and saves nothing more" {
  set_time_limit(2m)
  first = open_page()
  first.click("Let the class decide, and watch")
  wait(3s)
  second = open_page()
  expect becomes_true(1s, () => says_moved(first)) and not says_moved(second)
  stopped_at = figures(first)
  build_shed(second, "Marlow")
  text = kept_text(second)
  first.press("escape")
  first.press("escape")
  wait(1m)
  expect says_moved(first) and figures(first) == stopped_at and kept_text(second) == text

  second.close()
  wait(10s)
  first.close()
  expect has_shed(open_page(), "Marlow")
}

test "a tab that has lost the game takes it back when it's reloaded" {
  set_time_limit(2m)
  (first, second, third) = (new_game(), open_page(), open_page())
  build_shed(third, "Marlow")
  expect becomes_true(1s, () => says_moved(first) and says_moved(second))
  first.click("Reload")
  expect becomes_true(1s, () => says_moved(third))
  expect not says_moved(first) and says_moved(second) and has_shed(first, "Marlow")
}

test "the last tab has the game even if it was opened while the storage was full" {
  set_time_limit(2m)
  was_full = each(false, true)
  first = open_page_after(blank => blank.set_storage_full(was_full))
  first.set_storage_full(true)
  wait(1ms)
  second = open_page()
  expect becomes_true(1s, () => says_moved(first)) and says_unsaved(second)

  build_shed(second, "Marlow")
  first.set_storage_full(false)
  wait(20s)
  expect not says_moved(second) and kept_world(second).railway.has_shed(:marlow)
}

test "a tab that slept through another's opening finds out before it saves" {
  set_time_limit(2m)
  tab = new_game()
  taken = tab.stored(:local, turn_key)?.to_int() else panic("no turn was taken")
  tab.store(:local, turn_key, "{taken + 1}", is_heard: false)
  text = kept_text(tab)
  build_shed(tab, "Marlow")
  expect says_moved(tab) and kept_text(tab) == text and choices(tab) == ["Reload"]
}

test "a tab takes the game whatever turn it finds, even one from a clock that was fast" {
  set_time_limit(2m)
  found = each("4000000000000", "9223372036854775807", "-1", "tea")
  first = open_page_after(blank => blank.store(:local, turn_key, found))
  expect not says_moved(first) and not says_unsaved(first)
  second = open_page()
  expect becomes_true(1s, () => says_moved(first)) and not says_moved(second)
}

// Tabs that load together don't find each other's turns in the storage, so the one that speaks up
// last may have any place in the order.
test "whichever turns three tabs take, just one has the game, and its play is kept" {
  set_time_limit(2m)
  tabs = [each(0..2), each(0..2), each(0..2)].map(
    found => open_page_after(
      blank => blank.store(:local, turn_key, "{4_000_000_000_000 + found}", is_heard: false)
    )
  )

  expect becomes_true(1s, () => tabs.count(says_moved) >= 2)
  wait(1s)
  [keeper] = tabs.filter(tab => not says_moved(tab)) else panic("no tab has the game")
  build_shed(keeper, "Marlow")
  stopped = tabs.first_where(says_moved) else panic("two have stopped")
  expect choices(stopped) == ["Reload"]
  stopped.click("Reload")
  expect becomes_true(1s, () => says_moved(keeper)) and has_shed(stopped, "Marlow")
}

test "a game that isn't being saved can be taken back from a second tab, and is saved in the end" {
  set_time_limit(2m)
  first = new_game()
  first.set_storage_full(true)
  build_shed(first, "Marlow")
  wait(1s)
  second = open_page()
  expect purse_and_lessons(second) == ["£600", "Lessons 0 of 8"]
  expect becomes_true(1s, () => says_moved(first)) and choices(first) == ["Reload", "Play on here"]
  expect first.has_text(css("dialog"), "gives up anything done in the other tab")

  first.click("Play on here")
  expect becomes_true(1s, () => says_moved(second)) and not says_moved(first)
  expect is_paused(first) and has_shed(first, "Marlow") and says_unsaved(first)
  expect purse_and_lessons(first) == ["£200", "Lessons 1 of 8"]

  first.set_storage_full(false)
  expect becomes_true(3s, () => not says_unsaved(first))
  first.reload()
  expect has_shed(first, "Marlow") and purse_and_lessons(first) == ["£200", "Lessons 1 of 8"]
}

test "a tab that took the game back loses it to a third, and then offers only to reload" {
  set_time_limit(2m)
  first = new_game()
  first.set_storage_full(true)
  build_shed(first, "Marlow")
  wait(1s)
  _ = open_page()
  expect becomes_true(1s, () => says_moved(first))
  first.click("Play on here")
  expect says_unsaved(first)
  first.set_storage_full(false)
  expect becomes_true(3s, () => not says_unsaved(first))

  third = open_page()
  choose_town(third, "Skarn")
  third.click("Buy a narrow train")
  expect becomes_true(1s, () => says_moved(first)) and choices(first) == ["Reload"]
  first.click("Reload")
  expect purse_and_lessons(first) == ["£50", "Lessons 1 of 8"]
  expect becomes_true(1s, () => says_moved(third)) and not says_moved(first)
}

test "a tab whose game was being saved offers only to reload" {
  set_time_limit(2m)
  first = new_game()
  build_shed(first, "Marlow")
  second = open_page()
  expect becomes_true(1s, () => says_moved(first)) and choices(first) == ["Reload"]
  expect has_shed(second, "Marlow")
}

type Visit = looks | closes | saves_a_shed | saves_a_shed_late

test "whatever a second tab does, an unsaved game can be had back exactly, and is then kept" {
  set_time_limit(2m)
  was_full = each(true, false)
  first = open_page_after(blank => blank.set_storage_full(was_full))
  first.set_storage_full(true)
  build_shed(first, "Marlow")
  wait(3s)
  second = open_page()
  expect becomes_true(1s, () => says_moved(first))
  shown = all_figures(first)

  visit = each(Visit.all)
  first.set_storage_full(visit is :looks | :closes)
  if visit is :saves_a_shed | :saves_a_shed_late { build_shed(second, "Threeways") }
  other_game = second.stored(:local, "game")
  if visit == :closes { second.close() }
  first.click("Play on here")
  if visit == :saves_a_shed_late { first.store(:local, "game", other_game) }
  wait(3s)
  expect not says_moved(first) and is_paused(first) and all_figures(first) == shown
  expect visit == :closes or says_moved(second)

  // The second tab was warning too, unless it found room.
  if visit == :looks { expect choices(second) == ["Reload", "Play on here"] }
  if visit == :saves_a_shed { expect choices(second) == ["Reload"] }
  first.set_storage_full(false)
  expect becomes_true(3s, () => not says_unsaved(first))
  first.reload()
  expect all_figures(first) == shown
}
