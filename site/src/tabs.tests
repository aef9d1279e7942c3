import test_tabs { BrowserTab, becomes_true, css, open_blank_tab, wait }
import ./keeping {
  build_shed, figures, has_shed, kept_text, kept_world, new_game, open_page, says_unsaved,
}

with test_tabs

fn says_moved(tab: BrowserTab) -> Bool { tab.is_visible("The game has moved to another tab") }

test "a second tab takes the game, and the first stops and saves nothing more" {
  set_time_limit(2m)
  first = open_page()
  first.click("Let the class decide, and watch")
  wait(3s)
  second = open_page()
  expect becomes_true(1s, () => says_moved(first)) and not says_moved(second)
  stopped_at = figures(first)
  build_shed(second, "Marlow")
  text = kept_text(second)
  first.press("escape")
  first.press("escape")
  wait(1m)
  expect says_moved(first) and figures(first) == stopped_at and kept_text(second) == text

  second.close()
  wait(10s)
  first.close()
  expect has_shed(open_page(), "Marlow")
}

test "a tab that has lost the game takes it back when it's reloaded" {
  set_time_limit(2m)
  (first, second, third) = (new_game(), open_page(), open_page())
  build_shed(third, "Marlow")
  expect becomes_true(1s, () => says_moved(first) and says_moved(second))
  first.click("Reload")
  expect becomes_true(1s, () => says_moved(third))
  expect not says_moved(first) and says_moved(second) and has_shed(first, "Marlow")
}

test "the last tab has the game even if it was opened while the storage was full" {
  set_time_limit(2m)
  first = open_blank_tab()
  first.set_frame_rate(5)
  first.set_storage_full(each(false, true))
  first.visit("/")
  first.set_storage_full(true)
  wait(1ms)
  second = open_page()
  expect becomes_true(1s, () => says_moved(first)) and says_unsaved(second)

  build_shed(second, "Marlow")
  first.set_storage_full(false)
  wait(20s)
  expect not says_moved(second) and kept_world(second).railway.has_shed(:marlow)
}

test "a tab that slept through another's opening finds out before it saves" {
  set_time_limit(2m)
  tab = new_game()
  taken = tab.stored(:local, turn_key)?.to_int() else panic("no turn was taken")
  tab.store(:local, turn_key, "{taken + 1}", is_heard: false)
  text = kept_text(tab)
  build_shed(tab, "Marlow")
  expect says_moved(tab) and kept_text(tab) == text
}

test "a tab takes the game whatever turn it finds, even one from a clock that was fast" {
  set_time_limit(2m)
  first = open_blank_tab()
  first.store(:local, turn_key, each("4000000000000", "9223372036854775807", "-1", "tea"))
  first.set_frame_rate(5)
  first.visit("/")
  expect not says_moved(first) and not says_unsaved(first)
  second = open_page()
  expect becomes_true(1s, () => says_moved(first)) and not says_moved(second)
}

// Tabs that load together don't find each other's turns in the storage, so the one that speaks up
// last may have any place in the order.
test "whichever turns three tabs take, just one has the game, and its play is kept" {
  set_time_limit(2m)
  tabs = [open_blank_tab(), open_blank_tab(), open_blank_tab()]
  for k, found in [each(0..2), each(0..2), each(0..2)] {
    tabs[k].set_frame_rate(5)
    tabs[k].store(:local, turn_key, "{4_000_000_000_000 + found}", is_heard: false)
    tabs[k].visit("/")
  }

  expect becomes_true(1s, () => tabs.count(says_moved) >= 2)
  wait(1s)
  [keeper] = tabs.filter(tab => not says_moved(tab)) else panic("no tab has the game")
  build_shed(keeper, "Marlow")
  stopped = tabs.first_where(says_moved) else panic("two have stopped")
  expect stopped.texts(css("dialog button")) == ["Reload"]
  stopped.click("Reload")
  expect becomes_true(1s, () => says_moved(keeper)) and has_shed(stopped, "Marlow")
}
