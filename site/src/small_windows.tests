// The map and the desk in windows of every size. These all run in Chromium.
import test_tabs { BoundingBox, BrowserTab, css, wait }
import ./helpers { NoOtherTabs, choose_town, new_game, purse }
import ./tabs { OtherTabs }

with test_tabs, OtherTabs = NoOtherTabs {}

fn is_in_view(tab: BrowserTab, target: Str, height: Int) -> Bool {
  box = tab.bounding_box(target)
  box.y > -1.0 and box.y + box.height < F64(height + 1)
}

fn desk_in_view(tab: BrowserTab, height: Int) -> F64 {
  desk = tab.bounding_box(css("aside"))
  min(desk.y + desk.height, F64(height)) - max(desk.y, 0.0)
}

test "in a small, short window, a shed can be built, and the wheel reaches all of the desk" {
  set_time_limit(5m)
  (width, height) = each((546, 263), (480, 320), (320, 256))
  tab = new_game()
  tab.resize(width, height)
  wait(400ms)
  choose_town(tab, "Marlow")
  expect desk_in_view(tab, height) >= 150.0
  expect is_in_view(tab, "Build a wheel-changing shed", height)
  tab.click("Build a wheel-changing shed")
  tab.click(css(".toast button"))

  tab.scroll_by(css(".subject"), 0.0, -100.0)
  expect purse(tab) == "£200" and is_in_view(tab, css(".purse"), height)
  tab.scroll_by(css(".purse"), 0.0, 5000.0)
  expect is_in_view(tab, css(".gazette"), height)
  expect is_in_view(tab, "Start again from 1846", height)
  expect not tab.overflows_horizontally(css("html, aside"))
  tab.scroll_by(css(".gazette"), 0.0, -5000.0)
  expect is_in_view(tab, css("canvas"), height)
}

test "where the desk had room, the map and the desk are the sizes that they were" {
  set_time_limit(5m)
  tab = new_game()
  for (width, height, map_size, desk_size) in [
    (390, 800, (390, 359), (390, 441)),
    (667, 375, (347, 375), (320, 375)),
    (1366, 768, (1046, 768), (320, 768)),
    (567, 416, (567, 266), (567, 150)),
    (568, 256, (248, 256), (320, 256)),
  ] {
    tab.resize(width, height)
    wait(400ms)
    sizes =
      tab.bounding_boxes(css("canvas, aside")).map(box => (box.width.round(), box.height.round()))
    expect sizes == [map_size, desk_size].map(((across, down)) => (F64(across), F64(down)))
  }
}

type Means = wheel | finger | keyboard

// Each starts on the map, which may be all that's in view.
fn go_to_desk(tab: BrowserTab, means: Means) {
  match means {
    :wheel => tab.scroll_by(css("canvas"), 0.0, 240.0)
    :finger => {
      tab.finger_down(css("canvas"), 20.0, 245.0)
      tab.finger_move(css("canvas"), 20.0, 5.0)
      tab.finger_up()
    }
    :keyboard => {
      tab.press_in("Show all", "tab")
      for _ in 0..4 { tab.press("tab") }
    }
  }

  wait(400ms)
}

test "from 320 by 256 up, a mouse, a finger or the keyboard brings 150 pixels of desk into view" {
  set_time_limit(10m)
  means = each(Means.all)
  tab = new_game()
  for width in [320, 567, 568] {
    for height in [256, 330, 415, 416, 600] {
      tab.resize(width, height)
      wait(400ms)
      tab.focus(css("canvas"))
      if desk_in_view(tab, height) < 150.0 { go_to_desk(tab, means) }
      expect (width, height, desk_in_view(tab, height) >= 150.0) == (width, height, true)
      tab.focus("Start again from 1846")
      expect is_in_view(tab, "Start again from 1846", height)
    }
  }
}

test "where the page scrolls, a pinch still zooms the map, and a finger or an arrow then moves it" {
  set_time_limit(5m)
  tab = new_game()
  tab.resize(480, 320)
  wait(400ms)
  (map, marlow) = (css("canvas"), css(".name", text: "Marlow"))
  tab.finger_down(map, 30.0, 130.0)
  tab.finger_down(map, 70.0, 130.0, finger: 2)
  tab.finger_move(map, 130.0, 130.0, finger: 2)
  tab.finger_up()
  tab.finger_up(finger: 2)
  expect tab.attribute("Zoom out", "aria-disabled") != some("true")

  before = tab.bounding_box(marlow).y
  if each(true, false) {
    tab.finger_down(map, 20.0, 200.0)
    tab.finger_move(map, 20.0, 140.0)
    tab.finger_up()
  } else {
    tab.press_in(map, "down")
  }

  wait(400ms)
  expect tab.bounding_box(marlow).y < before and tab.bounding_box(map).y == 0.0
}

test "where the page doesn't scroll, the wheel zooms the map" {
  set_time_limit(5m)
  tab = new_game()
  expect tab.attribute("Zoom out", "aria-disabled") == some("true")
  tab.scroll_by(css("canvas"), 0.0, -200.0)
  expect tab.attribute("Zoom out", "aria-disabled") != some("true")
}

test "a tap on the map gives no order, though it scrolls a card under the finger" {
  set_time_limit(5m)
  tab = new_game()
  tab.resize(480, 320)
  wait(400ms)
  tab.finger_down(css("canvas"), 245.0, 108.0)
  tab.finger_up()
  wait(400ms)
  finger = BoundingBox { x: 245.0, y: 108.0, width: 1.0, height: 1.0 }
  expect tab.bounding_boxes(css(".offer")).any(order => order.overlaps(finger))
  expect purse(tab) == "£600"
}
