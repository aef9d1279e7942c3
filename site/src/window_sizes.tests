// The map and the desk in windows of every size. These all run in Chromium.
import shading { vec2 }
import test_tabs { BoundingBox, BrowserTab, css, wait }
import ./helpers {
  NoOtherTabs, choose_town, convert, new_game, open_page, play, purse, strand_two_gauges,
}
import ./picture/atlas
import ./picture/pointing { Subject }
import ./rules/country { Line }
import ./tabs { OtherTabs }

with test_tabs, OtherTabs = NoOtherTabs {}

// ## The names on the map

test "on a phone, all of Kingsferry's name is on the screen" {
  set_time_limit(5m)
  tab = open_page()
  width = each(390, 360)
  tab.resize(width, 800)
  wait(400ms)
  name = tab.bounding_box(css(".name", text: "Kingsferry"))
  expect name.x + name.width <= F64(width)
}

fn is_inside(box: BoundingBox, frame: BoundingBox) -> Bool {
  frame.x <= box.x
    and box.x + box.width <= frame.x + frame.width
    and frame.y <= box.y
    and box.y + box.height <= frame.y + frame.height
}

test "with the whole island in view, no name or count is cut off or covered, on any screen" {
  set_time_limit(10m)
  tab = open_page()

  // Given at this moment, these give counts to the towns along the south and east coasts.
  wait(600ms)
  for (from, to, gauge) in [
    ("Eastport", "Kingsferry", "narrow"),
    ("Pippin", "Lowmouth", "standard"),
    ("Kingsferry", "Lowmouth", "narrow"),
    ("Port Regent", "Pippin", "standard"),
  ] {
    convert(tab, from, to, gauge)
  }

  wait(40s)
  tab.click("Pause")
  expect tab.count(css(".waiting")) == 9 and tab.count(css(".stranded")) == 1
  for width in [320, 360, 390, 480, 546, 568, 600, 667, 740, 1024, 1920] {
    for height in [256, 320, 360, 480, 568, 800, 1080] {
      tab.resize(width, height)
      wait(400ms)
      map = tab.bounding_box(css("canvas"))
      words = tab.bounding_boxes(css(".name, .notes span"))
      buttons = tab.bounding_boxes(css(".map button:not(.name)"))
      spoiled = words.count(box => {
        not is_inside(box, map)
          or buttons.any(button => button.overlaps(box))
          or words.count(other => other.overlaps(box)) > 1
      })

      expect (width, height, spoiled) == (width, height, 0)
    }
  }
}

test "when the map is zoomed in, a name goes out of sight with its town" {
  set_time_limit(5m)
  tab = open_page()
  tab.resize(360, 800)
  tab.click("Zoom in")
  wait(400ms)
  expect tab.bounding_box(css(".name", text: "Kingsferry")).x > 360.0
}

// ## The desk and its cards

test "on a phone, the map and the card both fit" {
  tab = open_page()
  tab.resize(390, 800)
  wait(400ms)
  choose_town(tab, "Threeways")
  (map, card) = (tab.bounding_box(css("canvas")), tab.bounding_box(css(".subject")))
  expect map.width == 390.0 and not map.overlaps(card) and card.y < 600.0
  expect not tab.overflows_horizontally(css("aside"))
}

test "on a phone, where the desk has to scroll, the game can still be started again" {
  set_time_limit(5m)
  tab = open_page()
  tab.resize(390, 800)
  wait(400ms)
  expect tab.bounding_box("Start again from 1846").height > 0.0
  tab.click("Start again from 1846")
  expect tab.is_visible("Start again?")
}

test "nothing on the desk is squashed, whatever the window's size and whichever card is open" {
  set_time_limit(5m)
  tab = open_page()
  (width, height) = each((390, 800), (800, 390), (1370, 600))
  tab.resize(width, height)
  wait(400ms)
  for opener in [
    css(".name", text: "Threeways"),
    css(".lines button", text: "Aldmoor"),
    "Convert to broad",
  ] {
    tab.click(opener)
    expect tab.bounding_boxes(css("aside > *, aside button")).all(box => box.height >= 16.0)
  }
}

test "on a phone, a town's card comes into sight even if the desk was scrolled to its end" {
  set_time_limit(5m)
  tab = open_page()
  tab.resize(390, 800)
  wait(400ms)
  tab.scroll_by(css("aside"), 0.0, 2000.0)
  choose_town(tab, "Threeways")
  wait(400ms)
  expect tab.bounding_box(css(".subject")).y >= tab.bounding_box(css("aside")).y
}

// Clicks the middle of a line, when the whole map is showing.
fn click_line(tab: BrowserTab, line: Line) {
  map = tab.bounding_box(css("canvas"))
  size = vec2(F32(map.width), F32(map.height))
  scale = min(size.x / atlas.size.x, size.y / atlas.size.y)
  at = size / 2 + (atlas.course(line).point(0.5) - atlas.size / 2) * scale
  tab.point_at(css("canvas"), F64(at.x), F64(at.y))
  tab.pointer_down()
  tab.pointer_up()
}

test "whatever is chosen, even for a second time, all of its card comes into sight" {
  set_time_limit(5m)
  tab = open_page()
  (width, height) = each((390, 800), (1370, 450))
  tab.resize(width, height)
  wait(400ms)
  for subject in [
    Subject.town(:threeways), :town(:threeways), :line(:saltby_eastport), :town(:marlow),
  ] {
    tab.scroll_by(css("aside"), 0.0, 2000.0)
    match subject {
      :town(town) => choose_town(tab, town.title)
      :line(line) => click_line(tab, line)
    }

    wait(400ms)
    (desk, card) = (tab.bounding_box(css("aside")), tab.bounding_box(css(".subject")))
    expect desk.y <= card.y and card.y + card.height <= desk.y + desk.height
  }
}

test "on a phone, a card with every kind of order fits, and so does the ledger" {
  set_time_limit(5m)
  tab = new_game()
  if each(true, false) {
    strand_two_gauges(tab)
  } else {
    convert(tab, "Greyscar", "Threeways", "broad")
    play(tab, 8s)
    choose_town(tab, "Threeways")
  }

  tab.click("Rebuild a narrow train for broad")
  for (width, height) in [(320, 568), (360, 740), (667, 375), (390, 844)] {
    tab.resize(width, height)
    wait(400ms)
    card = tab.bounding_box(css(".subject"))
    expect not tab.overflows_horizontally(css("aside"))
    expect tab.bounding_boxes(css(".depot button, .depot button > *, .depot progress"))
      .all(box => card.x < box.x and box.x + box.width < card.x + card.width and box.width > 16.0)
    expect tab.bounding_boxes(css(".depot button")).all(box => box.height >= 40.0)
  }

  expect tab.bounding_box(css(".subject")).height <= tab.bounding_box(css("aside")).height
}

// ## Windows so small that the whole page scrolls

fn is_in_view(tab: BrowserTab, target: Str, height: Int) -> Bool {
  box = tab.bounding_box(target)
  box.y > -1.0 and box.y + box.height < F64(height + 1)
}

fn desk_in_view(tab: BrowserTab, height: Int) -> F64 {
  desk = tab.bounding_box(css("aside"))
  min(desk.y + desk.height, F64(height)) - max(desk.y, 0.0)
}

test "in a small, short window, a shed can be built, and the wheel reaches all of the desk" {
  set_time_limit(5m)
  (width, height) = each((546, 263), (480, 320), (320, 256))
  tab = new_game()
  tab.resize(width, height)
  wait(400ms)
  choose_town(tab, "Marlow")
  expect desk_in_view(tab, height) >= 150.0
  expect is_in_view(tab, "Build a wheel-changing shed", height)
  tab.click("Build a wheel-changing shed")
  tab.click(css(".toast button"))

  tab.scroll_by(css(".subject"), 0.0, -100.0)
  expect purse(tab) == "£200" and is_in_view(tab, css(".purse"), height)
  tab.scroll_by(css(".purse"), 0.0, 5000.0)
  expect is_in_view(tab, css(".gazette"), height)
  expect is_in_view(tab, "Start again from 1846", height)
  expect not tab.overflows_horizontally(css("html, aside"))
  tab.scroll_by(css(".gazette"), 0.0, -5000.0)
  expect is_in_view(tab, css("canvas"), height)
}

test "where the desk had room, the map and the desk are the sizes that they were" {
  set_time_limit(5m)
  tab = new_game()
  for (width, height, map_size, desk_size) in [
    (390, 800, (390, 359), (390, 441)),
    (667, 375, (347, 375), (320, 375)),
    (1366, 768, (1046, 768), (320, 768)),
    (567, 416, (567, 266), (567, 150)),
    (568, 256, (248, 256), (320, 256)),
  ] {
    tab.resize(width, height)
    wait(400ms)
    sizes =
      tab.bounding_boxes(css("canvas, aside")).map(box => (box.width.round(), box.height.round()))
    expect sizes == [map_size, desk_size].map(((across, down)) => (F64(across), F64(down)))
  }
}

type Means = wheel | finger | keyboard

// Each starts on the map, which may be all that's in view.
fn go_to_desk(tab: BrowserTab, means: Means) {
  match means {
    :wheel => tab.scroll_by(css("canvas"), 0.0, 240.0)
    :finger => {
      tab.finger_down(css("canvas"), 20.0, 245.0)
      tab.finger_move(css("canvas"), 20.0, 5.0)
      tab.finger_up()
    }
    :keyboard => {
      tab.press_in("Show all", "tab")
      for _ in 0..4 { tab.press("tab") }
    }
  }

  wait(400ms)
}

test "from 320 by 256 up, a mouse, a finger or the keyboard brings 150 pixels of desk into view" {
  set_time_limit(10m)
  means = each(Means.all)
  tab = new_game()
  for width in [320, 567, 568] {
    for height in [256, 330, 415, 416, 600] {
      tab.resize(width, height)
      wait(400ms)
      tab.focus(css("canvas"))
      if desk_in_view(tab, height) < 150.0 { go_to_desk(tab, means) }
      expect (width, height, desk_in_view(tab, height) >= 150.0) == (width, height, true)
      tab.focus("Start again from 1846")
      expect is_in_view(tab, "Start again from 1846", height)
    }
  }
}

fn is_zoomed_in(tab: BrowserTab) -> Bool {
  tab.attribute("Zoom out", "aria-disabled") != some("true")
}

test "where the page scrolls, a pinch still zooms the map, and a finger or an arrow then moves it" {
  set_time_limit(5m)
  tab = new_game()
  tab.resize(480, 320)
  wait(400ms)
  (map, marlow) = (css("canvas"), css(".name", text: "Marlow"))
  tab.finger_down(map, 30.0, 130.0)
  tab.finger_down(map, 70.0, 130.0, finger: 2)
  tab.finger_move(map, 130.0, 130.0, finger: 2)
  tab.finger_up()
  tab.finger_up(finger: 2)
  expect is_zoomed_in(tab)

  before = tab.bounding_box(marlow).y
  if each(true, false) {
    tab.finger_down(map, 20.0, 200.0)
    tab.finger_move(map, 20.0, 140.0)
    tab.finger_up()
  } else {
    tab.press_in(map, "down")
  }

  wait(400ms)
  expect tab.bounding_box(marlow).y < before and tab.bounding_box(map).y == 0.0
}

test "where the page doesn't scroll, the wheel zooms the map" {
  set_time_limit(5m)
  tab = new_game()
  expect not is_zoomed_in(tab)
  tab.scroll_by(css("canvas"), 0.0, -200.0)
  expect is_zoomed_in(tab)
}

test "the wheel zooms the map unless the window is both under 568 wide and under 416 high" {
  set_time_limit(5m)
  (width, height, zooms) = each((567, 416, true), (568, 415, true), (567, 415, false))
  tab = new_game()
  tab.resize(width, height)
  wait(400ms)
  expect not is_zoomed_in(tab)
  tab.scroll_by(css("canvas"), 0.0, -200.0)
  expect is_zoomed_in(tab) == zooms
}

test "a tap on the map gives no order, though it scrolls a card under the finger" {
  set_time_limit(5m)
  tab = new_game()
  tab.resize(480, 320)
  wait(400ms)
  tab.finger_down(css("canvas"), 245.0, 108.0)
  tab.finger_up()
  wait(400ms)
  finger = BoundingBox { x: 245.0, y: 108.0, width: 1.0, height: 1.0 }
  expect tab.bounding_boxes(css(".offer")).any(order => order.overlaps(finger))
  expect purse(tab) == "£600"
}
