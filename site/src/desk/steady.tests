// The orders on an open card stay where they are while the game runs. These all run in Chromium.
import test_tabs { BoundingBox, BrowserTab, css, wait }
import ../helpers { NoOtherTabs, choose_town, convert, date, kept_world, new_game, play }
import ../tabs { OtherTabs }

with test_tabs, OtherTabs = NoOtherTabs {}

fn places(tab: BrowserTab) -> List<BoundingBox> { tab.bounding_boxes(css(".offer")) }

fn has_porters(tab: BrowserTab) -> Bool { tab.has_text(css(".subject"), "porter") }

test "Kingsferry's orders stay still as its porters' work runs out and comes back" {
  set_time_limit(5m)
  tab = new_game()
  choose_town(tab, "Kingsferry")
  first = places(tab)
  tab.click("Play")
  for (time, month, is_busy) in [(23s, "May", false), (7s, "June", true), (3s, "July", true)] {
    wait(time)
    expect (date(tab), has_porters(tab)) == ("{month} 1846", is_busy) and places(tab) == first
  }
}

test "a click in June, where Buy stood in May, buys the train and builds no shed" {
  set_time_limit(5m)
  tab = new_game()
  choose_town(tab, "Kingsferry")
  tab.click("Play")
  wait(23s)
  expect not has_porters(tab)
  tab.point_at("Buy a standard train", 20.0, 10.0)
  wait(7s)
  expect has_porters(tab)
  tab.press_in("Pause", "enter")
  before = kept_world(tab).treasury.pounds
  tab.pointer_down()
  tab.pointer_up()
  expect date(tab) == "June 1846" and kept_world(tab).treasury.pounds == before - 150
  expect not kept_world(tab).railway.has_shed(:kingsferry)
}

test "a train that comes in stranded adds its orders, and moves no other" {
  set_time_limit(5m)
  tab = new_game()
  convert(tab, "Eastport", "Kingsferry", "broad")
  choose_town(tab, "Kingsferry")
  first = places(tab)
  play(tab, 7s)
  expect date(tab) == "March 1846" and tab.is_visible("1 train has nowhere to go.")
  expect tab.texts(css(".offer b")) == ["Build a wheel-changing shed", "Buy", "Rebuild", "Scrap"]
  expect places(tab)[..2] == first
}
