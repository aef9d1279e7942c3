import test_tabs { BrowserTab, css, open_blank_tab, wait }
import ../helpers { choose_line, twin }

with test_tabs

// The desk works without a GPU, which makes these quick.
fn open_desk() -> BrowserTab {
  tab = open_blank_tab()
  tab.set_frame_rate(5)
  tab.visit("/")
  wait(600ms)
  tab
}

test "a month takes eight seconds, or two when it's fast, and none passes in a pause" {
  tab = open_desk()
  expect tab.texts(css(".date")) == ["March 1846"]
  wait(8s)
  expect tab.texts(css(".date")) == ["April 1846"]
  tab.click("Pause")
  wait(20s)
  tab.click("Fast")
  wait(4s)
  expect tab.texts(css(".date")) == ["June 1846"]
}

test "a line's card prices each project, and one that's ordered is paid for and carried out" {
  tab = open_desk()
  tab.click("Pause")
  choose_line(tab, "Greyscar", "Threeways")
  expect tab.texts(css(".about")) == ["61 miles of narrow gauge, 3 ft"]
  expect tab.texts(css(".offer .number")) == ["£122", "£122", "£244", "£244"]
  expect tab.has_text("Third rail for broad", "6 fewer carries")

  tab.click("Convert to broad")
  expect tab.texts(css(".purse")) == ["£{twin().treasury.pounds - 122}"]
  expect tab.has_text(css(".work"), "Closed.") and tab.count(css(".offer")) == 0
  tab.click("Play")
  wait(14s)
  expect tab.texts(css(".about")) == ["61 miles of broad gauge, 7 ft"]
}

test "a town's card counts its heap, and a shed can't be had without the money" {
  tab = open_desk()
  tab.click("Pause")
  tab.click("Threeways")
  expect tab.has_text(css(".subject"), "{twin().backlog(:threeways)} crates are waiting")
  tab.click("Build a wheel-changing shed")
  expect tab.is_visible("Its shed changes wagons' wheels, so nothing is carried by hand.")
  tab.click("Marlow")
  expect tab.is_disabled("Build a wheel-changing shed")
}

test "a crate's route is listed with its miles and its handling, and changes with the track" {
  tab = open_desk()
  tab.click("Pause")
  tab.click("Greyscar")
  tab.type(css("select"), "Aldmoor")
  expect tab.texts(css(".itinerary li"))
    == ["To Threeways 61", "Carried by hand to the standard gauge 90", "To Aldmoor 63"]
  expect tab.texts(css(".total")) == ["124 miles + 90 for handling = 214"]

  tab.click(css(".name", text: "Threeways"))
  tab.click("Build a wheel-changing shed")
  tab.click(css(".name", text: "Greyscar"))
  tab.hover(css(".name", text: "Barleigh"))
  expect tab.texts(css(".itinerary li"))
    == ["To Threeways 61", "Wheels changed to broad 30", "To Barleigh 55"]
}
