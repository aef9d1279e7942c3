// README.md's first lesson, step by step. If a figure changes here, change it there too.
import test_tabs { css, wait }
import ./desk/steady { Scrolling }
import ./helpers {
  NoOtherTabs, NoScrolling, choose_line, choose_town, figures, follow_crate, open_page, play,
  start_again, ticked_lessons,
}
import ./tabs { OtherTabs }

with test_tabs, OtherTabs = NoOtherTabs {}, Scrolling = NoScrolling {}

test "the first lesson's figures come out as shown, however quickly the teacher clicks" {
  set_time_limit(5m)
  delay = each(0s, 1s, 3s, 7s, 30s)
  tab = open_page()
  wait(delay)
  tab.click("Pause")
  start_again(tab)
  expect figures(tab) == ["March 1846", "£600", "52", "3", "635", "Lessons 0 of 8"]

  follow_crate(tab, "Greyscar", "Aldmoor")
  expect tab.texts(css(".itinerary li"))
    == ["To Threeways 61", "Carried by hand to the standard gauge 90", "To Aldmoor 63"]
  expect tab.texts(css(".total")) == ["124 miles + 90 for handling = 214"]
  expect ticked_lessons(tab) == ["Follow a crate across a border"]

  choose_town(tab, "Threeways")
  expect tab.is_visible("56 crates are waiting for 6 porters.")
  expect tab.texts(css(".offer"))[0] == "Build a wheel-changing shed £400 32 fewer carries"
  tab.click("Build a wheel-changing shed")
  expect figures(tab) == ["March 1846", "£200", "20", "3", "635", "Lessons 2 of 8"]

  follow_crate(tab, "Greyscar", "Aldmoor")
  expect tab.texts(css(".total")) == ["124 miles + 50 for handling = 174"]

  choose_line(tab, "Kingsferry", "Eastport")
  expect tab.texts(css(".offer"))[1] == "Convert to broad £110 3 more carries, and strands 1 train"
  tab.click("Convert to broad")
  expect figures(tab) == ["March 1846", "£90", "23", "3", "635", "Lessons 2 of 8"]
  expect tab.texts(css(".work")) == ["Closed. The gang is waiting for 1 train to leave."]

  play(tab, 16s + delay)
  expect tab.texts(css(".about")) == ["55 miles of broad gauge, 7 ft"]
  expect tab.has_text(css(".label", showing: "Kingsferry"), "1 stranded")

  choose_town(tab, "Kingsferry")
  tab.click("Rebuild a standard train for broad")
  expect tab.texts(css(".rebuilding")) == ["Rebuilding for broad"]

  tab.click("Let the class decide, and watch")
  tab.click("Fast")
  wait(2m)
  expect tab.texts(css("dd"))[..2] == ["0", "1"]
  expect tab.texts(css(".companies li"))[2].starts_with("Broad 1,482 miles")
}
