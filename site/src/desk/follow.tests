// Following a crate from a town's card.
import test_tabs { css, wait }
import ../helpers {
  NoOtherTabs, NoScrolling, build_shed, choose_town, convert, date, follow_crate, new_game, play,
  purse, ticked_lessons,
}
import ../tabs { OtherTabs }
import ./steady { Scrolling }

with test_tabs, OtherTabs = NoOtherTabs {}, Scrolling = NoScrolling {}

test "a crate's route is listed with its miles and its handling, and changes with the track" {
  tab = new_game()
  follow_crate(tab, "Greyscar", "Aldmoor")
  expect tab.texts(css(".itinerary li"))
    == ["To Threeways 61", "Carried by hand to the standard gauge 90", "To Aldmoor 63"]
  expect tab.texts(css(".total")) == ["124 miles + 90 for handling = 214"]

  build_shed(tab, "Threeways")
  choose_town(tab, "Greyscar")
  tab.hover(css(".name", text: "Barleigh"))
  expect tab.texts(css(".itinerary li"))
    == ["To Threeways 61", "Wheels changed to broad 50", "To Barleigh 55"]
}

test "a route tells of a shorter way that's dearer, and not of one that's closed" {
  tab = new_game()
  convert(tab, "Skarn", "Tarnwick", "broad")
  follow_crate(tab, "Skarn", "Wendle")
  expect tab.texts(css(".total")) == ["166 miles + 0 for handling = 166"]

  // Once it has reopened, the way by Tarnwick is 52 + 57 miles, with a carry between them.
  tab.click("Play")
  wait(14s)
  expect tab.texts(css(".total")) == [
    "166 miles + 0 for handling = 166. The shortest open way is 57 miles less, but isn't cheaper.",
  ]
}

test "a crate with no way ticks no lesson, and its route appears as the lines reopen" {
  tab = new_game()
  convert(tab, "Skarn", "Tarnwick", "broad")
  convert(tab, "Skarn", "Highfell", "broad")
  expect purse(tab) == "£384"
  follow_crate(tab, "Skarn", "Wendle")
  expect tab.is_visible("There's no way there while lines are closed.")
  expect ticked_lessons(tab).is_empty()

  play(tab, 8s)
  expect date(tab) == "April 1846"
  expect tab.texts(css(".itinerary li"))
    == ["To Tarnwick 52", "Carried by hand to the narrow gauge 90", "To Wendle 57"]
  expect tab.texts(css(".total")) == ["109 miles + 90 for handling = 199"]
  expect ticked_lessons(tab) == ["Follow a crate across a border", "Convert a line"]
}
