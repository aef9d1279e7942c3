import test_tabs { css, role, wait }
import ../helpers {
  NoOtherTabs, NoScrolling, build_shed, convert, date, figures, follow_crate, lay_third_rail,
  new_game, open_page, purse, start_again, stories, ticked_lessons,
}
import ../tabs { OtherTabs }
import ./steady { Scrolling }

with test_tabs, OtherTabs = NoOtherTabs {}, Scrolling = NoScrolling {}

test "a month takes eight seconds, or two when it's fast, and none passes in a pause" {
  tab = open_page()
  expect date(tab) == "March 1846"
  wait(8s)
  expect date(tab) == "April 1846"
  tab.click("Pause")
  wait(20s)
  tab.click("Fast")
  wait(4s)
  expect date(tab) == "June 1846"
}

test "lessons are ticked off with their history, and the gazette reports the work" {
  tab = open_page()
  expect tab.count(css(".to-do")) == 8 and tab.count(css(".gazette")) == 0
  follow_crate(tab, "Skarn", "Wendle")
  expect tab.count(css("summary")) == 0
  tab.type(css("select"), "Pippin")
  expect tab.has_text(css(".toast"), "At Gloucester")

  convert(tab, "Skarn", "Highfell", "broad")
  lay_third_rail(tab, "Saltby", "Eastport", "narrow")
  expect ticked_lessons(tab) == ["Follow a crate across a border"]
  wait(14s)
  expect ticked_lessons(tab)
    == ["Follow a crate across a border", "Convert a line", "Lay a third rail"]
  told = stories(tab)
  expect told.size == 6
    and told.any(story => story.ends_with("Skarn to Highfell reopens in broad gauge."))
  expect told.any(story => story.ends_with("Narrow wagons can now run from Saltby to Eastport."))
  expect told.any(story => story.contains("a new broad-gauge train to Skarn"))
}

test "the class orders projects only while it's left to decide" {
  tab = open_page()
  tab.click("Let the class decide, and watch")
  wait(40s)
  tab.click("Let the class decide, and watch")
  wait(14s)
  told = stories(tab)
  expect told.count(story => story.ends_with("reopens in broad gauge.")) == 2
  wait(40s)
  expect stories(tab) == told
}

test "left to decide for five years, the class has made the whole island broad" {
  set_time_limit(2m)
  tab = new_game()
  tab.click("Let the class decide, and watch")
  tab.click("Fast")
  wait(2m)
  expect figures(tab) == ["March 1851", "£573", "0", "1", "3,372", "Lessons 5 of 8"]
  expect tab.texts(css("dt")) == ["hand carries in 100 crates", "territory", "crates delivered"]
  expect tab.texts(css(".journey b")) == ["3.5 months"]
  expect tab.texts(css(".companies li"))[2] == "Broad 1,482 miles, 26 trains"
}

test "starting again asks first, and then brings back the inherited country" {
  tab = new_game()
  build_shed(tab, "Threeways")
  tab.click("Start again from 1846")
  tab.click("Cancel")
  expect purse(tab) == "£200"
  start_again(tab)
  expect purse(tab) == "£600" and tab.texts(css("dd"))[0] == "52"
}

test "the keyboard can find out the companies' names, and what a delivery earns" {
  tab = new_game()
  var tips = List<Text>()
  for _ in 0..40 {
    tab.press("tab")
    wait(1s)
    for tip in tab.texts(role(:tooltip)) {
      if not tips.has(tip) { tips.push(tip) }
    }
  }

  expect tips.sorted() == [
    "Each crate that's delivered earns £1",
    "The Eastern Counties Railway, 4 ft 8½ in",
    "The Great Southern Railway, 7 ft",
    "The Highland Mineral Railway, 3 ft",
  ]
}

// A browser only shows a `title` to a pointer.
test "nothing is told only to a pointer" {
  tab = open_page()
  for opener in [
    css(".name", text: "Threeways"),
    css(".lines button", text: "Aldmoor"),
    "Convert to broad",
  ] {
    tab.click(opener)
    expect tab.count(css("aside [title], .label [title]")) == 0
    expect tab.count(css("[data-tip]:not(button, [tabindex='0'])")) == 0
  }
}

test "no run of clicks, keys and reloads makes the page panic" {
  set_time_limit(10m)
  tab = open_page()
  tab.click("Fast")
  tab.run_random_steps(150)
}
