import test_tabs { BrowserTab, css }
import ../helpers {
  NoOtherTabs, NoScrolling, choose_line, convert, date, lay_third_rail, new_game, play, purse,
  stories,
}
import ../tabs { OtherTabs }
import ./steady { Scrolling }

with test_tabs, OtherTabs = NoOtherTabs {}, Scrolling = NoScrolling {}

const rail_story =
  "May 1846. The standard rail is taken up from Eastport to Kingsferry, and its iron is sold."

// It's paused as May 1846 begins, with three lines closed and a rail taken up.
fn busy_may() -> BrowserTab {
  tab = new_game()
  lay_third_rail(tab, "Eastport", "Kingsferry", "broad")
  play(tab, 16s)
  for (from, to, gauge) in [
    ("Skarn", "Tarnwick", "broad"),
    ("Highfell", "Greyscar", "standard"),
    ("Saltby", "Aldmoor", "narrow"),
  ] {
    convert(tab, from, to, gauge)
  }

  expect purse(tab) == "£143"
  choose_line(tab, "Eastport", "Kingsferry")
  tab.click("Take up the standard rail")
  expect purse(tab) == "£198"
  tab
}

test "a rail that's taken up is in the Gazette, behind the four free trains that it brought" {
  tab = busy_may()
  shown = stories(tab)
  expect shown.size == 8
  expect shown[..4].all(story => story.starts_with("May 1846. Horses haul a new"))
  expect shown[4..] == [
    rail_story,
    "May 1846. Saltby to Aldmoor closes for conversion.",
    "May 1846. Highfell to Greyscar closes for conversion.",
    "May 1846. Skarn to Tarnwick closes for conversion.",
  ]
  tab.reload()
  expect stories(tab) == shown
}

test "May's stories stay all through June, and by August there are only the latest four" {
  set_time_limit(2m)
  tab = busy_may()
  var in_june = List<Text>()
  while date(tab) != "July 1846" {
    in_june = stories(tab)
    expect in_june.has(rail_story)
    play(tab, 200ms)
  }

  play(tab, 8s)
  expect date(tab) == "August 1846" and stories(tab) == in_june[..4]
}
