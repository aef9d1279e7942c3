import test_tabs { BrowserTab, css }
import ../helpers { NoOtherTabs, NoScrolling, choose_line }
import ../keeping { new_game }
import ../tabs { OtherTabs }
import ./depot { play, purse }
import ./desk { Scrolling }

with test_tabs, OtherTabs = NoOtherTabs {}, Scrolling = NoScrolling {}

fn stories(tab: BrowserTab) -> List<Text> { tab.texts(css(".gazette p")) }

const rail_story =
  "May 1846. The standard rail is taken up from Eastport to Kingsferry, and its iron is sold."

// It's paused as May 1846 begins, with three lines closed and a rail taken up.
fn busy_may() -> BrowserTab {
  tab = new_game()
  choose_line(tab, "Eastport", "Kingsferry")
  tab.click("Third rail for broad")
  play(tab, 16s)
  for (from, to, gauge) in [
    ("Skarn", "Tarnwick", "broad"),
    ("Highfell", "Greyscar", "standard"),
    ("Saltby", "Aldmoor", "narrow"),
  ] {
    choose_line(tab, from, to)
    tab.click("Convert to {gauge}")
  }

  expect purse(tab) == "£143"
  choose_line(tab, "Eastport", "Kingsferry")
  tab.click("Take up the standard rail")
  expect purse(tab) == "£198"
  tab
}

test "a rail that's taken up is in the Gazette, behind the four free trains that it brought" {
  tab = busy_may()
  shown = stories(tab)
  expect shown.size == 8
  expect shown[..4].all(story => story.starts_with("May 1846. Horses haul a new"))
  expect shown[4..] == [
    rail_story,
    "May 1846. Saltby to Aldmoor closes for conversion.",
    "May 1846. Highfell to Greyscar closes for conversion.",
    "May 1846. Skarn to Tarnwick closes for conversion.",
  ]
  tab.reload()
  expect stories(tab) == shown
}

test "May's stories stay all through June, and by August there are only the latest four" {
  set_time_limit(2m)
  tab = busy_may()
  var in_june = List<Text>()
  while tab.texts(css(".date")) != ["July 1846"] {
    in_june = stories(tab)
    expect in_june.has(rail_story)
    play(tab, 200ms)
  }

  play(tab, 8s)
  expect tab.texts(css(".date")) == ["August 1846"] and stories(tab) == in_june[..4]
}
