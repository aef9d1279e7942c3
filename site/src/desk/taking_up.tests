// Taking up a rail from a line's card.
import test_tabs { BrowserTab, css }
import ../helpers {
  NoOtherTabs, NoScrolling, choose_line, choose_town, date, is_paused, kept_text, kept_world,
  latest_story, lay_third_rail, new_game, play, purse, reload_with, stories, ticked_lessons,
}
import ../rules/railway { Railway }
import ../tabs { OtherTabs }
import ./steady { Scrolling }

with test_tabs, OtherTabs = NoOtherTabs {}, Scrolling = NoScrolling {}

// Orders a third rail in March 1846, and pauses with the line's card open as May begins.
fn in_may(from: Str, to: Str, third: Str) -> BrowserTab {
  tab = new_game()
  lay_third_rail(tab, from, to, third)
  play(tab, 16s)
  tab
}

fn proposals(tab: BrowserTab) -> List<Text> { tab.texts(css(".offer b")) }

fn carries_and_territories(tab: BrowserTab) -> List<Text> { tab.texts(css("dd"))[..2] }

fn miles(tab: BrowserTab) -> List<Text> {
  tab.texts(css(".companies li")).map(line => Text(line.cut_text(" miles").0))
}

// Eastport to Kingsferry's, once it has a third rail for broad.
const eastport_offers: List<Text> = [
  "Take up the standard rail +£55 4 more carries",
  "Take up the broad rail +£55 5 more carries",
  "Convert to narrow £110 10 more carries",
]

test "a card offers to take up either rail, but only once the third is laid" {
  tab = new_game()
  choose_line(tab, "Eastport", "Kingsferry")
  expect not tab.has_text(css(".subject"), "Take up")
  tab.click("Third rail for broad")
  play(tab, 7s)
  expect tab.has_text(css(".work"), "The gang is laying") and proposals(tab).is_empty()
  play(tab, 9s)
  expect tab.texts(css(".date, .purse")) == ["May 1846", "£457"]
  expect tab.texts(css(".offer")) == eastport_offers
  expect tab.attribute("Take up the broad rail", "aria-description") == some("+£55. 5 more carries")
}

test "the older rail comes up in a pause, and leaves a plain line that wasn't converted" {
  tab = in_may("Eastport", "Kingsferry", "broad")
  tab.click("Take up the standard rail")
  expect purse(tab) == "£512" and tab.texts(css(".about")) == ["55 miles of broad gauge, 7 ft"]
  expect carries_and_territories(tab) == ["51", "3"]
  expect miles(tab) == ["Narrow 443", "Standard 404", "Broad 635"]
  expect latest_story(tab)
    == "May 1846. The standard rail is taken up from Eastport to Kingsferry, and its iron is sold."
  expect ticked_lessons(tab) == ["Lay a third rail"]
  expect proposals(tab) == [
    "Convert to narrow",
    "Convert to standard",
    "Third rail for narrow",
    "Third rail for standard",
  ]
}

test "taking up the third rail leaves the track as it was inherited, even after a reload" {
  tab = in_may("Eastport", "Kingsferry", "broad")
  tab.click("Take up the broad rail")
  for _ in 0..2 {
    expect purse(tab) == "£512" and carries_and_territories(tab) == ["52", "3"]
    expect miles(tab) == ["Narrow 443", "Standard 459", "Broad 580"]
    expect kept_world(tab).railway.sections == Railway().sections
    tab.reload()
  }
}

test "a train that loses its rail is foretold and stranded, and can be scrapped or rebuilt" {
  set_time_limit(2m)
  tab = in_may("Skarn", "Tarnwick", "broad")
  expect tab.has_text("Take up the broad rail", "No change in carries, and strands 1 train")
  expect carries_and_territories(tab)[1] == "4"
  tab.click("Take up the broad rail")
  expect purse(tab) == "£521" and carries_and_territories(tab)[1] == "3"
  expect tab.has_text(css(".label", showing: "Skarn"), "1 stranded")
  choose_town(tab, "Skarn")
  tab.click(each("Scrap a broad train", "Rebuild a broad train for narrow"))
  expect tab.count(css(".stranded")) == 0
}

test "an empty purse is no bar" {
  tab = in_may("Eastport", "Kingsferry", "broad")
  reload_with(tab, kept_text(tab).replace(`"pounds":457`, `"pounds":0`))
  choose_line(tab, "Eastport", "Kingsferry")
  expect tab.texts(css(".offer .number.danger")) == ["£110"]
  tab.click("Take up the broad rail")
  expect purse(tab) == "£55"
}

test "a card says that a rail is waiting for its train, and a reload doesn't sell it again" {
  tab = in_may("Highfell", "Northgate", "standard")
  tab.click("Take up the standard rail")
  tab.reload()
  choose_line(tab, "Highfell", "Northgate")
  expect purse(tab) == "£521" and proposals(tab).is_empty()
  expect tab.texts(css(".work")) == ["Open. The standard rail is waiting for 1 train to leave it."]
  expect latest_story(tab)
    == "May 1846. Highfell to Northgate takes no more standard trains, as their rail is to come up."
  expect miles(tab)[1] == "Standard 512"

  play(tab, 4400ms)
  expect tab.texts(css(".about")) == ["53 miles of narrow gauge, 3 ft"]
  expect miles(tab)[1] == "Standard 459" and tab.count(css(".work")) == 0
}

// This runs in Chromium, where the second click lands on whatever is then there.
test "a double click takes up a rail, and doesn't order the conversion that takes its place" {
  set_time_limit(5m)
  tab = in_may("Eastport", "Kingsferry", "broad")
  spot = tab.bounding_box("Take up the standard rail")
  tab.double_click("Take up the standard rail")
  expect purse(tab) == "£512" and tab.bounding_box("Convert to narrow").overlaps(spot)
}

// The page wrote this before a rail could be taken up, as May began in a game with a third rail for
// broad from Eastport to Kingsferry.
const old_mixed_game: [u8] = embed "../kept_before_taking_up.json"

test "a game that was kept before a rail could be taken up still opens, with its third rail" {
  tab = new_game()
  reload_with(tab, old_mixed_game.utf8_lossy())
  expect is_paused(tab) and tab.texts(css(".date, .purse")) == ["May 1846", "£457"]
  choose_line(tab, "Eastport", "Kingsferry")
  expect tab.texts(css(".about")) == ["55 miles of standard gauge, with a third rail for broad"]
  expect tab.texts(css(".offer")) == eastport_offers
}

test "a waiting rail counts its three trains, and lets a broad one set out beside it" {
  tab = new_game()
  lay_third_rail(tab, "Greyscar", "Threeways", "broad")
  expect stories(tab) == ["March 1846. Work starts on a third rail from Greyscar to Threeways."]
  play(tab, 8s)
  expect (date(tab), purse(tab)) == ("April 1846", "£399")
  tab.click("Take up the narrow rail")
  expect purse(tab) == "£460"
  expect tab.texts(css(".work")) == ["Open. The narrow rail is waiting for 3 trains to leave it."]

  // These are the frames on either side of the 89th tick. rules/taking_up.tests has the very ticks.
  play(tab, 4400ms)
  expect tab.has_text(css(".work"), "The narrow rail is waiting")
  expect kept_world(tab).railway.trains_on_rail(:greyscar_threeways, :broad) > 0
  play(tab, 200ms)
  expect tab.texts(css(".about")) == ["61 miles of broad gauge, 7 ft"]
}
