// What the cards say and offer. Their orders for the fleet are in depot.tests, and those for taking
// up a rail in taking_up.tests.
import test_tabs { BrowserTab, css, wait }
import ../helpers {
  NoOtherTabs, NoScrolling, build_shed, choose_line, choose_town, convert, new_game, open_page,
  purse,
}
import ../rules/fixtures { pass, ticks_in }
import ../rules/world { World }
import ../tabs { OtherTabs }
import ./steady { Scrolling }

with test_tabs, OtherTabs = NoOtherTabs {}, Scrolling = NoScrolling {}

test "a line's card prices each project, and one that's ordered is paid for and carried out" {
  tab = new_game()
  choose_line(tab, "Greyscar", "Threeways")
  expect tab.texts(css(".about")) == ["61 miles of narrow gauge, 3 ft"]
  expect tab.texts(css(".offer .number")) == ["£122", "£122", "£244", "£244"]
  expect tab.has_text("Third rail for broad", "6 fewer carries")

  tab.click("Convert to broad")
  expect purse(tab) == "£478"
  expect tab.has_text(css(".work"), "Closed.") and tab.count(css(".offer")) == 0
  tab.click("Play")
  wait(14s)
  expect tab.texts(css(".about")) == ["61 miles of broad gauge, 7 ft"]
}

test "a card tells of the trains that a project would strand, and of those that it would free" {
  tab = open_page()
  convert(tab, "Kingsferry", "Eastport", "narrow")
  wait(20s)

  // A standard train is left at Kingsferry, and the line has been given a narrow one.
  expect tab.texts(css(".stranded")) == ["1 stranded"]
  expect tab.has_text("Convert to standard", ", strands 1 train and frees 1")
  expect tab.has_text("Convert to broad", ", and strands 1 train")
  expect tab.has_text("Third rail for standard", ", and frees 1 train")
}

test "a stranded train is bad news, even if the project saves a carry" {
  tab = new_game()
  choose_line(tab, "Eastport", "Kingsferry")
  expect tab.has_text("Convert to broad", "1 fewer carry, and strands 1 train")
  offer = ".offer[aria-label='Convert to broad']"
  expect tab.texts(css("{offer} .success")) == ["1 fewer carry"]
  expect tab.texts(css("{offer} .danger")) == ["strands 1 train"]
}

// How many times any of these words is said in the elements that match.
fn mentions(tab: BrowserTab, selector: Str, words: [Str]) -> Int {
  tab.texts(css(selector)).sum(text => text.words().list().count(word => words.has(word)))
}

// The first order leaves a train to free, so the cards have each mix of good and bad news.
test "on every card, all of the good news is green, all of the bad is red, and nothing else is" {
  set_time_limit(5m)
  tab = open_page()
  convert(tab, "Kingsferry", "Eastport", "narrow")
  wait(20s)
  tab.click("Pause")
  (good, bad, neither) = (["fewer", "frees"], ["more", "strands"], ["change"])
  var said = ""
  for subject in Line.all.map(line => Subject.line(line)) + Town.all.map(town => :town(town)) {
    match subject {
      :line(line) => choose_line(tab, line.start.title, line.end.title)
      :town(town) => choose_town(tab, town.title)
    }

    expect mentions(tab, ".offer .success", good) == mentions(tab, ".offer", good)
    expect mentions(tab, ".offer .danger", bad) == mentions(tab, ".offer", bad)
    expect mentions(tab, ".offer .success", bad[..] + neither) == 0
    expect mentions(tab, ".offer .danger", good[..] + neither) == 0
    said.add(tab.texts(css(".offer")).join(" "))
  }

  expect (good[..] + bad + neither).all(word => said.contains(word))
}

test "the gang isn't said to be waiting for trains on an empty line" {
  tab = new_game()
  expect not World.inherited(1).railway.trains.any(train => train.is_on(:skarn_tarnwick))
  convert(tab, "Skarn", "Tarnwick", "broad")
  expect tab.texts(css(".work")) == ["Closed. The line is clear for the gang."]
}

test "a closed line's card counts the trains that are still on it, and is relaid after the last" {
  set_time_limit(2m)
  line = each(Town.threeways.lines() + Town.skarn.lines())
  tab = new_game()
  var world = World.inherited(1)
  choose_line(tab, line.start.title, line.end.title)
  to: Gauge = if line.first_gauge == :broad { :narrow } else { :broad }
  tab.click("Convert to {to.name}")
  expect world.order(:convert(line, to))
  while not world.railway.section(line).is_torn_up() {
    expect tab.texts(css(".work")) == [
      match world.railway.trains.count(train => train.is_on(line)) {
        0 => "Closed. The line is clear for the gang."
        1 => "Closed. The gang is waiting for 1 train to leave."
        trains => "Closed. The gang is waiting for {trains} trains to leave."
      },
    ]
    tab.click("Play")
    wait(200ms)
    pass(edit world, ticks_in(200ms))
  }

  expect tab.has_text(css(".work"), "The gang is relaying it in {to.name} gauge.")
}

test "a town's card counts its heap, and a shed can't be had without the money" {
  tab = new_game()
  choose_town(tab, "Threeways")
  expect tab.has_text(
    css(".subject"),
    "{World.inherited(1).porter_backlog(:threeways)} crates are waiting",
  )
  tab.click("Build a wheel-changing shed")
  expect tab.is_visible("Its shed changes wagons' wheels, so nothing is carried by hand.")
  choose_town(tab, "Marlow")
  expect tab.is_disabled("Build a wheel-changing shed")
}

test "a town's card says what it sends, and what's waiting there for porters and for trains" {
  tab = new_game()
  choose_town(tab, "Kingsferry")
  expect tab.texts(css(".about")) == ["Sends herring, mostly in autumn"]
  expect tab.is_visible("4 crates are waiting for 1 porter.")
  expect tab.is_visible("3 crates are waiting for a standard train and 1 for a broad one.")
}

test "a card and the ledger count the crates that wait for trains, which a shed adds to" {
  tab = new_game()
  choose_town(tab, "Marlow")
  expect tab.texts(css(".for-trains, figcaption")) == [
    "2 crates are waiting for a standard train and 1 for a broad one.",
    "148 crates wait for porters, and 65 for trains",
  ]
  build_shed(tab, "Marlow")
  expect tab.texts(css(".for-trains, figcaption")) == [
    "38 crates are waiting for a standard train and 13 for a broad one.",
    "100 crates wait for porters, and 113 for trains",
  ]
}

test "crates only wait for a train of a gauge that has gone if their town has a shed" {
  tab = new_game()
  convert(tab, "Marlow", "Aldmoor", "broad")
  choose_town(tab, "Marlow")
  expect not tab.has_text(css(".for-trains"), "standard")
  build_shed(tab, "Marlow")
  expect tab.has_text(css(".for-trains"), "38 crates are waiting for a standard train")
}

// What a screen reader says of a control.
fn spoken(tab: BrowserTab, target: Str) -> Text {
  "{tab.name_of(target)} {tab.attribute(target, "aria-description") else ""}"
}

test "a screen reader is told a project's price before it's ordered" {
  tab = open_page()
  choose_town(tab, "Threeways")
  expect spoken(tab, "Build a wheel-changing shed").contains("£400")
}

test "a screen reader is told all the words on each of a card's buttons" {
  tab = new_game()
  for opener in [css(".name", text: "Threeways"), css(".lines button", text: "Greyscar")] {
    tab.click(opener)
    expect tab.count(css(".offer")) > 0
    for text in tab.texts(css(".subject button")).filter(text => not text.is_empty()) {
      speech = spoken(tab, css(".subject button", text: text))
      for word in text.words() { expect speech.contains(word) }
    }
  }
}
