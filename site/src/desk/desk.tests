import shading { vec2 }
import test_tabs { BrowserTab, css, role, wait }
import ../helpers {
  NoOtherTabs, NoScrolling, advance, build_shed, choose_line, choose_town, convert, date,
  follow_crate, lay_third_rail, new_game, open_page, purse, start_again, stories, ticked_lessons,
}
import ../picture/atlas
import ../picture/pointing { Subject }
import ../rules/country { Line, Town }
import ../rules/gauge { Gauge }
import ../rules/world { World }
import ../tabs { OtherTabs }

with test_tabs, OtherTabs = NoOtherTabs {}, Scrolling = NoScrolling {}

test "a month takes eight seconds, or two when it's fast, and none passes in a pause" {
  tab = open_page()
  expect date(tab) == "March 1846"
  wait(8s)
  expect date(tab) == "April 1846"
  tab.click("Pause")
  wait(20s)
  tab.click("Fast")
  wait(4s)
  expect date(tab) == "June 1846"
}

test "a line's card prices each project, and one that's ordered is paid for and carried out" {
  tab = new_game()
  choose_line(tab, "Greyscar", "Threeways")
  expect tab.texts(css(".about")) == ["61 miles of narrow gauge, 3 ft"]
  expect tab.texts(css(".offer .number")) == ["£122", "£122", "£244", "£244"]
  expect tab.has_text("Third rail for broad", "6 fewer carries")

  tab.click("Convert to broad")
  expect purse(tab) == "£478"
  expect tab.has_text(css(".work"), "Closed.") and tab.count(css(".offer")) == 0
  tab.click("Play")
  wait(14s)
  expect tab.texts(css(".about")) == ["61 miles of broad gauge, 7 ft"]
}

test "a card tells of the trains that a project would strand, and of those that it would free" {
  tab = open_page()
  convert(tab, "Kingsferry", "Eastport", "narrow")
  wait(20s)

  // A standard train is left at Kingsferry, and the line has been given a narrow one.
  expect tab.texts(css(".stranded")) == ["1 stranded"]
  expect tab.has_text("Convert to standard", ", strands 1 train and frees 1")
  expect tab.has_text("Convert to broad", ", and strands 1 train")
  expect tab.has_text("Third rail for standard", ", and frees 1 train")
}

test "a stranded train is bad news, even if the project saves a carry" {
  tab = new_game()
  choose_line(tab, "Eastport", "Kingsferry")
  expect tab.has_text("Convert to broad", "1 fewer carry, and strands 1 train")
  offer = ".offer[aria-label='Convert to broad']"
  expect tab.texts(css("{offer} .success")) == ["1 fewer carry"]
  expect tab.texts(css("{offer} .danger")) == ["strands 1 train"]
}

// How many times any of these words is said in the elements that match.
fn mentions(tab: BrowserTab, selector: Str, words: [Str]) -> Int {
  tab.texts(css(selector)).sum(text => text.words().list().count(word => words.has(word)))
}

// The first order leaves a train to free, so the cards have each mix of good and bad news.
test "on every card, all of the good news is green, all of the bad is red, and nothing else is" {
  set_time_limit(5m)
  tab = open_page()
  convert(tab, "Kingsferry", "Eastport", "narrow")
  wait(20s)
  tab.click("Pause")
  (good, bad, neither) = (["fewer", "frees"], ["more", "strands"], ["change"])
  var said = ""
  for subject in Line.all.map(line => Subject.line(line)) + Town.all.map(town => :town(town)) {
    match subject {
      :line(line) => choose_line(tab, line.start.title, line.end.title)
      :town(town) => choose_town(tab, town.title)
    }

    expect mentions(tab, ".offer .success", good) == mentions(tab, ".offer", good)
    expect mentions(tab, ".offer .danger", bad) == mentions(tab, ".offer", bad)
    expect mentions(tab, ".offer .success", bad[..] + neither) == 0
    expect mentions(tab, ".offer .danger", good[..] + neither) == 0
    said.add(tab.texts(css(".offer")).join(" "))
  }

  expect (good[..] + bad + neither).all(word => said.contains(word))
}

test "the gang isn't said to be waiting for trains on an empty line" {
  tab = new_game()
  expect not World.inherited(1).railway.trains.any(train => train.is_on(:skarn_tarnwick))
  convert(tab, "Skarn", "Tarnwick", "broad")
  expect tab.texts(css(".work")) == ["Closed. The line is clear for the gang."]
}

test "a closed line's card counts the trains that are still on it, and is relaid after the last" {
  set_time_limit(2m)
  line = each(Town.threeways.lines() + Town.skarn.lines())
  tab = new_game()
  var world = World.inherited(1)
  choose_line(tab, line.start.title, line.end.title)
  to: Gauge = if line.first_gauge == :broad { :narrow } else { :broad }
  tab.click("Convert to {to.name}")
  expect world.order(:convert(line, to))
  while not world.railway.section(line).is_torn_up() {
    expect tab.texts(css(".work")) == [
      match world.railway.trains.count(train => train.is_on(line)) {
        0 => "Closed. The line is clear for the gang."
        1 => "Closed. The gang is waiting for 1 train to leave."
        trains => "Closed. The gang is waiting for {trains} trains to leave."
      },
    ]
    tab.click("Play")
    wait(200ms)
    advance(edit world, 200ms)
  }

  expect tab.has_text(css(".work"), "The gang is relaying it in {to.name} gauge.")
}

test "a town's card counts its heap, and a shed can't be had without the money" {
  tab = new_game()
  choose_town(tab, "Threeways")
  expect tab.has_text(
    css(".subject"),
    "{World.inherited(1).backlog(:threeways)} crates are waiting",
  )
  tab.click("Build a wheel-changing shed")
  expect tab.is_visible("Its shed changes wagons' wheels, so nothing is carried by hand.")
  choose_town(tab, "Marlow")
  expect tab.is_disabled("Build a wheel-changing shed")
}

test "a crate's route is listed with its miles and its handling, and changes with the track" {
  tab = new_game()
  follow_crate(tab, "Greyscar", "Aldmoor")
  expect tab.texts(css(".itinerary li"))
    == ["To Threeways 61", "Carried by hand to the standard gauge 90", "To Aldmoor 63"]
  expect tab.texts(css(".total")) == ["124 miles + 90 for handling = 214"]

  build_shed(tab, "Threeways")
  choose_town(tab, "Greyscar")
  tab.hover(css(".name", text: "Barleigh"))
  expect tab.texts(css(".itinerary li"))
    == ["To Threeways 61", "Wheels changed to broad 50", "To Barleigh 55"]
}

test "a route tells of a shorter way that's dearer, and not of one that's closed" {
  tab = new_game()
  convert(tab, "Skarn", "Tarnwick", "broad")
  follow_crate(tab, "Skarn", "Wendle")
  expect tab.texts(css(".total")) == ["166 miles + 0 for handling = 166"]

  // Once it has reopened, the way by Tarnwick is 52 + 57 miles, with a carry between them.
  tab.click("Play")
  wait(14s)
  expect tab.texts(css(".total")) == [
    "166 miles + 0 for handling = 166. The shortest open way is 57 miles less, but isn't cheaper.",
  ]
}

test "the ledger and the map's notes agree with the world" {
  tab = open_page()
  var world = World.inherited(1)
  expect tab.texts(css("dd")) == ["52", "3", "{world.cargo.delivered}"]
  expect tab.texts(css("figcaption")) == [
    "{world.whole_backlog()} crates wait for porters, and {world.whole_train_backlog()} for trains",
  ]
  expect tab.texts(css(".waiting"))
    == Town.all.filter(town => world.backlog(town) > 0).map(town => "{world.backlog(town)} waiting")
  expect tab.count(css("rect")) == 24
  expect tab.texts(css(".companies li"))
    == ["Narrow 443 miles, 8 trains", "Standard 459 miles, 8 trains", "Broad 580 miles, 10 trains"]

  // This cuts Threeways off from the narrow gauge, and leaves whichever trains were there.
  convert(tab, "Greyscar", "Threeways", "broad")
  expect world.order(:convert(:greyscar_threeways, :broad))
  wait(16s)
  advance(edit world, 16s)
  stranded = world.stranded_in(:threeways)
  expect stranded > 0 and tab.texts(css(".stranded")) == ["{stranded} stranded"]
  expect tab.texts(css(".companies li"))[0] == "Narrow 382 miles, 8 trains ({stranded} stranded)"
  expect tab.count(css("rect")) == 26
}

test "the ledger gives the average journey beside the inherited one, as each month begins" {
  tab = open_page()
  inherited = "(inherited: 5.8 months)"
  wait(7600ms)
  expect tab.texts(css(".journey")) == ["Average journey 5.8 months {inherited}"]
  wait(89s)
  expect tab.texts(css(".date, .journey"))
    == ["March 1847", "Average journey 6.9 months {inherited}"]
}

test "lessons are ticked off with their history, and the gazette reports the work" {
  tab = open_page()
  expect tab.count(css(".to-do")) == 8 and tab.count(css(".gazette")) == 0
  follow_crate(tab, "Skarn", "Wendle")
  expect tab.count(css("summary")) == 0
  tab.type(css("select"), "Pippin")
  expect tab.has_text(css(".toast"), "At Gloucester")

  convert(tab, "Skarn", "Highfell", "broad")
  lay_third_rail(tab, "Saltby", "Eastport", "narrow")
  expect ticked_lessons(tab) == ["Follow a crate across a border"]
  wait(14s)
  expect ticked_lessons(tab)
    == ["Follow a crate across a border", "Convert a line", "Lay a third rail"]
  told = stories(tab)
  expect told.size == 6
    and told.any(story => story.ends_with("Skarn to Highfell reopens in broad gauge."))
  expect told.any(story => story.ends_with("Narrow wagons can now run from Saltby to Eastport."))
  expect told.any(story => story.contains("a new broad-gauge train to Skarn"))
}

test "the class orders projects only while it's left to decide" {
  tab = open_page()
  tab.click("Let the class decide, and watch")
  wait(40s)
  tab.click("Let the class decide, and watch")
  wait(14s)
  told = stories(tab)
  expect told.count(story => story.ends_with("reopens in broad gauge.")) == 2
  wait(40s)
  expect stories(tab) == told
}

test "starting again asks first, and then brings back the inherited country" {
  tab = new_game()
  build_shed(tab, "Threeways")
  tab.click("Start again from 1846")
  tab.click("Cancel")
  expect purse(tab) == "£200"
  start_again(tab)
  expect purse(tab) == "£600" and tab.texts(css("dd"))[0] == "52"
}

test "on a phone, the map and the card both fit" {
  tab = open_page()
  tab.resize(390, 800)
  wait(400ms)
  choose_town(tab, "Threeways")
  (map, card) = (tab.bounding_box(css("canvas")), tab.bounding_box(css(".subject")))
  expect map.width == 390.0 and not map.overlaps(card) and card.y < 600.0
  expect not tab.overflows_horizontally(css("aside"))
}

test "on a phone, where the desk has to scroll, the game can still be started again" {
  set_time_limit(5m)
  tab = open_page()
  tab.resize(390, 800)
  wait(400ms)
  expect tab.bounding_box("Start again from 1846").height > 0.0
  tab.click("Start again from 1846")
  expect tab.is_visible("Start again?")
}

test "nothing on the desk is squashed, whatever the window's size and whichever card is open" {
  set_time_limit(5m)
  tab = open_page()
  (width, height) = each((390, 800), (800, 390), (1370, 600))
  tab.resize(width, height)
  wait(400ms)
  for opener in [
    css(".name", text: "Threeways"),
    css(".lines button", text: "Aldmoor"),
    "Convert to broad",
  ] {
    tab.click(opener)
    expect tab.bounding_boxes(css("aside > *, aside button")).all(box => box.height >= 16.0)
  }
}

test "on a phone, a town's card comes into sight even if the desk was scrolled to its end" {
  set_time_limit(5m)
  tab = open_page()
  tab.resize(390, 800)
  wait(400ms)
  tab.scroll_by(css("aside"), 0.0, 2000.0)
  choose_town(tab, "Threeways")
  wait(400ms)
  expect tab.bounding_box(css(".subject")).y >= tab.bounding_box(css("aside")).y
}

// Clicks the middle of a line, when the whole map is showing.
fn click_line(tab: BrowserTab, line: Line) {
  map = tab.bounding_box(css("canvas"))
  size = vec2(F32(map.width), F32(map.height))
  scale = min(size.x / atlas.size.x, size.y / atlas.size.y)
  at = size / 2 + (atlas.course(line).point(0.5) - atlas.size / 2) * scale
  tab.point_at(css("canvas"), F64(at.x), F64(at.y))
  tab.pointer_down()
  tab.pointer_up()
}

test "whatever is chosen, even for a second time, all of its card comes into sight" {
  set_time_limit(5m)
  tab = open_page()
  (width, height) = each((390, 800), (1370, 450))
  tab.resize(width, height)
  wait(400ms)
  for subject in [
    Subject.town(:threeways), :town(:threeways), :line(:saltby_eastport), :town(:marlow),
  ] {
    tab.scroll_by(css("aside"), 0.0, 2000.0)
    match subject {
      :town(town) => choose_town(tab, town.title)
      :line(line) => click_line(tab, line)
    }

    wait(400ms)
    (desk, card) = (tab.bounding_box(css("aside")), tab.bounding_box(css(".subject")))
    expect desk.y <= card.y and card.y + card.height <= desk.y + desk.height
  }
}

test "the keyboard can find out the companies' names, and what a delivery earns" {
  tab = new_game()
  var tips = List<Text>()
  for _ in 0..40 {
    tab.press("tab")
    wait(1s)
    for tip in tab.texts(role(:tooltip)) {
      if not tips.has(tip) { tips.push(tip) }
    }
  }

  expect tips.sorted() == [
    "Each crate that's delivered earns £1",
    "The Eastern Counties Railway, 4 ft 8½ in",
    "The Great Southern Railway, 7 ft",
    "The Highland Mineral Railway, 3 ft",
  ]
}

// A browser only shows a `title` to a pointer.
test "nothing is told only to a pointer" {
  tab = open_page()
  for opener in [
    css(".name", text: "Threeways"),
    css(".lines button", text: "Aldmoor"),
    "Convert to broad",
  ] {
    tab.click(opener)
    expect tab.count(css("aside [title], .label [title]")) == 0
    expect tab.count(css("[data-tip]:not(button, [tabindex='0'])")) == 0
  }
}

// What a screen reader says of a control.
fn spoken(tab: BrowserTab, target: Str) -> Text {
  "{tab.name_of(target)} {tab.attribute(target, "aria-description") else ""}"
}

test "a screen reader is told a project's price before it's ordered" {
  tab = open_page()
  choose_town(tab, "Threeways")
  expect spoken(tab, "Build a wheel-changing shed").contains("£400")
}

test "a screen reader is told all the words on each of a card's buttons" {
  tab = new_game()
  for opener in [css(".name", text: "Threeways"), css(".lines button", text: "Greyscar")] {
    tab.click(opener)
    expect tab.count(css(".offer")) > 0
    for text in tab.texts(css(".subject button")).filter(text => not text.is_empty()) {
      speech = spoken(tab, css(".subject button", text: text))
      for word in text.words() { expect speech.contains(word) }
    }
  }
}

test "no run of clicks, keys and reloads makes the page panic" {
  set_time_limit(10m)
  tab = open_page()
  tab.click("Fast")
  tab.run_random_steps(150)
}
