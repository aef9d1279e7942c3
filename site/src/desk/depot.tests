// Running the fleet from the towns' cards.
import json
import test_tabs { BrowserTab, css, wait }
import ../helpers {
  NoOtherTabs, NoScrolling, build_shed, choose_town, convert, date, fill_purse, kept_world,
  latest_story, new_game, play, purse, stories, strand_two_gauges, ticked_lessons,
}
import ../rules/fixtures { aldmoor_standard, pass, with_aldmoor_converted }
import ../tabs { OtherTabs }
import ./steady { Scrolling }

with test_tabs, OtherTabs = NoOtherTabs {}, Scrolling = NoScrolling {}

fn offers(tab: BrowserTab) -> List<Text> { tab.texts(css(".depot button")) }

fn companies(tab: BrowserTab) -> List<Text> {
  tab.texts(css(".companies li")).map(line => Text(line.cut_text("miles, ").1 else ""))
}

test "a train of any of a town's gauges can be bought, so long as there's the money" {
  tab = new_game()
  choose_town(tab, "Marlow")
  expect offers(tab) == ["Buy £150 a standard train", "Buy £150 a broad train"]
  build_shed(tab, "Marlow")
  choose_town(tab, "Threeways")
  expect tab.is_disabled("Build a wheel-changing shed")
  tab.click("Buy a narrow train")
  expect purse(tab) == "£50" and companies(tab) == ["9 trains", "8 trains", "10 trains"]
  expect latest_story(tab) == "March 1846. A new narrow-gauge train is bought for Threeways."
  expect tab.count(css(".depot button:disabled")) == 3

  tab.reload()
  expect purse(tab) == "£50" and companies(tab) == ["9 trains", "8 trains", "10 trains"]
}

const no_more = "No more can be bought while the island has 40 trains or more."

test "at 40 trains no town will sell another, and its card says why" {
  tab = new_game()
  fill_purse(tab)
  choose_town(tab, "Skarn")
  for _ in 26..40 {
    expect not tab.is_visible(no_more)
    tab.click("Buy a narrow train")
  }

  for town in Town.all {
    choose_town(tab, town.title)
    expect tab.is_visible(no_more) and tab.count(css(".depot button:enabled")) == 0
  }

  expect purse(tab) == "£7,500"
}

test "a train that has come in stranded can be rebuilt, and a month later its lesson is ticked" {
  tab = new_game()
  convert(tab, "Greyscar", "Threeways", "broad")
  choose_town(tab, "Threeways")
  expect offers(tab) == ["Buy £150 a standard train", "Buy £150 a broad train"]
  play(tab, 8200ms)
  expect tab.texts(css(".stranded, .date")) == ["3 stranded", "April 1846"]
  expect offers(tab).filter(offer => offer.starts_with("Rebuild"))
    == ["Rebuild £60 a narrow train for standard", "Rebuild £60 a narrow train for broad"]

  pounds = kept_world(tab).treasury.pounds
  tab.click("Rebuild a narrow train for broad")
  expect purse(tab) == "£{pounds - 60}" and tab.texts(css(".stranded")) == ["2 stranded"]
  expect companies(tab) == ["7 trains (2 stranded)", "8 trains", "11 trains"]
  expect latest_story(tab)
    == "April 1846. Work starts at Threeways to rebuild a narrow-gauge train for broad."

  play(tab, 4s)
  expect tab.texts(css(".rebuilding")) == ["Rebuilding for broad"]
  expect tab.attribute(css(".rebuilding progress"), "value") == some("80")
  play(tab, 3800ms)
  expect tab.texts(css(".to-do")).last() == some("Rebuild a stranded train")
  play(tab, 200ms)
  expect tab.count(css(".rebuilding")) == 0
  expect latest_story(tab) == "May 1846. A train at Threeways has been rebuilt for broad gauge."
  expect ticked_lessons(tab).last() == some("Rebuild a stranded train")
  expect tab.texts(css(".toast")).any(toast => toast.contains("so that they could be converted"))
}

fn convert_aldmoor(tab: BrowserTab) {
  for line in Town.aldmoor.lines() { convert(tab, line.start.title, line.end.title, "broad") }

  choose_town(tab, "Aldmoor")
}

const rebuild_and_scrap: List<Text> = [
  "Rebuild a standard train for broad",
  "Scrap a standard train",
]

test "of two stranded trains, one is rebuilt and the other scrapped, in either order" {
  tab = new_game()
  convert_aldmoor(tab)
  expect purse(tab) == "£146" and tab.is_disabled("Buy a broad train")
  expect offers(tab) == [
    "Buy £150 a broad train",
    "Rebuild £60 a standard train for broad",
    "Scrap +£20 a standard train",
  ]
  for order in each(rebuild_and_scrap, rebuild_and_scrap.reversed()) { tab.click(order) }
  expect purse(tab) == "£106" and offers(tab) == ["Buy £150 a broad train"]
  expect companies(tab) == ["8 trains", "6 trains", "11 trains"]
  expect stories(tab).has("March 1846. A standard-gauge train is scrapped at Aldmoor.")
}

test "a game that's reloaded halfway through a rebuild goes on as one that was left open" {
  set_time_limit(2m)
  tab = new_game()
  convert_aldmoor(tab)
  for order in rebuild_and_scrap { tab.click(order) }
  var left_open = with_aldmoor_converted()
  expect left_open.order_fleet(:rebuild(aldmoor_standard, :broad))
  expect left_open.order_fleet(:scrap(aldmoor_standard))
  play(tab, 4s)
  tab.reload()
  choose_town(tab, "Aldmoor")
  expect tab.attribute(css(".rebuilding progress"), "value") == some("80")
  play(tab, 100s)

  reloaded = kept_world(tab)
  pass(edit left_open, reloaded.now - left_open.now)
  expect json.encode(reloaded.snapshot()) == json.encode(left_open.snapshot())
  expect reloaded.news.filter(news => news.event is :rebuilt(_)).map(news => news.tick)
    == [3840 + 160]
  expect purse(tab) == "£{106 + reloaded.cargo.delivered - 635}"
  expect tab.texts(css(".journey b")) == [words.months(left_open.journeys.average())]
}

test "where two gauges are stranded, each has its own orders" {
  tab = new_game()
  strand_two_gauges(tab)
  expect offers(tab)[1..] == [
    "Rebuild £60 a narrow train for broad",
    "Scrap +£20 a narrow train",
    "Rebuild £60 a standard train for broad",
    "Scrap +£20 a standard train",
  ]
  tab.click("Scrap a standard train")
  expect companies(tab)[0] == "8 trains (3 stranded)" and companies(tab)[1].starts_with("7 trains")
}

test "a newly stranded gauge's orders come last, until the card is opened again" {
  set_time_limit(2m)
  tab = new_game()
  play(tab, 16s)
  for town in ["Northgate", "Aldmoor", "Barleigh"] { convert(tab, "Threeways", town, "narrow") }
  expect (date(tab), purse(tab)) == ("May 1846", "£319")
  choose_town(tab, "Threeways")
  buy: List<Text> = ["Buy £150 a narrow train"]
  broad: List<Text> = ["Rebuild £60 a broad train for narrow", "Scrap +£20 a broad train"]
  standard: List<Text> = ["Rebuild £60 a standard train for narrow", "Scrap +£20 a standard train"]

  // From here a frame is one tick.
  tab.set_frame_rate(20)
  ordered_at = kept_world(tab).now
  for (ticks, shown) in [
    (90, buy),
    (91, buy + broad),
    (107, buy + broad),
    (108, buy + broad + standard),
  ] {
    play(tab, 50ms * (ordered_at + ticks - kept_world(tab).now))
    expect (kept_world(tab).now - ordered_at, offers(tab)) == (ticks, shown)
  }

  choose_town(tab, "Marlow")
  choose_town(tab, "Threeways")
  expect offers(tab) == buy + standard + broad
}

test "a rebuild that can't be paid for is disabled, and a scrapping never is" {
  tab = new_game()
  convert_aldmoor(tab)
  convert(tab, "Skarn", "Tarnwick", "broad")
  choose_town(tab, "Aldmoor")
  expect purse(tab) == "£42" and tab.is_disabled("Rebuild a standard train for broad")
  tab.click("Scrap a standard train")
  tab.click("Rebuild a standard train for broad")
  expect purse(tab) == "£2"
}
