// What the page's tests share. Those that look at the picture have more in picture/looking.tests.
import browser
import json
import test_tabs { BrowserTab, css, open_blank_tab, wait }
import ./desk/steady { Scrolling }
import ./keeping { Kept }
import ./rules/world { World }
import ./tabs { OtherTabs, Turn }

// The simulated browser has no broadcasts, so this spares a test with one tab from needing
// Chromium.
pub data NoOtherTabs {}

pub NoOtherTabs is OtherTabs {
  fn wait_for_later(self, _turn: Turn) -> OtherTabs.wait_for_later { :timed_out }
}

// Nor has it any scroll events.
pub data NoScrolling {}

pub NoScrolling is Scrolling {
  fn wait_for_scroll(self, _element: HTMLElement) -> Scrolling.wait_for_scroll { :timed_out }
}

// ## Opening the page

// It has no GPU and five frames a second, which makes tests quick. A frame is then four ticks.
pub fn open_page() -> BrowserTab {
  open_page_after(_ => {})
}

// `prepare` can set up the tab or its storage before the page loads.
pub fn open_page_after(prepare: fn(BrowserTab)) -> BrowserTab {
  tab = open_blank_tab()
  tab.set_frame_rate(5)
  prepare(tab)
  tab.visit("/")
  tab
}

// It's paused in March 1846, with £600 and 635 crates delivered. Its world is `World.inherited(1)`.
pub fn new_game() -> BrowserTab {
  tab = open_page()
  tab.click("Pause")
  tab
}

// ## Playing

pub fn play(tab: BrowserTab, time: Duration) {
  tab.click("Play")
  wait(time)
  tab.click("Pause")
}

pub fn choose_town(tab: BrowserTab, town: Str) { tab.click(css(".name", text: town)) }

// Opens a line's card, by way of one of its towns.
pub fn choose_line(tab: BrowserTab, from: Str, to: Str) {
  choose_town(tab, from)
  tab.click(css(".lines button", text: to))
}

pub fn convert(tab: BrowserTab, from: Str, to: Str, gauge: Str) {
  choose_line(tab, from, to)
  tab.click("Convert to {gauge}")
}

pub fn lay_third_rail(tab: BrowserTab, from: Str, to: Str, gauge: Str) {
  choose_line(tab, from, to)
  tab.click("Third rail for {gauge}")
}

pub fn build_shed(tab: BrowserTab, town: Str) {
  choose_town(tab, town)
  tab.click("Build a wheel-changing shed")
}

pub fn follow_crate(tab: BrowserTab, from: Str, to: Str) {
  choose_town(tab, from)
  tab.type(css("select"), to)
}

// Threeways is left with only the broad gauge, and with narrow and standard trains. Its card is
// open.
pub fn strand_two_gauges(tab: BrowserTab) {
  fill_purse(tab)
  for town in ["Greyscar", "Northgate", "Aldmoor"] { convert(tab, "Threeways", town, "broad") }

  play(tab, 8s)
  choose_town(tab, "Threeways")
}

pub fn start_again(tab: BrowserTab) {
  tab.click("Start again from 1846")
  tab.click("Start again")
}

// ## Reading the page

pub fn date(tab: BrowserTab) -> Text { tab.texts(css(".date")).join("") }

pub fn purse(tab: BrowserTab) -> Text { tab.texts(css(".purse")).join("") }

pub fn purse_and_lessons(tab: BrowserTab) -> List<Text> { tab.texts(css(".purse, .lessons h2")) }

// The date, the purse, the ledger's three figures and the count of lessons.
pub fn figures(tab: BrowserTab) -> List<Text> { tab.texts(css(".date, .purse, dd, .lessons h2")) }

// All that the map and the desk say of the game.
pub fn all_figures(tab: BrowserTab) -> List<Text> {
  tab.texts(css(".label, .clock, .ledger, .lessons, .gazette"))
}

pub fn ticked_lessons(tab: BrowserTab) -> List<Text> { tab.texts(css("summary")) }

// The Gazette's, newest first.
pub fn stories(tab: BrowserTab) -> List<Text> { tab.texts(css(".gazette p")) }

pub fn latest_story(tab: BrowserTab) -> Text { stories(tab)[0] }

// This opens the town's card to find out.
pub fn has_shed(tab: BrowserTab, town: Str) -> Bool {
  choose_town(tab, town)
  tab.has_text(css(".subject"), "Its shed changes wagons' wheels")
}

pub fn is_paused(tab: BrowserTab) -> Bool { tab.attribute("Pause", "aria-pressed") == some("true") }

pub fn says_unsaved(tab: BrowserTab) -> Bool { tab.has_text(css("aside"), "isn't being saved") }

pub fn says_moved(tab: BrowserTab) -> Bool { tab.is_visible("The game has moved to another tab") }

// The buttons of the dialog that's open.
pub fn choices(tab: BrowserTab) -> List<Text> { tab.texts(css("dialog footer button")) }

// ## The kept game

pub fn kept_text(tab: BrowserTab) -> Text { tab.stored(:local, "game") else panic("none is kept") }

pub fn kept_world(tab: BrowserTab) -> World {
  kept = json.decode_saved<Kept>(kept_text(tab)) catch _ { panic("it can't be read") }
  World.restored(kept.world) else panic("it's refused")
}

// Puts this in the kept game's place, and opens it.
pub fn reload_with(tab: BrowserTab, text: Str) {
  tab.store(:local, "game", text)
  tab.reload()
}

// Writes a 9 in front of the purse's pounds, and reloads.
pub fn fill_purse(tab: BrowserTab) {
  reload_with(tab, kept_text(tab).replace(`"pounds":`, `"pounds":9`))
}
