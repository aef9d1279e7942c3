// Running the fleet from the towns' cards.
import test_tabs { BrowserTab, css, wait }
import ../helpers { NoOtherTabs, choose_line }
import ../keeping { build_shed, new_game }
import ../tabs { OtherTabs }

with test_tabs, OtherTabs = NoOtherTabs {}

fn choose_town(tab: BrowserTab, town: Str) { tab.click(css(".name", text: town)) }

test "a card and the ledger count the crates that wait for trains, which a shed adds to" {
  tab = new_game()
  choose_town(tab, "Marlow")
  expect tab.texts(css(".for-trains, figcaption")) == [
    "2 crates are waiting for a standard train and 1 for a broad one.",
    "148 crates wait for porters, and 65 for trains",
  ]
  build_shed(tab, "Marlow")
  expect tab.texts(css(".for-trains, figcaption")) == [
    "38 crates are waiting for a standard train and 13 for a broad one.",
    "100 crates wait for porters, and 113 for trains",
  ]
}

test "crates only wait for a train of a gauge that has gone if their town has a shed" {
  tab = new_game()
  choose_line(tab, "Marlow", "Aldmoor")
  tab.click("Convert to broad")
  choose_town(tab, "Marlow")
  expect not tab.has_text(css(".for-trains"), "standard")
  build_shed(tab, "Marlow")
  expect tab.has_text(css(".for-trains"), "38 crates are waiting for a standard train")
}
