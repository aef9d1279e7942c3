// The ledger's figures, and the counts on the map.
import test_tabs { css, wait }
import ../helpers { NoOtherTabs, NoScrolling, convert, open_page }
import ../rules/country { Town }
import ../rules/fixtures { pass, ticks_in }
import ../rules/world { World }
import ../tabs { OtherTabs }
import ./steady { Scrolling }

with test_tabs, OtherTabs = NoOtherTabs {}, Scrolling = NoScrolling {}

test "the ledger and the map's notes agree with the world" {
  tab = open_page()
  var world = World.inherited(1)
  expect tab.texts(css("dd")) == ["52", "3", "{world.cargo.delivered}"]
  expect tab.texts(css("figcaption")) == [
    "{world.whole_porter_backlog()} crates wait for porters, and {world.whole_train_backlog()} for trains",
  ]
  expect tab.texts(css(".waiting")) == Town.all
    .filter(town => world.porter_backlog(town) > 0)
    .map(town => "{world.porter_backlog(town)} waiting")
  expect tab.count(css("rect")) == 24
  expect tab.texts(css(".companies li"))
    == ["Narrow 443 miles, 8 trains", "Standard 459 miles, 8 trains", "Broad 580 miles, 10 trains"]

  // This cuts Threeways off from the narrow gauge, and leaves whichever trains were there.
  convert(tab, "Greyscar", "Threeways", "broad")
  expect world.order(:convert(:greyscar_threeways, :broad))
  wait(16s)
  pass(edit world, ticks_in(16s))
  stranded = world.stranded_in(:threeways)
  expect stranded > 0 and tab.texts(css(".stranded")) == ["{stranded} stranded"]
  expect tab.texts(css(".companies li"))[0] == "Narrow 382 miles, 8 trains ({stranded} stranded)"
  expect tab.count(css("rect")) == 26
}

test "the ledger gives the average journey beside the inherited one, as each month begins" {
  tab = open_page()
  inherited = "(inherited: 5.8 months)"
  wait(7600ms)
  expect tab.texts(css(".journey")) == ["Average journey 5.8 months {inherited}"]
  wait(89s)
  expect tab.texts(css(".date, .journey"))
    == ["March 1847", "Average journey 6.9 months {inherited}"]
}
