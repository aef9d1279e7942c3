// What each kind of project looks like on the map.
import shading { Vec2, vec2 }
import test_tabs { BrowserTab, css }
import ./helpers { build_shed, choose_town, convert, lay_third_rail }
import ./picture/atlas
import ./picture/berths
import ./picture/looking { Hue, hue, is_dark, open_map, seen, skip, skip_until, twin }
import ./rules/country { Line }
import ./rules/world { World }

with test_tabs

fn beside(line: Line, share: F32, aside: F32) -> Vec2 {
  atlas.course(line).point(share) + atlas.course(line).heading(share).perpendicular() * aside
}

fn is_empty(line: Line, world: World) -> Bool {
  not world.railway.trains.any(train => train.is_on(line))
}

test "a conversion moves along its line behind barriers, takes the land with it, and strands a train" {
  set_time_limit(20m)
  tab = open_map()
  var world = twin()
  line = Line.highfell_northgate
  skip_until(tab, edit world, now => now.would_strand(:convert(line, :broad)) > 0)
  convert(tab, "Northgate", "Highfell", "broad")
  tab.click("Close")
  expect world.order(:convert(line, :broad))

  skip_until(tab, edit world, now => now.railway.section(line).work is some(:relaying(_, 60..=70)))
  expect hue(seen(tab, beside(line, 0.3, 0))) == :blue
    and hue(seen(tab, beside(line, 0.75, 0))) == :green
  expect hue(seen(tab, beside(line, 0.25, 13))) == :blue
    and hue(seen(tab, beside(line, 0.75, -13))) == :green
  barrier = seen(tab, beside(line, 38 / atlas.course(line).length(), 12))
  expect barrier.r > 190 and barrier.g < 80

  // The first navvy stands beside the head of the new rails, in a brown coat.
  some(:relaying(_, ticks)) = world.railway.section(line).work else panic("the work has ended")
  head = F32(ticks) / 140
  coat = seen(tab, beside(line, head, 17) - atlas.course(line).heading(head) * 6 - vec2(0, 1))
  expect is_dark(coat) and hue(coat) == :red

  // Broad track is wide enough to reach a point that the narrow left bare.
  skip_until(tab, edit world, now => now.railway.section(line).work is none and is_empty(line, now))
  expect is_dark(seen(tab, beside(line, 0.75, 6))) or is_dark(seen(tab, beside(line, 0.75, -6)))
  expect hue(seen(tab, beside(line, 0.5, 14))) == :blue
  expect world.stranded_in(:northgate) > 0
  expect is_dark(seen(tab, berths.center(:northgate, 0) - vec2(8, 0)))
  warning = seen(tab, berths.center(:northgate, 0) + vec2(27.5, -4))
  expect warning.r > 190 and warning.g < 80
}

test "a third rail bands its line in two colors, and a shed has a door for each gauge" {
  set_time_limit(20m)
  tab = open_map()
  var world = twin()
  line = Line.skarn_tarnwick
  build_shed(tab, "Threeways")
  expect world.order(:shed(:threeways))
  skip_until(tab, edit world, now => now.can_order(:third_rail(line, :broad)))
  lay_third_rail(tab, "Skarn", "Tarnwick", "broad")
  expect world.order(:third_rail(line, :broad))

  skip_until(tab, edit world, now => now.railway.section(line).work is none and is_empty(line, now))
  length = atlas.course(line).length()
  expect hue(seen(tab, beside(line, 127 / length, 2.5))) == :blue
  expect hue(seen(tab, beside(line, 142 / length, 2.5))) == :green
  doors = [F32(-16), -1.5, 13].map(x => hue(seen(tab, atlas.site(:threeways).station + vec2(x, 8))))
  expect doors == [Hue.green, :red, :blue]

  // A train that's having its wheels changed stands in a siding.
  skip_until(
    tab,
    edit world,
    now => now.traffic.drivers.any(
      driver => driver.old_wheels is not none and 20 < driver.wait < 40
    ),
  )
  expect [Size(0), 1, 2, 3].any(number => {
    dome = seen(tab, berths.center(:threeways, number) + vec2(24.6, 0))
    dome.r > dome.b + 120
  })
}

test "a line that loses a rail is drawn in one color, and its land too, even in a pause" {
  set_time_limit(20m)
  tab = open_map()
  var world = twin()
  line = Line.skarn_tarnwick
  lay_third_rail(tab, "Skarn", "Tarnwick", "broad")
  expect world.order(:third_rail(line, :broad))
  skip_until(tab, edit world, now => now.railway.section(line).work is none and is_empty(line, now))
  bands = [F32(127), 142].map(along => beside(line, along / atlas.course(line).length(), 2.5))
  expect bands.map(at => hue(seen(tab, at))) == [Hue.blue, :green]

  tab.click("Pause")
  tab.click("Take up the narrow rail")
  tab.click("Close")
  skip(tab, 400ms)
  land = [F32(0.4), 0.45, 0.5, 0.55].map(share => beside(line, share, 14))
  expect (bands + land).all(at => hue(seen(tab, at)) == :blue)
}

fn has_scaffold(tab: BrowserTab, berth: Vec2) -> Bool {
  pole = seen(tab, berth - vec2(36.5, 0))
  pole.r > pole.b + 120
}

fn has_warning(tab: BrowserTab, berth: Vec2) -> Bool {
  sign = seen(tab, berth + vec2(27.5, -4))
  sign.r > 190 and sign.g < 80
}

test "a train has a scaffold round it while it's rebuilt, and one that's scrapped has gone" {
  set_time_limit(20m)
  tab = open_map()
  convert(tab, "Greyscar", "Threeways", "broad")
  choose_town(tab, "Threeways")
  skip(tab, 10s)
  spots = List.filled_by(6, number => berths.center(:threeways, number))
  expect spots.count(at => has_warning(tab, at)) == 3
  expect spots.count(at => has_scaffold(tab, at)) == 0

  tab.click("Rebuild a narrow train for broad")
  tab.click("Scrap a narrow train")
  skip(tab, 2s)
  expect spots.count(at => has_warning(tab, at)) == 1
  expect spots.count(at => has_scaffold(tab, at)) == 1
  skip(tab, 6200ms)
  expect spots.count(at => has_scaffold(tab, at)) == 0
}
