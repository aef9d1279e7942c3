import shading { Vec2, vec2 }
import test_tabs { css, open_tab, wait }
import ./helpers { choose_town }
import ./picture/atlas
import ./picture/heaps
import ./picture/looking {
  Hue, click_map, hue, is_dark, is_wood, open_map, seen, skip, skip_until, twin,
}
import ./picture/scenery
import ./rules/country { Line, Platform, Town }
import ./rules/porters { Errand }
import ./rules/railway { Train }
import ./rules/world { World }
import ./rules/gauge { Gauge }

with test_tabs

test "the island has three colored territories, even after the GPU is lost and found" {
  set_time_limit(20m)
  tab = open_map()
  for is_lost in [false, true] {
    if is_lost {
      tab.set_gpu_drawing(true)
      tab.lose_gpu(1s)
      wait(2600ms)
    }

    expect hue(seen(tab, vec2(620, 160))) == :green
    expect hue(seen(tab, vec2(1230, 470))) == :red
    expect hue(seen(tab, vec2(560, 800))) == :blue
    sea = seen(tab, vec2(20, 1090))
    expect sea.b > sea.r + 30
    expect hue(seen(tab, vec2(103, 1000))) == :red  // This is the compass's north.
  }
}

test "a browser with no GPU is told so" {
  tab = open_tab("/")
  wait(100ms)
  expect tab.is_visible("The map needs a browser that has WebGPU.")
}

test "each town has a station with its name beside it, and there are mountains" {
  set_time_limit(20m)
  tab = open_map()
  expect tab.texts(css(".name")) == Town.all.map(town => Text(town.title))
  names = tab.bounding_boxes(css(".name"))
  for k, town in Town.all {
    station = atlas.site(town).station
    door = seen(tab, station + vec2(0, 7))
    expect is_dark(door) and hue(seen(tab, station + vec2(0, -1))) == :red
    name = vec2(F32(names[k].x + names[k].width / 2.0), F32(names[k].y + names[k].height / 2.0))
    expect (name / 0.75 - station).length() < 95
  }

  // A mountain is lit from the left.
  peak = scenery.shapes().last_where(shape => shape.form == :peak) else panic("no mountains")
  expect seen(tab, peak.center - vec2(6, 0)).g > seen(tab, peak.center + vec2(6, 0)).g + 30
}

// A point that's this far from the station that a train left, and this far to one side.
fn spot_on(train: Train, line: Line, distance: F32, aside: F32) -> Vec2 {
  course = atlas.course(line)
  share = if train.town == line.end {
    distance / course.length()
  } else {
    1 - distance / course.length()
  }

  course.point(share) + course.heading(share).perpendicular() * aside
}

// How far a train's front is from the station that it left, if all of it is out in the open.
fn front_of(train: Train) -> F32? {
  run = try train.run
  length = atlas.course(run.line).length()
  front = F32(run.ticks) / F32(run.line.miles * 3 / 2 + 20) * (length + 64)
  if 90 < front < length - 40 { front } else { none }
}

test "a train is as far along its line as its run, with its engine first and its crates aboard" {
  set_time_limit(20m)
  tab = open_map()
  var world = twin()
  skip_until(tab, edit world, now => {
    Gauge.all.all(
      gauge => now.railway.trains.any(
        train => train.wheels == gauge and front_of(train) is not none
      )
    )
  })

  for id, train in world.railway.trains {
    front = front_of(train) else continue
    line = train.run?.line else continue

    // The dome is brass, the cab's roof behind it is pale, and the side is in the gauge's livery.
    dome = seen(tab, spot_on(train, line, front - 7.4, 0))
    cab = seen(tab, spot_on(train, line, front - 13, 0))
    expect dome.r > dome.b + 80 and cab.r + cab.g + cab.b > 640
    side = seen(tab, spot_on(train, line, front - 7, [F32(4.4), 6.2, 8.2][Int(train.wheels)]))
    expect is_dark(side) and hue(side) == [Hue.green, :red, :blue][Int(train.wheels)]

    // The first crate goes at the front of the first wagon.
    corners = [F32(-2.7), 2.7].map(aside => seen(tab, spot_on(train, line, front - 20.5, aside)))
    expect corners.any(is_wood) == not world.cargo.at(:train(id)).is_empty()
  }
}

// The middle of a platform's top at Threeways, which has all three.
fn threeways_platform(gauge: Gauge) -> Vec2 {
  atlas.site(:threeways).yard + vec2(F32(Int(gauge) - 1) * 66, 0)
}

test "a heap is as large as its count of crates, and porters carry them between platforms" {
  set_time_limit(20m)
  tab = open_map()
  var world = twin()
  skip_until(tab, edit world, now => lone_carriers(now).size >= 2)
  for gauge in Gauge.all {
    top = threeways_platform(gauge)
    expect hue(seen(tab, top + vec2(-22, 2.5))) == [Hue.green, :red, :blue][Int(gauge)]

    // A few may be on their way to the heap, or from it.
    count = world.cargo.at(:heap(Platform { town: :threeways, gauge })).size
    drawn =
      heaps.places[..count + 8].count(place => is_wood(seen(tab, top + place + vec2(-1.5, -1.5))))
    expect count > 5 and (drawn - count).abs() <= 3
  }

  for errand in lone_carriers(world) {
    facing: F32 = if Int(errand.to) > Int(errand.from) { 1 } else { -1 }
    foot = vec2(porter_x(errand), atlas.site(:threeways).yard.y + 22 - 3 * facing)
    expect is_dark(seen(tab, foot - vec2(0, 6)))
      and is_wood(seen(tab, foot + vec2(-4.5 * facing, -15)))
  }
}

fn porter_x(errand: Errand) -> F32 {
  share = if errand.ticks < 70 { F32(errand.ticks) / 70 } else { F32(120 - errand.ticks) / 50 }
  threeways_platform(errand.from).mix(threeways_platform(errand.to), share).x
}

// A porter may be hidden by another who's passing, so these are the ones who are by themselves.
fn lone_carriers(world: World) -> List<Errand> {
  errands = world.porters.in_town(:threeways)
  errands.filter(errand => {
    12 < errand.ticks < 60
      and errands.count(other => (porter_x(other) - porter_x(errand)).abs() < 11) == 1
  })
}

test "a click on the map chooses a line or a town, which is ringed in gold" {
  set_time_limit(20m)
  tab = open_map()
  course = atlas.course(:saltby_eastport)
  click_map(tab, course.point(0.5))
  skip(tab, 400ms)
  expect tab.texts(css(".subject h2")) == ["Saltby to Eastport"]
  halo = seen(tab, course.point(0.5) + course.heading(0.5).perpendicular() * 12)
  expect halo.r > 245 and halo.g > 190 and halo.b < 90

  // A route is marked along its lines, and with both colors where it changes gauge.
  choose_town(tab, "Greyscar")
  tab.hover(css(".name", text: "Aldmoor"))
  skip(tab, 400ms)
  route = atlas.course(:threeways_aldmoor)
  marked = seen(tab, route.point(0.5) + route.heading(0.5).perpendicular() * 12)
  expect marked.r > 245 and marked.g > 190 and marked.b < 90
  change = atlas.site(:threeways).station
  expect (hue(seen(tab, change - vec2(8, 0))), hue(seen(tab, change + vec2(8, 0))))
    == (:green, :red)

  tab.press("escape")
  expect tab.count(css(".subject")) == 0

  // At twice the size, Marlow is at (885, 618). A drag then moves it, and chooses nothing.
  tab.click("Zoom in")
  tab.point_at(css("canvas"), 885.0, 618.0)
  tab.pointer_down()
  tab.point_at(css("canvas"), 685.0, 518.0)
  tab.pointer_up()
  expect tab.count(css(".subject")) == 0
  click_map(tab, vec2(685, 518) / 0.75)
  expect tab.texts(css(".subject h2")) == ["Marlow"]
  skip(tab, 400ms)
  expect is_dark(seen(tab, vec2(685, 528) / 0.75))
}
