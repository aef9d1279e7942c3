import shading { Vec2, vec2 }
import test_tabs { css, open_tab, wait }
import ./helpers { Hue, hue, is_dark, open_map, seen, twin }
import ./picture/atlas
import ./picture/scenery
import ./rules/country { Line, Town }
import ./rules/railway { Train }
import ./rules/gauge { Gauge }

with test_tabs

test "the island has three colored territories, even after the GPU is lost and found" {
  set_time_limit(120s)
  tab = open_map()
  for is_lost in [false, true] {
    if is_lost {
      tab.lose_gpu(1s)
      wait(2600ms)
    }

    expect hue(seen(tab, vec2(620, 160))) == :green
    expect hue(seen(tab, vec2(1230, 470))) == :red
    expect hue(seen(tab, vec2(560, 800))) == :blue
    sea = seen(tab, vec2(20, 1090))
    expect sea.b > sea.r + 30
  }
}

test "a browser with no GPU is told so" {
  tab = open_tab("/")
  wait(100ms)
  expect tab.is_visible("The map needs a browser that has WebGPU.")
}

test "each town has a station with its name beside it, and there are mountains" {
  set_time_limit(120s)
  tab = open_map()
  expect tab.texts(css(".name")) == Town.all.map(town => Text(town.title))
  names = tab.bounding_boxes(css(".name"))
  for k, town in Town.all {
    station = atlas.site(town).station
    door = seen(tab, station + vec2(0, 7))
    expect is_dark(door) and hue(seen(tab, station + vec2(0, -1))) == :red
    name = vec2(F32(names[k].x + names[k].width / 2.0), F32(names[k].y + names[k].height / 2.0))
    expect (name / 0.75 - station).length() < 95
  }

  // A mountain is lit from the left.
  peak = scenery.shapes().last_where(shape => shape.form == :peak) else panic("no mountains")
  expect seen(tab, peak.center - vec2(6, 0)).g > seen(tab, peak.center + vec2(6, 0)).g + 30
}

// A point that's this far from the station that a train left, and this far to one side.
fn spot_on(train: Train, line: Line, distance: F32, aside: F32) -> Vec2 {
  course = atlas.course(line)
  share = if train.town == line.end {
    distance / course.length()
  } else {
    1 - distance / course.length()
  }

  course.point(share) + course.heading(share).perpendicular() * aside
}

test "a train's engine is as far along its line as its run, and leads the way" {
  set_time_limit(120s)
  tab = open_map()
  var found = Set<Gauge>()
  for train in twin().railway.trains {
    run = train.run else continue
    course = atlas.course(run.line)
    front = F32(run.ticks) / F32(run.line.miles * 2 + 26) * (course.length() + 64)
    if not (90 < front < course.length() - 40) { continue }

    // The dome is brass, the cab's roof behind it is pale, and a wagon's side is in its livery.
    dome = seen(tab, spot_on(train, run.line, front - 7.4, 0))
    cab = seen(tab, spot_on(train, run.line, front - 13, 0))
    expect dome.r > dome.b + 80 and cab.r + cab.g + cab.b > 640
    side = seen(tab, spot_on(train, run.line, front - 56, [F32(4.4), 6.2, 8.2][Int(train.wheels)]))
    expect is_dark(side) and hue(side) == [Hue.green, :red, :blue][Int(train.wheels)]
    found.add(train.wheels)
  }

  expect found.size == 3
}
