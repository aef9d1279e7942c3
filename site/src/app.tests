import shading { vec2 }
import test_tabs { css, open_tab, wait }
import ./helpers { hue, is_dark, open_map, seen }
import ./picture/atlas
import ./picture/scenery
import ./rules/country { Town }

with test_tabs

test "the island has three colored territories, even after the GPU is lost and found" {
  set_time_limit(120s)
  tab = open_map()
  for is_lost in [false, true] {
    if is_lost {
      tab.lose_gpu(1s)
      wait(2600ms)
    }

    expect hue(seen(tab, vec2(620, 160))) == :green
    expect hue(seen(tab, vec2(1230, 470))) == :red
    expect hue(seen(tab, vec2(560, 800))) == :blue
    sea = seen(tab, vec2(20, 1090))
    expect sea.b > sea.r + 30
  }
}

test "a browser with no GPU is told so" {
  tab = open_tab("/")
  wait(100ms)
  expect tab.is_visible("The map needs a browser that has WebGPU.")
}

test "each town has a station with its name beside it, and there are mountains" {
  set_time_limit(120s)
  tab = open_map()
  expect tab.texts(css(".name")) == Town.all.map(town => Text(town.title))
  names = tab.bounding_boxes(css(".name"))
  for k, town in Town.all {
    station = atlas.site(town).station
    door = seen(tab, station + vec2(0, 7))
    expect is_dark(door) and hue(seen(tab, station + vec2(0, -1))) == :red
    name = vec2(F32(names[k].x + names[k].width / 2.0), F32(names[k].y + names[k].height / 2.0))
    expect (name / 0.75 - station).length() < 95
  }

  // A mountain is lit from the left.
  peak = scenery.shapes().last_where(shape => shape.form == :peak) else panic("no mountains")
  expect seen(tab, peak.center - vec2(6, 0)).g > seen(tab, peak.center + vec2(6, 0)).g + 30
}
