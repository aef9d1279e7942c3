import shading { vec2 }
import test_tabs { open_tab, wait }
import ./helpers { hue, open_map, seen }

with test_tabs

test "the island has three colored territories, even after the GPU is lost and found" {
  set_time_limit(120s)
  tab = open_map()
  for is_lost in [false, true] {
    if is_lost {
      tab.lose_gpu(1s)
      wait(2600ms)
    }

    expect hue(seen(tab, vec2(620, 160))) == :green
    expect hue(seen(tab, vec2(1230, 470))) == :red
    expect hue(seen(tab, vec2(560, 800))) == :blue
    sea = seen(tab, vec2(20, 1090))
    expect sea.b > sea.r + 30
  }
}

test "a browser with no GPU is told so" {
  tab = open_tab("/")
  wait(100ms)
  expect tab.is_visible("The map needs a browser that has WebGPU.")
}
