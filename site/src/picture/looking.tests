// Opening the page with a GPU, and looking at places on its map.
import shading { Vec2 }
import test_tabs { BrowserTab, TestColor, css, wait }
import ../helpers { open_page_after }
import ../rules/fixtures { pass, ticks_in }
import ../rules/world { World }

// The window leaves the map 1050 by 832 pixels, which is three to every four of its units.
// Drawing is slow, so it's left off, and the canvas keeps its last picture.
pub fn open_map() -> BrowserTab {
  tab = open_page_after(blank => {
    blank.add_gpu()
    blank.resize(1370, 832)
  })

  wait(600ms)
  tab.set_gpu_drawing(false)
  tab
}

// Lets time pass without drawing, which is much quicker, and then draws the last frame.
pub fn skip(tab: BrowserTab, time: Duration) {
  wait(time - 200ms)
  tab.set_gpu_drawing(true)
  wait(200ms)
  tab.set_gpu_drawing(false)
}

pub fn seen(tab: BrowserTab, at: Vec2) -> TestColor {
  tab.color_at(css("canvas"), F64(at.x) * 0.75, F64(at.y) * 0.75)
}

pub type Hue = red | green | blue | gray

// The channel that's clearly the strongest.
pub fn hue(color: TestColor) -> Hue {
  if color.r > max(color.g, color.b) + 8 { return :red }
  if color.g > max(color.r, color.b) + 8 { return :green }
  if color.b > max(color.r, color.g) + 8 { :blue } else { :gray }
}

pub fn is_dark(color: TestColor) -> Bool { color.r + color.g + color.b < 400 }

// The world is the same on every run, so a test can keep a copy to say where things should be. This
// is the page's world when `open_map` returns, three frames after it began.
pub fn twin() -> World {
  var world = World.inherited(1)
  pass(edit world, ticks_in(600ms))
  world
}

pub fn is_wood(color: TestColor) -> Bool { color.r > color.g + 20 and color.g > color.b + 45 }

// Takes the page and its twin on to the first frame at which there's something to look at.
pub fn skip_until(tab: BrowserTab, edit world: World, is_ready: fn(World) -> Bool) {
  var time = 400ms
  pass(edit world, ticks_in(time))
  while not is_ready(world) {
    expect time < 2m
    pass(edit world, ticks_in(200ms))
    time += 200ms
  }

  skip(tab, time)
}

pub fn click_map(tab: BrowserTab, at: Vec2) {
  tab.point_at(css("canvas"), F64(at.x) * 0.75, F64(at.y) * 0.75)
  tab.pointer_down()
  tab.pointer_up()
}
