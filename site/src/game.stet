// The state of play.
import ./rules/calendar
import ./rules/world { World }

// The class takes over a railway that's already running, so the first screen has heaps on it.
const history_ticks = 2 * calendar.ticks_per_year

pub var world = inherited()

// The share of the next tick that has passed.
pub var between = 0.0

fn inherited() -> World {
  var running = World(1)
  for _ in 0..history_ticks { running.tick() }
  running
}

pub fn pass(seconds: F64) {
  @between += seconds * F64(calendar.ticks_per_second)
  while @between >= 1.0 {
    @between -= 1.0
    @world.tick()
  }
}
