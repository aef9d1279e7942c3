// The state of play.
import ./picture/pointing { Subject }
import ./rules/calendar
import ./rules/railway { Project }
import ./rules/survey { Survey }
import ./rules/world { World }

pub table Speed | label: Str | rate: F64 {
  paused        | "Pause"    | 0.0
  steady        | "Play"     | 1.0
  fast          | "Fast"     | 4.0
}

pub var world = World.inherited(1)
pub var speed = Speed.steady
pub var chosen: Subject? = none

// The share of the next tick that has passed.
pub var between = 0.0

// The plan seldom changes, so what's worked out from it needn't be at every tick.
pub live plan = @world.plan
pub live survey = Survey.of(@plan)

pub fn pass(seconds: F64) {
  @between += seconds * @speed.rate * F64(calendar.ticks_per_second)
  while @between >= 1.0 {
    @between -= 1.0
    @world.tick()
  }
}

pub fn set_speed(next: Speed) { @speed = next }

pub fn choose(subject: Subject?) { @chosen = subject }

pub fn order(project: Project) { _ = @world.order(project) }
