// The state of play.
import ./picture/pointing { Subject }
import ./rules/calendar
import ./rules/council
import ./rules/country { Town }
import ./rules/railway { Project }
import ./rules/survey { Survey }
import ./rules/waybill { Waybill }
import ./rules/world { World }

pub table Speed | label: Str | rate: F64 {
  paused        | "Pause"    | 0.0
  steady        | "Play"     | 1.0
  fast          | "Fast"     | 4.0
}

pub var world = World.inherited(1)
pub var speed = Speed.steady
pub var class_decides = false
pub var restarts = 0
pub var chosen: Subject? = none
pub var hovered: Subject? = none

// The town that a crate from the chosen one is being followed to.
pub var destination: Town? = none

// The share of the next tick that has passed.
pub var between = 0.0

// The plan seldom changes, so what's worked out from it needn't be at every tick.
pub live plan = @world.plan
pub live survey = Survey.of(@plan)

pub live waybill = follow_crate()

fn follow_crate() -> Waybill? {
  some(:town(from)) = @chosen else return none
  Waybill.of(@world.routes, from, try @destination)
}

pub fn pass(seconds: F64) {
  @between += seconds * @speed.rate * F64(calendar.ticks_per_second)
  while @between >= 1.0 {
    @between -= 1.0
    @world.tick()
    if @class_decides and @world.now % calendar.ticks_per_month == 0 { hold_vote() }
  }
}

// If there isn't the money yet, the class votes again next month.
fn hold_vote() {
  if council.vote(@world) is some(project) { order(project) }
}

pub fn let_class_decide(decides: Bool) {
  @class_decides = decides
  if decides { hold_vote() }
}

pub fn start_again() {
  (@world, @class_decides) = (World.inherited(1), false)
  choose(none)
  @restarts += 1
}

pub fn set_speed(next: Speed) { @speed = next }

pub fn choose(subject: Subject?) {
  (@chosen, @destination) = (subject, none)

  // The desk may have been scrolled down to the lessons.
  if subject is not none { Window.scroll_into_view("card") }
}

// While a town is chosen, pointing at another follows a crate there.
pub fn hover(subject: Subject?) {
  @hovered = subject
  if @chosen is some(:town(from)) and subject is some(:town(to)) and from != to { follow_to(to) }
}

pub fn follow_to(town: Town?) { @destination = town }

pub fn order(project: Project) { _ = @world.order(project) }
