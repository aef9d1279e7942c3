// The state of play. Whatever changes the game calls `autosave.keep`, which sees to the saving.
import ./autosave
import ./keeping { Opening }
import ./picture/pointing { Subject }
import ./rules/calendar
import ./rules/council
import ./rules/country { Town }
import ./rules/fleet { FleetOrder }
import ./rules/lessons { Lesson }
import ./rules/railway { Project }
import ./rules/survey { Survey }
import ./rules/waybill { Waybill }
import ./rules/world { World }
import ./tabs

pub table Speed | label: Str | rate: F64 {
  paused        | "Pause"    | 0.0
  steady        | "Play"     | 1.0
  fast          | "Fast"     | 4.0
}

// `open` sets these before the page is first drawn, so nobody sees the values that they have here.
pub var world = World(1)
pub var learned = Set<Lesson>()
pub var speed = Speed.paused

// The share of the next tick that has passed.
pub var between = 0.0

// A game that has come back waits for the class to carry on with it, or to begin another.
pub var is_resuming = false

// It goes up whenever another world takes this one's place, so that the picture starts afresh.
pub var world_number = 0

pub var class_decides = false
pub var chosen: Subject? = none
pub var hovered: Subject? = none

// The town that a crate from the chosen one is being followed to.
pub var destination: Town? = none

// The plan seldom changes, so what's worked out from it needn't be at every tick.
pub live plan = @world.plan
pub live survey = Survey.of(@plan)

pub live waybill = follow_crate()

fn follow_crate() -> Waybill? {
  some(:town(from)) = @chosen else return none
  Waybill.of(@world.routes, from, try @destination)
}

pub fn open(opening: Opening) {
  replace_world(opening.world)
  (@between, @learned) = (opening.between, opening.learned)
  @is_resuming = opening.origin == :reopened
  @speed = if @is_resuming { :paused } else { :steady }
}

fn replace_world(take next: World) {
  (@world, @class_decides) = (next, false)
  @world_number += 1
}

pub fn pass(seconds: F64) {
  if tabs.has_moved { return }
  month = @world.now / calendar.ticks_per_month
  @between += seconds * @speed.rate * F64(calendar.ticks_per_second)
  while @between >= 1.0 {
    @between -= 1.0
    @world.tick()
    if @class_decides and @world.now % calendar.ticks_per_month == 0 {
      council.hold_vote(edit @world)
    }
  }

  if @world.now / calendar.ticks_per_month != month { autosave.keep() }
}

pub fn let_class_decide(decides: Bool) {
  @class_decides = decides
  if decides { council.hold_vote(edit @world) }
  autosave.keep()
}

pub fn start_again() {
  replace_world(World.inherited(1))
  @is_resuming = false
  choose(none)
  autosave.keep()
}

// A new class starts as a first visit does.
pub fn start_new_class() {
  (@learned, @speed) = (Set(), :steady)
  start_again()
}

pub fn set_speed(next: Speed) {
  @speed = next
  if next != :paused { @is_resuming = false }
  autosave.keep()
}

pub fn learn(lesson: Lesson) {
  @learned.add(lesson)
  autosave.keep()
}

pub fn choose(subject: Subject?) {
  (@chosen, @destination) = (subject, none)

  // The desk may have been scrolled down to the lessons.
  if subject is not none { Window.scroll_into_view("card") }
}

// While a town is chosen, pointing at another follows a crate there.
pub fn hover(subject: Subject?) {
  @hovered = subject
  if @chosen is some(:town(from)) and subject is some(:town(to)) and from != to { follow_to(to) }
}

pub fn follow_to(town: Town?) { @destination = town }

pub fn order(project: Project) {
  if @world.order(project) { autosave.keep() }
}

pub fn order_fleet(order: FleetOrder) {
  if @world.order_fleet(order) { autosave.keep() }
}
