// The state of play.
import ./keeping { Kept }
import ./picture/pointing { Subject }
import ./rules/calendar
import ./rules/council
import ./rules/country { Town }
import ./rules/fleet { FleetOrder }
import ./rules/lessons { Lesson }
import ./rules/railway { Project }
import ./rules/survey { Survey }
import ./rules/waybill { Waybill }
import ./rules/world { World }
import ./tabs

pub table Speed | label: Str | rate: F64 {
  paused        | "Pause"    | 0.0
  steady        | "Play"     | 1.0
  fast          | "Fast"     | 4.0
}

var began_at = Clock.now()
var opening = keeping.open()

pub var world = @opening.world
pub var learned = @opening.learned
pub var speed: Speed = if @opening.origin == :reopened { :paused } else { :steady }

// A game that has come back waits for the class to carry on with it, or to begin another.
pub var is_resuming = @opening.origin == :reopened
pub live was_unreadable = @opening.origin == :unreadable

// Once the game has moved, this stays as it was.
pub var is_saved = true

pub var class_decides = false
pub var restarts = 0
pub var chosen: Subject? = none
pub var hovered: Subject? = none

// The town that a crate from the chosen one is being followed to.
pub var destination: Town? = none

// The share of the next tick that has passed.
pub var between = @opening.between

// The plan seldom changes, so what's worked out from it needn't be at every tick.
pub live plan = @world.plan
pub live survey = Survey.of(@plan)

pub live waybill = follow_crate()

fn follow_crate() -> Waybill? {
  some(:town(from)) = @chosen else return none
  Waybill.of(@world.routes, from, try @destination)
}

task begin {
  // What other tabs have saved while this one was loading only reaches it once it waits.
  if Clock.now() > @began_at { await sleep(1ms) }
  keep()
}

// Room may be made while the game is paused, when nothing else would save it.
task try_again {
  run while not @is_saved and not tabs.has_moved

  loop {
    await sleep(2s)
    keep()
  }
}

task watch_storage {
  run while not tabs.has_moved

  loop {
    await Window.wait_for(["storage"])
    if keeping.has_unseen_play() { keep() }
  }
}

// A tab that read the game too soon reads it again, unless it has an order or a lesson to lose.
fn catch_up() {
  is_unplayed = @world.news == @opening.world.news and @learned == @opening.learned
  if tabs.was_taken_back or not is_unplayed or not keeping.has_unseen_play() { return }
  keeping.look_again()
  @opening = keeping.open()
  (@world, @between, @learned) = (@opening.world, @opening.between, @opening.learned)
  (@speed, @is_resuming, @class_decides) = (:paused, true, false)
  @restarts += 1
}

// It's called as each month begins, and after anything that the class does to the game.
fn keep() {
  catch_up()
  kept = Kept { world: @world.snapshot(), between: @between, learned: @learned }
  is_kept = keeping.save(kept, tabs.was_taken_back)
  if not tabs.has_moved { @is_saved = is_kept }
}

pub fn play_on_here() {
  tabs.take_game_back()
  set_speed(:paused)
}

pub fn pass(seconds: F64) {
  if tabs.has_moved { return }
  month = @world.now / calendar.ticks_per_month
  @between += seconds * @speed.rate * F64(calendar.ticks_per_second)
  while @between >= 1.0 {
    @between -= 1.0
    @world.tick()
    if @class_decides and @world.now % calendar.ticks_per_month == 0 {
      council.hold_vote(edit @world)
    }
  }

  if @world.now / calendar.ticks_per_month != month { keep() }
}

pub fn let_class_decide(decides: Bool) {
  @class_decides = decides
  if decides { council.hold_vote(edit @world) }
  keep()
}

pub fn start_again() {
  (@world, @class_decides, @is_resuming) = (World.inherited(1), false, false)
  choose(none)
  @restarts += 1
  keep()
}

// A new class starts as a first visit does.
pub fn start_new_class() {
  (@learned, @speed) = (Set(), :steady)
  start_again()
}

pub fn set_speed(next: Speed) {
  @speed = next
  if next != :paused { @is_resuming = false }
  keep()
}

pub fn learn(lesson: Lesson) {
  @learned.add(lesson)
  keep()
}

pub fn choose(subject: Subject?) {
  (@chosen, @destination) = (subject, none)

  // The desk may have been scrolled down to the lessons.
  if subject is not none { Window.scroll_into_view("card") }
}

// While a town is chosen, pointing at another follows a crate there.
pub fn hover(subject: Subject?) {
  @hovered = subject
  if @chosen is some(:town(from)) and subject is some(:town(to)) and from != to { follow_to(to) }
}

pub fn follow_to(town: Town?) { @destination = town }

pub fn order(project: Project) {
  if @world.order(project) { keep() }
}

pub fn order_fleet(order: FleetOrder) {
  if @world.order_fleet(order) { keep() }
}
