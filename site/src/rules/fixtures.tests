// What the rules' tests share: worlds to start from, and ways to let time pass in them.
import json
import ./calendar { ticks_per_month, ticks_per_second }
import ./country { Platform, Town }
import ./railway { Project }
import ./treasury
import ./world { Snapshot, World }

// ## Worlds

// A new world with this much more in its purse. Only world.stet and its own tests can change a
// World's treasury, but a Snapshot's fields are open to all, so the money goes in by way of one.
pub fn rich_world(seed: Int, pounds: Size) -> World {
  var snapshot = World(seed).snapshot()
  snapshot.treasury.earn(pounds)
  World.restored(snapshot) else panic("a new game was refused")
}

pub const aldmoor_standard = Platform { town: :aldmoor, gauge: :standard }

// Two standard trains stand stranded there, and one has 9 crates aboard.
pub fn with_aldmoor_converted() -> World {
  var world = World.inherited(1)
  for line in Town.aldmoor.lines() { expect world.order(:convert(line, :broad)) }
  world
}

// ## Letting time pass

// The ticks in this much play, at the ordinary speed.
pub fn ticks_in(time: Duration) -> Int { time.ms() * ticks_per_second / 1000 }

pub fn pass(edit world: World, ticks: Int) {
  for _ in 0..ticks { world.tick() }
}

// Stops at the first tick that's ready, which may be this one. The test fails if that takes more
// than `within` ticks.
pub fn pass_until(edit world: World, within: Int, is_ready: fn(World) -> Bool) {
  deadline = world.now + within
  while not is_ready(world) {
    expect world.now < deadline
    world.tick()
  }
}

pub fn finish_works(edit world: World) {
  // No line takes as many ticks as this to clear and be relaid.
  pass_until(edit world, 400, now => now.railway.sections.all(section => section.work is none))
}

pub fn save_up(edit world: World, pounds: Int) {
  pass_until(edit world, 24 * ticks_per_month, now => now.treasury.pounds >= pounds)
}

pub fn save_up_and_order(edit world: World, project: Project) {
  save_up(edit world, treasury.price(project))
  expect world.order(project)
}

// The rules set no limit on a journey, and the slowest that's been seen took 24 minutes of play. So
// a crate that's still under way after this long has most likely been left for ever.
const patience = 30m

// Lets time pass until every crate that's now under way has been delivered.
pub fn expect_all_to_arrive(edit world: World) {
  (shipped, deadline) = (world.cargo.shipped, world.now + ticks_in(patience))
  while world.cargo.holds.any((_, crates) => crates.any(crate => crate.id < shipped)) {
    expect world.now < deadline

    // Going through every crate is slow, so it isn't done at each tick.
    pass(edit world, ticks_in(5s))
  }
}

// ## Keeping a world

pub fn written(world: World) -> Text { json.encode(world.snapshot()) }

pub fn opened(text: Str) -> World? { World.restored(try json.try_decode<Snapshot>(text)) }

pub fn reopened(world: World) -> World {
  opened(written(world)) else panic("a real game was refused")
}

// The merchants' dice can only be compared as they're written.
pub fn expect_alike(one: World, other: World) {
  expect written(one) == written(other) and one.routes == other.routes and one.plan == other.plan
}
