// Writing a World down and opening it again, as it was or after an edit.
import json
import random
import ./calendar { ticks_per_year }
import ./cargo { Hold }
import ./country { Line }
import ./fixtures {
  aldmoor_standard, expect_alike, opened, pass, pass_until, reopened, rich_world, save_up_and_order,
  with_aldmoor_converted, written,
}
import ./gauge { Gauge }
import ./layout { Layout }
import ./railway { Project }
import ./routes { Routes }
import ./world { Snapshot, World }

fn has_laden_porter(world: World) -> Bool {
  world.porters.errands.any(errand => errand is some(task) and task.is_carrying())
}

fn has_loaded_train_in_shed(world: World) -> Bool {
  any id, driver in world.traffic.drivers {
    driver.old_wheels is not none and not world.cargo.at(:train(id)).is_empty()
  }
}

fn has_gang_relaying(world: World) -> Bool {
  world.railway.sections.any(section => section.work is some(:relaying(_, 50..=90)))
}

test "a game that's reopened under a porter, in a shed and under a gang is the same a year later" {
  var left_open = World.inherited(1), reloaded = World.inherited(1)
  for (project, is_the_moment) in [
    (Project.convert(:skarn_tarnwick, :broad), has_gang_relaying),
    (Project.shed(:threeways), has_loaded_train_in_shed),
    (Project.convert(:eastport_kingsferry, :broad), has_laden_porter),
  ] {
    save_up_and_order(edit left_open, project)
    save_up_and_order(edit reloaded, project)
    pass_until(edit reloaded, ticks_per_year / 2, is_the_moment)
    pass(edit left_open, reloaded.now - left_open.now)
    reloaded = reopened(reloaded)
  }

  pass(edit left_open, ticks_per_year)
  pass(edit reloaded, ticks_per_year)
  expect_alike(reloaded, left_open)
}

type Orders = List<(Project, u8)> where it.size <= 12

test "whatever is ordered and whenever, the game opens as it was kept" (seed: u8, orders: Orders) {
  set_time_limit(5m)
  var world = rich_world(seed, 5000)
  pass(edit world, 600)
  for (project, ticks) in orders {
    _ = world.order(project)
    for tick in 0..=Int(ticks) {
      if tick % 16 == 0 { expect_alike(reopened(world), world) }
      world.tick()
    }
  }
}

// It has a shed, a gang of each kind, and trains and porters that are loaded.
fn busy_world() -> World {
  var world = World.inherited(1)
  expect world.order(:shed(:threeways))
  pass(edit world, ticks_per_year)
  expect world.order(:convert(:skarn_tarnwick, :broad))
  expect world.order(:third_rail(:marlow_pippin, :standard))
  pass_until(edit world, 400, has_gang_relaying)
  world
}

// Makes each replacement in turn. Every part is still sound by itself, so the text can be read.
fn is_refused(world: World, edits: [(Str, Str)]) -> Bool {
  var text = written(world)
  for (was, now) in edits {
    expect text.contains(was)
    text = text.replace(was, now)
  }

  expect json.try_decode<Snapshot>(text) is not none
  opened(text) is none
}

// The first hold that has crates and is wanted, as it's written.
fn hold_where(world: World, is_wanted: fn(Hold, Int) -> Bool) -> Text {
  for hold, crates in world.cargo.holds {
    if crates.size > 0 and is_wanted(hold, crates.size) { return json.encode(hold) }
  }

  panic("there's no such hold")
}

test "a game isn't opened with a crate on a porter or a train that couldn't have it" {
  world = busy_world()
  porter = hold_where(world, (hold, _) => hold is :porter(_))
  train = hold_where(world, (hold, _) => hold is :train(_))
  heap = hold_where(world, (_, crates) => crates > 12)
  expect is_refused(world, [(porter, `{"porter":999}`)])
  expect is_refused(world, [(porter, `{"porter":0}`)])
  expect is_refused(world, [(train, `{"train":999}`)])
  expect is_refused(world, [(train, "swap"), (heap, train), ("swap", heap)])
}

test "a game isn't opened with a train that has no driver, is unaccounted for, or is on top of another" {
  world = busy_world()
  with_driver = (`"drivers":[`, `"drivers":[{},`)
  standing = (`]},"cargo"`, `,{"wheels":"broad","town":"skarn"}]},"cargo"`)
  bought = (`"news":[`, `"news":[{"tick":0,"event":{"bought":{"town":"skarn","gauge":"broad"}}},`)
  expect not is_refused(world, [standing, with_driver, bought])
  expect is_refused(world, [standing, bought]) and is_refused(world, [with_driver])
  expect is_refused(world, [standing, with_driver]) and is_refused(world, [bought])

  running = world.railway.trains.first_where(train => train.run is not none) else panic("none runs")
  twin = "," + json.encode(running) + `]},"cargo"`
  expect is_refused(world, [(`]},"cargo"`, twin), with_driver, bought])
}

test "a game isn't opened with a train being rebuilt that's loaded, running, or past its month" {
  var world = with_aldmoor_converted()
  expect world.order_fleet(:rebuild(aldmoor_standard, :broad))
  text = written(world)
  expect opened(text.replace(`"rebuild":0`, `"rebuild":159`)) is not none
  for (was, now) in [
    (`"rebuild":0`, `"rebuild":160`),
    (`"rebuild":0`, `"rebuild":-1`),
    (`"run":`, `"rebuild":0,"run":`),
  ] {
    expect text.contains(was) and json.try_decode<Snapshot>(text.replace(was, now)) is none
  }

  waiting = `{"wheels":"standard","town":"aldmoor"`
  expect is_refused(with_aldmoor_converted(), [(waiting + "}", waiting + `,"rebuild":0}`)])
}

test "a game isn't opened with a count that it couldn't have reached" {
  world = busy_world()
  for change in [
    (`"unpaid":[`, `"unpaid":[0,`),
    (`"unpaid":[`, `"unpaid":[1`),
    (`"now":`, `"now":-`),
    (`"now":`, `"now":92233720368547`),
    (`"pounds":`, `"pounds":92233720368`),
    (`"wait":`, `"wait":7`),
    (`"monthly_backlogs":[`, `"monthly_backlogs":[-1,`),
    (`"tick":`, `"tick":9`),
    (`"shipped_at":`, `"shipped_at":9`),
    (`"shipped_at":`, `"shipped_at":-`),
    (`"whole_months":[{"crates":`, `"whole_months":[{"crates":9000000000000`),
  ] {
    expect is_refused(world, [change])
  }
}

// What no kept game may open with, whatever has been done to it.
fn expect_no_harm(world: World) {
  for train in world.railway.trains {
    section = world.railway.section(train.run?.line else continue)
    expect section.track.fits(train.wheels) and not section.is_torn_up()
  }

  var ids = List<Int>()
  for hold, crates in world.cargo.holds {
    ids.append(crates.map(crate => crate.id))
    expect crates.is_empty() or match hold {
      :heap(_) => true
      :train(id) => world.railway.trains.get(id) is not none
      :porter(id) => world.porters.errands.get(id) is some(some(_))
    }
  }

  expect Set.of(ids).size == ids.size and ids.size == world.cargo.shipped - world.cargo.delivered
  expect world.routes == Routes(Layout.open(world.railway))
}

const word_letters = ascii_set_where(c => c is 'a'..='z' | '0'..='9' | '_')

const odd_words: List<Text> = [
  "-1", "0", "1", "69", "70", "999", "1000000000000", "9223372036854775807", "-9223372036854775808",
  "narrow", "standard", "broad", "skarn", "threeways", "skarn_tarnwick", "marlow_pippin",
  "relaying", "adding_rail", "train", "porter", "true", "false", "null",
]

test "a game with any one word changed is refused, or else does no harm and plays on" (seed: u32) {
  set_time_limit(5m)
  text = written(busy_world())
  var rng = random.new(seed)

  // The crates are most of the text, so each part of it is given a turn.
  marks = ["now", "trains", "cargo", "shipped", "traffic", "porters", "treasury", "journeys", "rng"]
  starts = marks.map(mark => text.find_bytes(mark) else panic("no {mark}")) + [text.size]
  for part in 0..marks.size {
    var from = rng.between(starts[part], starts[part + 1] - 1)
    while word_letters.has(text[from - 1]) { from -= 1 }
    to = text.bytes.skip(from, word_letters)
    for word in odd_words {
      var world = opened(text[..from] + word + text[to..]) else continue
      expect_no_harm(world)
      pass(edit world, 150)
      expect_no_harm(world)
    }
  }
}

// Every pound goes on conversions, which make the most news and the most trains.
fn after_fifty_years() -> World {
  var world = World.inherited(1), rng = random.new(1)
  for _ in 0..50 * ticks_per_year {
    if world.now % 20 == 0 {
      _ = world.order(:convert(Line.all[rng.below(Line.all.size)], Gauge.all[rng.below(3)]))
    }

    world.tick()
  }

  world
}

test "a game of fifty years opens as it was kept, and takes up little of the browser's 5 MB" {
  set_time_limit(5m)
  world = after_fifty_years()
  expect world.news.size > 200 and written(world).size < 100_000
  expect_alike(reopened(world), world)
}
