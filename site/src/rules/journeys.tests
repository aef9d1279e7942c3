import ./fixtures { pass }
import ./world { World }

// Delivers a crate for each of these journeys, which are in ticks, and lets the month end.
fn pass_month(edit journeys: Journeys, lengths: [Int]) {
  now = 9000
  crates = lengths.map(ticks => Crate { id: 0, from: :skarn, to: :pippin, shipped_at: now - ticks })
  journeys.record(crates, now)
  journeys.begin_month()
}

test "the average is to the nearest tenth of a month, and a half is rounded up" {
  (ticks, tenths) = each((160, 10), (167, 10), (168, 11), (7, 0), (8, 1))
  var journeys = Journeys()
  pass_month(edit journeys, [ticks])
  expect journeys.average() == some(tenths)
}

test "each crate counts once, however busy its month was, and only for twelve months" {
  var journeys = Journeys()
  expect journeys.average() is none
  pass_month(edit journeys, [160, 160, 160])
  pass_month(edit journeys, [800])
  for _ in 0..10 { pass_month(edit journeys, []) }
  expect journeys.average() == some(20)
  pass_month(edit journeys, [])
  expect journeys.average() == some(50)
  pass_month(edit journeys, [])
  expect journeys.average() is none
}

test "the class inherits an average of 5.8 months, which is of 422 crates, and it goes to 6.9" {
  var world = World.inherited(1)
  expect world.journeys.average() == some(58) and inherited_average == 58
  expect world.journeys.whole_months.sum(month => Int(month.crates)) == 422
  pass(edit world, calendar.ticks_per_year)
  expect world.journeys.average() == some(69)
}

// The watcher goes by when each crate comes into sight and goes out of it, and not by its label.
test "at every tick, the average is the one that a watcher with a stopwatch would give" (seed: u8) {
  set_time_limit(2m)
  var world = World(seed), first_seen = Map<Int, Int>(), timed = List<(Int, Int)>()
  var expected: Int? = none
  for _ in 0..16 * 160 {
    world.tick()
    in_sight = Set.of(world.cargo.holds.values().flat_map(crates => crates.map(crate => crate.id)))
    for id in in_sight { _ = first_seen.get_or_insert(id, world.now) }
    for id, since in first_seen {
      if not in_sight.has(id) { timed.push((world.now, world.now - since)) }
    }

    first_seen.retain((id, _) => in_sight.has(id))
    if world.now % 160 == 0 {
      counted = timed.filter(((at, _)) => at > world.now - 12 * 160)
      tenths = F64(counted.sum(((_, ticks)) => ticks)) / F64(16 * max(counted.size, 1))
      expected = if counted.is_empty() { none } else { (tenths + 0.5).floor().to_int() }
    }

    expect world.journeys.average() == expected
  }

  expect expected is not none
}
