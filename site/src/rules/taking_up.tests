// Taking up one rail of a line that has three.
import ./calendar { ticks_per_month }
import ./country { Line, Platform }
import ./fixtures { expect_alike, expect_all_to_arrive, pass, pass_until, reopened }
import ./gauge { Gauge, Track }
import ./railway { Project, Section, Train, run_ticks }
import ./survey { Survey }
import ./world { Event, World }

// The third rail was ordered in March 1846, and May has just begun.
fn in_may(line: Line, third: Gauge) -> World {
  var world = World.inherited(1)
  expect world.order(:third_rail(line, third))
  pass(edit world, 2 * ticks_per_month)
  world
}

fn news_since(before: World, after: World) -> List<Event> {
  after.news[before.news.size..].map(story => story.event)
}

test "either rail comes up at once, earns £1 a mile once, and leaves the other lines alone" {
  line = Line.eastport_kingsferry
  (gone, stays) = each((Gauge.standard, Gauge.broad), (Gauge.broad, Gauge.standard))
  before = in_may(line, :broad)
  var world = copy before, sections = copy before.railway.sections
  sections[Int(line)] = Section { track: Track { gauge: stays } }
  expect world.order(:take_up(line, gone))
  expect Gauge.all.all(gauge => not world.order(:take_up(line, gauge)))
  expect world.railway.sections == sections and world.treasury.pounds == 457 + 55
  expect news_since(before, world) == [:finished(:take_up(line, gone))]
  expect world.can_order(:third_rail(line, gone))
}

test "only a rail that's there can be taken up, from a mixed line with no work under way" {
  line = Line.eastport_kingsferry
  var world = World.inherited(1)
  expect Gauge.all.all(gauge => not world.order(:take_up(line, gauge)))
  expect world.order(:third_rail(line, :broad))
  expect Gauge.all.all(gauge => not world.order(:take_up(line, gauge)))

  world = in_may(line, :broad)
  expect not world.order(:take_up(line, :narrow)) and world.order(:convert(line, :narrow))
  expect Gauge.all.all(gauge => not world.order(:take_up(line, gauge)))
}

test "a train of the gauge that stays comes in at the same moment, and with the same load" {
  line = Line.highfell_northgate
  var left_alone = in_may(line, :standard), world = copy left_alone
  id = world.railway.trains.find_where(train => train.is_on(line)) else panic("none is on it")
  expect world.railway.trains[id].platform() == Platform { town: :highfell, gauge: :standard }
  expect (world.treasury.pounds, Survey.of(world.plan).carries) == (468, 48)
  expect world.order(:take_up(line, :narrow))
  expect (world.treasury.pounds, Survey.of(world.plan).carries) == (521, 50)
  expect world.railway.section(line) == Section { track: Track { gauge: :standard } }

  expect not world.cargo.at(:train(id)).is_empty()
  while left_alone.railway.trains[id].is_on(line) {
    expect world.cargo.at(:train(id)) == left_alone.cargo.at(:train(id))
    world.tick()
    left_alone.tick()
    expect world.railway.trains[id] == left_alone.railway.trains[id]
  }
}

test "a rail that has a train on it is paid for at once, and comes up as that train comes in" {
  line = Line.highfell_northgate
  before = in_may(line, :standard)
  project: Project = :take_up(line, :standard)
  var world = copy before
  id = world.railway.trains.find_where(train => train.is_on(line)) else panic("none is on it")
  expect world.order(project) and world.treasury.pounds == 468 + 53
  expect not world.order(project) and not world.order(:take_up(line, :narrow))

  // The train has been out for 11 ticks.
  for _ in 11..run_ticks(line) {
    expect world.railway.section(line).track == Track { gauge: :narrow, third_rail: :standard }
    expect news_since(before, world) == [:begun(project)]
    expect_alike(reopened(world), world)
    world.tick()
  }

  expect world.railway.section(line) == Section { track: Track { gauge: :narrow } }
  expect news_since(before, world) == [:begun(project), :finished(project)]
  expect world.is_stranded(world.railway.trains[id])
  expect world.treasury.pounds == 468 + 53 + world.cargo.delivered - before.cargo.delivered
}

test "a driver of the gauge that stays sets out while the other's rail is waiting to come up" {
  line = Line.greyscar_threeways
  var world = World.inherited(1)
  expect world.order(:third_rail(line, :broad))
  pass(edit world, ticks_per_month)
  expect world.order(:take_up(line, :narrow)) and world.treasury.pounds == 399 + 61
  ordered = copy world

  pass_until(edit world, ticks_per_month, now => now.railway.trains_on_rail(line, :broad) > 0)
  id = world.railway.trains.find_where(train => train.is_on(line) and train.wheels == :broad)
    else panic("one has set out")
  expect ordered.railway.trains[id] == Train { wheels: :broad, town: :threeways }
  expect (world.now - ordered.now, world.cargo.at(:train(id)).size) == (10, 12)
  expect world.railway.section(line).work == some(:taking_up(:narrow))

  pass_until(edit world, ticks_per_month, now => now.railway.section(line).work is none)
  expect world.now - ordered.now == 89
  expect world.railway.section(line) == Section { track: Track { gauge: :broad } }
}

test "track that's cut off from every train is given one, and every crate is delivered" {
  set_time_limit(2m)
  var world = in_may(:pippin_lowmouth, :narrow)
  before = world
  expect (world.railway.trains.size, world.cargo.under_way()) == (27, 311)
  expect world.order(:take_up(:pippin_lowmouth, :broad))
  expect world.treasury.pounds == before.treasury.pounds + 66
  expect (survey.territory_count(world.plan), Survey.of(world.plan).carries) == (5, 66)
  expect world.railway.trains.size == 28
  expect news_since(before, world)[1..]
    == [:train_delivered(Platform { town: :kingsferry, gauge: :broad })]
  expect_all_to_arrive(edit world)
}
