import ../rules/fixtures { aldmoor_standard, with_aldmoor_converted }
import ../rules/gauge { Gauge }
import ../rules/railway { Project }
import ./atlas
import ./look { ink }
import ./tracks

fn sketched(edit bustle: Bustle, world: World) -> Sketch {
  look = Look.at(world.now, 0.0, 1)
  bustle.update(world, look, 0.05)
  bustle.sketch(world, look)
}

test "there's one crate in the picture for each that's under way, whatever is being built" {
  var world = World.inherited(2), bustle = Bustle()
  _ = world.order(:shed(:threeways))
  _ = world.order(:convert(:aldmoor_marlow, :narrow))
  for _ in 0..400 {
    world.tick()
    expect sketched(edit bustle, world).shapes.count(shape => shape.form == :crate)
      == world.cargo.under_way()
  }
}

test "a coin is tossed for each crate that's delivered" {
  var world = World.inherited(2), bustle = Bustle()
  _ = sketched(edit bustle, world)
  before = world.cargo.delivered
  while world.cargo.delivered == before {
    world.tick()
    _ = sketched(edit bustle, world)
  }

  var coins = Sketch {}
  bustle.coins.draw(edit coins)
  expect coins.shapes.size == world.cargo.delivered - before
}

// Whether each of a running train's cars has rails under its wheels, as the track's shader paints
// them. One axle will do, since a car may be across the place that a gang has reached.
fn is_on_its_rails(id: Int, line: Line, bustle: Bustle, world: World) -> Bool {
  stretch = tracks.stretches(world.railway, world.plan)[Int(line)]
  consist = bustle.consists[id] else return false
  close_up = Look.at(world.now, 0.0, 0.1)
  consist.cars.all(car => {
    is_under_roof = [line.start, line.end].any(
      town => (car.center - atlas.site(town).station).length() < stations.radius
    )
    is_under_roof or [F32(-2), 2].any(axle => [F32(-0.5), 0.5].all(side => {
      wheel =
        car.center + car.heading * axle + car.heading.perpendicular() * side * consist.rail_spacing
      stretch.color_at(wheel, close_up) is some(color) and (color.g - ink.g).abs() < 0.01
    }))
  })
}

test "a narrow train keeps to its own rails while a broad one is laid beside them" {
  var world = World.inherited(1), bustle = Bustle(), seen = 0
  line = Line.greyscar_threeways
  expect world.order(:third_rail(line, :broad))
  for _ in 0..200 {
    world.tick()
    _ = sketched(edit bustle, world)
    for id, train in world.railway.trains {
      if not train.is_on(line) { continue }
      expect is_on_its_rails(id, line, bustle, world)
      seen += 1
    }
  }

  expect seen > 100
}

// These lines are of the three gauges. Each is given a third rail and is then converted.
test "no wagon is drawn off its rails, before, during or after any kind of work" {
  set_time_limit(5m)
  line = each(Line.greyscar_threeways, :threeways_aldmoor, :threeways_barleigh)
  third = each(Gauge.all.filter(gauge => gauge != line.first_gauge))
  var world = World.inherited(1), bustle = Bustle()
  for project in [Project.third_rail(line, third), :convert(line, each(Gauge.all))] {
    expect world.order(project)
    for _ in 0..400 {
      world.tick()
      bustle.update(world, Look.at(world.now, 0.5, 1), 0.05)
      for id, train in world.railway.trains {
        if train.run is some(run) { expect is_on_its_rails(id, run.line, bustle, world) }
      }
    }
  }
}

test "a scrapped train goes at once, and every other stays just where it was drawn" {
  var world = with_aldmoor_converted(), bustle = Bustle()
  for _ in 0..100 {
    world.tick()
    _ = sketched(edit bustle, world)
  }

  // There's a frame between the two orders, or there isn't.
  var expected = bustle.consists.map(consist => consist?.cars)
  has_frame = each(true, false)
  for _ in 0..2 {
    expect world.order_fleet(:scrap(aldmoor_standard))
    some(:scrapped(_, id)) = world.news.last()?.event else panic("it's not in the news")
    expect expected.remove(id) is not none and id < expected.size
    if has_frame { _ = sketched(edit bustle, world) }
  }

  expect sketched(edit bustle, world).shapes.count(shape => shape.form == :crate)
    == world.cargo.under_way()
  expect bustle.consists.map(consist => consist?.cars) == expected
}

test "a train that's bought or rebuilt is in a siding at once, even if no tick passes" {
  var world = with_aldmoor_converted(), bustle = Bustle()
  _ = sketched(edit bustle, world)
  expect world.order_fleet(:rebuild(aldmoor_standard, :broad))
  expect world.order_fleet(:scrap(aldmoor_standard))
  _ = sketched(edit bustle, world)
  expect every id, train in world.railway.trains {
    train.rebuild is none or bustle.consists[id] is not none
  }

  (world, bustle) = (World.inherited(1), Bustle())
  expect world.order_fleet(:buy(aldmoor_standard))
  _ = sketched(edit bustle, world)
  expect bustle.consists[26] is not none
}
