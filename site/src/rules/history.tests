// The same orders give the same history as they did before the class ran the fleet.
import random
import ./calendar { ticks_per_year }
import ./country { Line, Platform, Town }
import ./fixtures { pass }
import ./gauge { Gauge }
import ./railway { Project }
import ./world { World }

// It changes with the place of any train or crate.
fn fingerprint(world: World) -> Int {
  var numbers: List<Int> = [world.treasury.pounds, world.cargo.delivered]
  for id, train in world.railway.trains {
    numbers.extend([train.platform().index(), train.run?.ticks else -1])
    numbers.append(world.cargo.at(:train(id)).map(crate => crate.id))
  }

  for platform in Platform.all() {
    numbers.append(world.cargo.at(:heap(platform)).map(crate => crate.id + platform.index()))
  }

  var print = 0
  for number in numbers { print = (print * 31 + number) % 1_000_000_007 }
  print
}

test "with no orders for the fleet, every train and crate moves as it always has" {
  set_time_limit(2m)
  var world = World.inherited(1), rng = random.new(7), prints: List<Int> = [fingerprint(world)]
  for year in 0..8 {
    for _ in 0..4 {
      (line, gauge) = (Line.all[rng.below(Line.all.size)], Gauge.all[rng.below(3)])
      projects = [Project.convert(line, gauge), :third_rail(line, gauge), :shed(line.end)]
      _ = world.order(projects[if year < 4 { 0 } else { rng.below(3) }])
      pass(edit world, ticks_per_year / 4)
    }

    prints.push(fingerprint(world))
  }

  expect prints == [
    984564566, 830189311, 259467032, 66928199, 508097751, 267268206, 133169384, 527531481,
    444514185,
  ]
}
