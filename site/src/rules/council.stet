// What the class votes for when it's left to itself. It spreads whichever gauge has the most miles,
// and rebuilds the stranded trains that it comes to before it goes any further.
import ./country { Line, Platform }
import ./gauge { Gauge }
import ./survey { Survey }
import ./world { World }

// The class can't vote for a shed, or to buy or scrap.
pub type Motion = convert(Line, to: Gauge) | rebuild(Platform, to: Gauge)

// It's none if there's nothing left to do, or nothing but to wait for the gangs.
pub fn vote(world: World) -> Motion? {
  gauge = try Gauge.all.max_by(gauge => world.railway.miles_of(gauge))
  stranded = world.railway.trains.first_where(
    train => world.is_stranded(train) and world.plan.reaches(Platform { town: train.town, gauge })
  )
  if stranded is some(train) { return :rebuild(train.platform(), gauge) }

  if world.railway.sections.any(section => section.work is not none) { return none }
  lines = Line.all.filter(
    line => not world.railway.section(line).track.fits(gauge) and is_next_to(line, gauge, world)
  )
  :convert(try lines.min_by(line => Survey.of(world.plan.after(:convert(line, gauge))).cost), gauge)
}

// If there isn't the money yet, the class votes again next month.
pub fn hold_vote(edit world: World) {
  motion = vote(world) else return
  _ = match motion {
    :convert(line, gauge) => world.order(:convert(line, gauge))
    :rebuild(at, gauge) => world.order_fleet(:rebuild(at, gauge))
  }
}

fn is_next_to(line: Line, gauge: Gauge, world: World) -> Bool {
  [line.start, line.end].any(town => world.plan.reaches(Platform { town, gauge }))
}
