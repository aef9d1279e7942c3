// What the class votes for when it's left to itself. It spreads whichever gauge has the most miles,
// and puts up a shed where a fleet has been stranded. Lone trains are left until the end.
import ./country { Line, Platform, Town }
import ./gauge { Gauge }
import ./railway { Project }
import ./survey { Survey }
import ./world { World }

const fleet_size = 3

// It's none while the gangs are busy, or if there's nothing left to do.
pub fn vote(world: World) -> Project? {
  if world.railway.sections.any(section => section.work is not none) { return none }
  worst = try Town.all.max_by(town => world.stranded_in(town))
  if world.stranded_in(worst) >= fleet_size { return :shed(worst) }

  gauge = try Gauge.all.max_by(gauge => world.railway.miles_of(gauge))
  conversions = Line.all
    .filter(
      line => not world.railway.section(line).track.fits(gauge) and is_next_to(line, gauge, world)
    )
    .map(line => Project.convert(line, gauge))
  best = conversions.min_by(project => Survey.of(world.plan.after(project)).cost)
  if best is none and world.stranded_in(worst) > 0 { :shed(worst) } else { best }
}

fn is_next_to(line: Line, gauge: Gauge, world: World) -> Bool {
  [line.start, line.end].any(town => world.plan.reaches(Platform { town, gauge }))
}
