// Things for the class to try, each with what really happened.
import json { Json }
import ./country { Line, Platform, Town }
import ./gauge { Gauge }
import ./layout { Step }
import ./survey { Survey }
import ./waybill { Waybill }
import ./world { World }

pub table Lesson | assignment: Str {
  follow         | "Follow a crate across a border"
  convert        | "Convert a line"
  third_rail     | "Lay a third rail"
  shed           | "Open a shed that changes wheels"
  strand         | "Leave three trains with nowhere to go"
  cut_carries    | "Cut the carries to 10 in 100"
  unite          | "Run one gauge over every line"
  rebuild        | "Rebuild a stranded train"
}

pub Lesson is Json

pub fn Lesson.history(self) -> Str {
  match self {
    :follow => "At Gloucester in the 1840s, everything between Bristol and Birmingham was moved by hand from one gauge to the other."
    :convert => "The Great Western converted the last of its broad gauge over one weekend in May 1892, with about 4,000 men."
    :third_rail => "A third rail brought standard-gauge trains into Paddington in 1861. The two gauges shared it for thirty years."
    :shed => "Wagons still have their wheels changed at Brest, where Europe's standard gauge meets the broader Russian one."
    :strand => "In 1892, miles of temporary sidings were laid at Swindon for engines and wagons that had nowhere left to run."
    :cut_carries => "Britain's Gauge Act of 1846 set one width for most new passenger lines, but left the old ones as they were."
    :unite => "Over two days in 1886, the railroads of the American South moved one rail three inches on some 11,500 miles of track."
    :rebuild => "The Great Western built many of its last broad-gauge engines and coaches so that they could be converted."
  }
}

// `waybill` is the route that the class is looking at, if any.
pub fn Lesson.is_done(self, world: World, survey: Survey, waybill: Waybill?) -> Bool {
  // The country is united just when freight could ride every line today, on the same wheels.
  claim if self == :unite {
    result == any gauge: Gauge {
      every line: Line {
        Step { from: Platform { town: line.start, gauge }, move: :ride(line) }.is_open_on(
          world.railway
        )
      }
    }
  }

  prove every gauge: Gauge, line: Line {
    step = Step { from: Platform { town: line.start, gauge }, move: :ride(line) }
    step.is_open_on(world.railway) == world.railway.section(line).is_open_to(gauge)
  }

  match self {
    :follow => waybill is some(route) and route.handling > 0
    :convert => world.news.any(news => news.event is :finished(:convert(_, _)))
    :third_rail => world.news.any(news => news.event is :finished(:third_rail(_, _)))
    :shed => world.railway.sheds.has(true)
    :strand => world.railway.trains.count(train => world.is_stranded(train)) >= 3
    :cut_carries => survey.carries <= 10
    :unite =>
      Gauge.all.any(gauge => Line.all.all(line => world.railway.section(line).is_open_to(gauge)))
    :rebuild => world.news.any(news => news.event is :rebuilt(_))
  }
}

test "no lesson is done at the start, and no one shed is enough to cut the carries" {
  world = World.inherited(1)
  survey = Survey.of(world.plan)
  expect Town.all.all(town => Survey.of(world.plan.after(:shed(town))).carries > 10)
  expect not Lesson.all.any(
    lesson => lesson.is_done(world, survey, Waybill.of(world.routes, :skarn, :wendle))
  )
}
