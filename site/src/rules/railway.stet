// The track and the trains on it. Other modules can only change a Railway through its methods, here
// and in railway/, so its claims hold whatever they ask for.
import json { Json }
import ./calendar
import ./country { Line, Platform, Town, line_count, town_count }
import ./gauge { Gauge, Track }

part railway/sections, railway/trains, railway/works

pub type Railway {
  pub readonly sections: List<Section>,
  pub readonly sheds: List<Bool>,
  pub readonly trains: List<Train> = [],
} where sections.size == line_count and sheds.size == town_count
  // No wagon is ever on track of the wrong width, or on a line whose rails are being moved.
  claim every train in @trains { has_rails_under(train, @sections) }
  // A third rail never takes the place of one that's in use.
  claim every section in @sections {
    if section.work is some(:adding_rail(_, _)) { section.track.third_rail is none }
  }
  // A third rail is for a second gauge, and a gang is somewhere between its start and its finish.
  claim every section in @sections {
    section.track.third_rail != some(section.track.gauge) and match section.work {
      some(:relaying(_, ticks)) => 0 <= ticks <= work_ticks
      some(:adding_rail(gauge, ticks)) => 0 <= ticks <= work_ticks and gauge != section.track.gauge
      else => true
    }
  }
  // A line's last track is never taken up.
  claim every section in @sections {
    if section.work is some(:taking_up(gauge)) { section.track.can_spare(gauge) }
  }
  // Trains that share a line are going the same way, so they never meet head-on.
  // allow(slow-guard): a game gains at most a few trains for each conversion that it pays for.
  claim every one in @trains {
    every other in @trains {
      if one.run is some(run) and other.is_on(run.line) { one.town == other.town }
    }
  }
  claim every train in @trains {
    if train.run is some(run) {
      run.line.touches(train.town) and 0 <= run.ticks < run_ticks(run.line)
    }
  }
  claim every train in @trains {
    if train.rebuild is some(ticks) { train.run is none and 0 <= ticks < rebuild_ticks }
  }
  // No method makes a train jump or vanish, including one that's added later. The class's own
  // orders say below just what they do.
  claim every pub method except [begin_rebuild, scrap] { moves_trains_lawfully(old self, self) }
  // None takes up a rail from under a train, and only `begin` decides what a line will become.
  claim every pub method { spares_lines_in_use(old self, self) }
  claim every pub method except [begin] { keeps_to_the_plan(old self, self) }

// The reader tests those claims, and refuses a railway that breaks one.
pub Railway is Json

spec fn has_rails_under(train: Train, sections: [Section]) -> Bool {
  run = train.run else return true
  section = sections.get(Int(run.line)) else return false
  (section.track.gauge == train.wheels or section.track.third_rail == some(train.wheels))
    and section.work is not some(:relaying(_, _))
}

pub fn Railway.new() -> Railway {
  Railway {
    sections: Line.all.map(line => Section { track: Track { gauge: line.first_gauge } }),
    sheds: List.filled(town_count, false),
  }
}

pub fn Railway.section(self, line: Line) -> Section { @sections[Int(line)] }

pub fn Railway.has_shed(self, town: Town) -> Bool { @sheds[Int(town)] }

pub fn Railway.trains_on_rail(self, line: Line, gauge: Gauge) -> Int {
  @trains.count(train => train.is_on_rail(line, gauge))
}

pub fn Railway.miles_of(self, gauge: Gauge) -> Int {
  Line.all.filter(line => @section(line).track.fits(gauge)).sum(line => line.miles)
}
