// The projects that can be ordered, and how the gangs carry them out.
part of railway

pub type Project =
  | convert(line: Line, to: Gauge)
  | third_rail(line: Line, gauge: Gauge)
  | shed(Town)
  | take_up(line: Line, gauge: Gauge)

pub Project is Json

pub spec fn keeps_to_the_plan(before: Railway, after: Railway) -> Bool {
  after.sheds == before.sheds and every line: Line {
    after.section(line).intended() == before.section(line).intended()
  }
}

// A line that has a train on it afterward isn't being relaid. If it was closed for a conversion, it
// still is, and has lost no rail. An open one may have lost a rail, but not that train's.
pub spec fn spares_lines_in_use(before: Railway, after: Railway) -> Bool {
  every train in after.trains {
    if train.run is some(run) {
      (was, now) = (before.section(run.line), after.section(run.line))
      has_every_rail = now.track.gauge == was.track.gauge
        and (was.track.third_rail is none or now.track.third_rail == was.track.third_rail)
      has_own_rail = was.track.fits(train.wheels) and now.track == Track { gauge: train.wheels }
      now.work is not some(:relaying(_, _))
        and if was.is_closed() {
          now.is_closed() and has_every_rail
        } else {
          has_every_rail or has_own_rail
        }
    }
  }
}

// Just this project has been begun, on the line and in the gauge that it names. No rail has moved.
pub spec fn has_begun(project: Project, before: Railway, after: Railway) -> Bool {
  after.trains == before.trains
    and (every town: Town {
      after.has_shed(town) == (before.has_shed(town) or project == :shed(town))
    })
    and every line: Line {
      after.section(line).track == before.section(line).track
        and after.section(line).work == match project {
          :convert(chosen, to) if chosen == line => some(Work.clearing(to))
          :third_rail(chosen, gauge) if chosen == line => some(Work.adding_rail(gauge, 0))
          :take_up(chosen, gauge) if chosen == line => some(Work.taking_up(gauge))
          else => before.section(line).work
        }
    }
}

// The line is left with just its other gauge, or if a train is running on this rail, the rail waits
// for it. No other line has changed, and no train has, though there may be new ones.
pub spec fn has_taken_up(line: Line, gauge: Gauge, before: Railway, after: Railway) -> Bool {
  (was, now) = (before.section(line).track, after.section(line))
  is_in_use = any train in before.trains { train.is_on(line) and train.wheels == gauge }
  is_plain = now.track.third_rail is none and now.track.gauge != gauge and was.fits(now.track.gauge)
  (if is_in_use {
    now == Section { track: was, work: :taking_up(gauge) }
  } else {
    is_plain and now.work is none
  })
    and after.sheds == before.sheds
    and (every other: Line {
      other == line or after.section(other) == before.section(other)
    })
    and every id, train in before.trains { after.trains.get(id) == some(train) }
}

// A line has one job on it at a time, and a project has to change something.
pub fn Railway.allows(self, project: Project) -> Bool {
  // No order cuts short one that's been paid for, and any idle line can be given any other gauge.
  claim if project is :convert(line, _) | :third_rail(line, _) | :take_up(line, _) and result {
    @section(line).work is none
  }

  claim if project is :convert(line, to) and @section(line).work is none {
    result == (@section(line).track.gauge != to or @section(line).track.third_rail is not none)
  }

  claim if project is :take_up(line, gauge) and @section(line).work is none {
    track = @section(line).track
    result == (track.third_rail is some(third) and (gauge == third or gauge == track.gauge))
  }

  match project {
    :convert(line, to) => @section(line).work is none
      and @section(line).track != Track { gauge: to }
    :third_rail(line, gauge) => {
      Section { track, work } = @section(line)
      work is none and track.third_rail is none and track.gauge != gauge
    }
    :shed(town) => not @has_shed(town)
    :take_up(line, gauge) => @section(line).work is none and @section(line).track.can_spare(gauge)
  }
}

// The projects that the class is offered on a line, in the order of its card. They're all that are
// allowed, but for converting a mixed line to one of its own two gauges. Taking up the other rail
// leaves the same track, without the closure or the cost. The rules still allow that conversion,
// since a game that was kept before a rail could be taken up may have one under way.
pub fn Railway.offers(self, line: Line) -> List<Project> {
  other_gauges = Gauge.all.filter(gauge => not @section(line).track.fits(gauge))
  projects = Gauge.all.map(gauge => Project.take_up(line, gauge))
    + other_gauges.map(gauge => Project.convert(line, gauge))
    + Gauge.all.map(gauge => Project.third_rail(line, gauge))
  projects.filter(project => @allows(project))
}

// Returns whether the project was begun. No rail moves yet.
pub fn Railway.begin(edit self, project: Project) -> Bool {
  claim result == old @allows(project)
  claim if not result { identical(self, old self) }
  claim if result { has_begun(project, old self, self) }
  claim every line: Line { @section(line).track == (old self).section(line).track }
  claim @trains == old @trains

  if not @allows(project) { return false }
  match project {
    :convert(line, to) => @sections[Int(line)].work = :clearing(to)
    :third_rail(line, gauge) => @sections[Int(line)].work = :adding_rail(gauge, 0)
    :shed(town) => @sheds[Int(town)] = true
    :take_up(line, gauge) => @sections[Int(line)].work = :taking_up(gauge)
  }

  true
}

// Gives the gangs on a line one tick, and returns the project if that finished it.
pub fn Railway.work_on(edit self, line: Line) -> Project? {
  spec before = old @section(line)
  spec is_in_use = any train in old @trains { train.is_on(line) }

  // A line is converted only after its last wagon has left, and the gangs start as soon as it has.
  claim if is_in_use and before.work is not some(:taking_up(_)) {
    every gauge: Gauge {
      if before.track.fits(gauge) { @section(line).track.fits(gauge) }
    }
  }

  claim if before.work is some(:clearing(_)) { @section(line).is_torn_up() == not is_in_use }
  claim if result is some(:convert(_, to)) {
    not is_in_use and @section(line) == Section { track: Track { gauge: to } }
  }

  // A rail waits for the trains that are running on it, and for nothing else.
  claim if before.work is some(:taking_up(gauge)) {
    (result is none) == any train in old @trains { train.is_on(line) and train.wheels == gauge }
  }

  // The rails only move as a project is finished, and then the line opens with what was ordered.
  claim if result is none {
    @section(line).track == before.track
      and @section(line).is_closed() == before.is_closed()
      and (@section(line).work is none) == (before.work is none)
  } else {
    @section(line) == Section { track: before.intended() }
  }

  claim every other: Line {
    other == line or @section(other) == (old self).section(other)
  }

  claim @trains == old @trains

  edit section = @sections[Int(line)]
  match try section.work {
    :clearing(to) => if not @trains.any(train => train.is_on(line)) {
      section.work = :relaying(to, 0)
    }
    :relaying(to, ticks) if ticks < work_ticks => section.work = :relaying(to, ticks + 1)
    :adding_rail(gauge, ticks) if ticks < work_ticks =>
      section.work = :adding_rail(gauge, ticks + 1)
    :relaying(to, _) => {
      section.finish_work()
      return :convert(line, to)
    }
    :adding_rail(gauge, _) => {
      section.finish_work()
      return :third_rail(line, gauge)
    }
    :taking_up(gauge) => if not @trains.any(train => train.is_on_rail(line, gauge)) {
      section.finish_work()
      return :take_up(line, gauge)
    }
  }

  none
}
