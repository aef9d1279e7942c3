// What a crate can do next from each platform, and what that costs.
import ./cheapest { Price }
import ./country { Line, Platform, Town, line_count, town_count }
import ./gauge { Gauge, Track }
import ./railway { Project, Railway, Section, has_begun, lets_in }

// Handling is priced in miles, so that freight can weigh it against distance.
pub const porters_price = 90
pub const shed_price = 50

pub type Move = ride(Line) | by_porters(to: Gauge) | through_shed(to: Gauge)

pub fn Move.price(self) -> Price {
  // The routes are only as right as these prices, which are README.md's.
  claim if self is :ride(line) { result == line.miles }
  claim if self is :by_porters(_) { result == 90 }
  claim if self is :through_shed(_) { result == 50 }

  match self {
    :ride(line) => line.miles
    :by_porters(_) => porters_price
    :through_shed(_) => shed_price
  }
}

// Whether a crate makes this move in a wagon.
pub fn Move.is_on_wheels(self) -> Bool { self is not :by_porters(_) }

pub data Step { from: Platform, move: Move }

pub fn Step.to(self) -> Platform {
  // A ride goes to the line's far end on the same wheels, and handling stays in the town.
  claim if @move is :ride(line) {
    result.gauge == @from.gauge
      and (@from.town != line.start or result.town == line.end)
      and (@from.town != line.end or result.town == line.start)
  }

  claim if @move is :by_porters(to) | :through_shed(to) {
    result.town == @from.town and result.gauge == to
  }

  match @move {
    :ride(line) => Platform { ..@from, town: line.other_end(@from.town) }
    :by_porters(gauge) | :through_shed(gauge) => Platform { ..@from, gauge }
  }
}

// Whether a crate could take this step on the railway as it stands. It shares no helper with
// `Layout.allows`, so that one slip can't change both.
pub spec fn Step.is_open_on(self, railway: Railway) -> Bool {
  Platform { town, gauge } = @from
  match @move {
    :ride(line) => {
      Section { track, work } = railway.sections[Int(line)]
      (town == line.start or town == line.end)
        and (track.gauge == gauge or track.third_rail == some(gauge))
        and lets_in(work, gauge)
    }
    :by_porters(to) => to != gauge and not railway.sheds[Int(town)]
    :through_shed(to) => to != gauge and railway.sheds[Int(town)]
  }
}

// The track and the sheds, with no trains. A closed line has no track.
pub type Layout { tracks: List<Track?>, sheds: List<Bool> }
  where tracks.size == line_count and sheds.size == town_count

pub fn Layout.track(self, line: Line) -> Track? { @tracks[Int(line)] }

pub fn Layout.has_shed(self, town: Town) -> Bool { @sheds[Int(town)] }

// What freight can use today.
pub fn Layout.open(railway: Railway) -> Layout {
  claim every line: Line {
    section = railway.section(line)
    result.track(line) == match section.work {
      some(:clearing(_) | :relaying(_, _)) => none
      some(:taking_up(_)) => some(section.intended())
      else => some(section.track)
    }
  }

  claim every town: Town { result.has_shed(town) == railway.has_shed(town) }
  claim every step: Step { result.allows(step) == step.is_open_on(railway) }

  Layout { tracks: railway.sections.map(section => section.open_track()), sheds: railway.sheds }
}

// What there will be once the gangs have finished.
pub fn Layout.planned(railway: Railway) -> Layout {
  claim result.is_plan_of(railway)

  Layout {
    tracks: railway.sections.map(section => some(section.finished_track())),
    sheds: railway.sheds,
  }
}

pub spec fn Layout.is_plan_of(self, railway: Railway) -> Bool {
  @sheds == railway.sheds
    and every line: Line { @track(line) == some(railway.section(line).intended()) }
}

// What there would be after one more project.
pub fn Layout.after(self, project: Project) -> Layout {
  var changed = self
  match project {
    :convert(line, gauge) => changed.tracks[Int(line)] = Track { gauge }
    :third_rail(line, gauge) => if edit changed.tracks[Int(line)] is some(track) {
      track.third_rail = gauge
    }
    :shed(town) => changed.sheds[Int(town)] = true
    :take_up(line, gauge) => if edit changed.tracks[Int(line)] is some(track) {
      track = track.without(gauge)
    }
  }

  changed
}

// Once a project is begun, the plan is the layout that its forecast was made from.
pub proof fn plan_is_as_forecast(
  project: Project,
  before: Railway,
  after: Railway,
  was: Layout,
  now: Layout,
) {
  require before.allows(project) and has_begun(project, before, after)
  require was.is_plan_of(before) and now.is_plan_of(after)
  claim now == was.after(project)

  forecast = was.after(project)
  prove every line: Line { now.track(line) == forecast.track(line) }
  prove every k in 0..line_count { now.track(Line.all[k]) == forecast.track(Line.all[k]) }
  prove now.tracks == forecast.tracks
  prove every k in 0..town_count { now.has_shed(Town.all[k]) == forecast.has_shed(Town.all[k]) }
}

pub fn Layout.allows(self, step: Step) -> Bool {
  Platform { town, gauge } = step.from
  match step.move {
    :ride(line) => line.touches(town) and @track(line) is some(track) and track.fits(gauge)
    :by_porters(to) => to != gauge and not @has_shed(town)
    :through_shed(to) => to != gauge and @has_shed(town)
  }
}

pub fn Layout.steps(self) -> List<Step> {
  claim every step: Step { result.has(step) == @allows(step) }

  var steps = List<Step>()
  for town in Town.all {
    for gauge in Gauge.all { steps.append(@steps_from(Platform { town, gauge })) }
  }

  steps
}

pub fn Layout.steps_from(self, from: Platform) -> List<Step> {
  claim every step: Step { result.has(step) == (step.from == from and @allows(step)) }

  every_move().map(move => Step { from, move }).filter(step => @allows(step))
}

fn every_move() -> List<Move> {
  claim every move: Move { result.has(move) }

  Line.all.map(line => Move.ride(line))
    + Gauge.all.map(gauge => Move.by_porters(gauge))
    + Gauge.all.map(gauge => Move.through_shed(gauge))
}

pub fn Layout.gauges_in(self, town: Town) -> List<Gauge> {
  Gauge.all.filter(gauge => @reaches(Platform { town, gauge }))
}

// Whether any line of this platform's gauge comes to its town.
pub fn Layout.reaches(self, platform: Platform) -> Bool {
  Line.all.any(line => @allows(Step { from: platform, move: :ride(line) }))
}
