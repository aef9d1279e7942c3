// What a crate can do next from each platform, and what that costs.
import ./cheapest { Price }
import ./country { Line, Platform, Town, line_count, town_count }
import ./gauge { Gauge, Track }
import ./railway { Project, Railway, Section }

// Handling is priced in miles, so that freight can weigh it against distance.
pub const porters_price = 90
pub const shed_price = 50

pub type Move = ride(Line) | by_porters(to: Gauge) | through_shed(to: Gauge)

pub fn Move.price(self) -> Price {
  match self {
    :ride(line) => line.miles
    :by_porters(_) => porters_price
    :through_shed(_) => shed_price
  }
}

// Whether a crate makes this move in a wagon.
pub fn Move.is_on_wheels(self) -> Bool { self is not :by_porters(_) }

pub data Step { from: Platform, move: Move }

pub fn Step.to(self) -> Platform {
  match @move {
    :ride(line) => Platform { ..@from, town: line.other_end(@from.town) }
    :by_porters(gauge) | :through_shed(gauge) => Platform { ..@from, gauge }
  }
}

// The track and the sheds, with no trains. A closed line has no track.
pub type Layout { tracks: List<Track?>, sheds: List<Bool> }
  where tracks.size == line_count and sheds.size == town_count

pub fn Layout.track(self, line: Line) -> Track? { @tracks[Int(line)] }

pub fn Layout.has_shed(self, town: Town) -> Bool { @sheds[Int(town)] }

// What freight can use today.
pub fn Layout.open(railway: Railway) -> Layout {
  claim every line: Line {
    section = railway.section(line)
    result.track(line) == if section.is_closed() { none } else { some(section.track) }
  }

  claim every town: Town { result.has_shed(town) == railway.has_shed(town) }

  Layout {
    tracks: railway.sections.map(section => if section.is_closed() { none } else { section.track }),
    sheds: railway.sheds,
  }
}

// What there will be once the gangs have finished.
pub fn Layout.planned(railway: Railway) -> Layout {
  Layout {
    tracks: railway.sections.map(section => some(finished_track(section))),
    sheds: railway.sheds,
  }
}

fn finished_track(section: Section) -> Track {
  match section.work {
    none => section.track
    some(:clearing(gauge) | :relaying(gauge, _)) => Track { gauge }
    some(:adding_rail(gauge, _)) => Track { ..section.track, third_rail: gauge }
  }
}

pub fn Layout.of_one_gauge() -> Layout {
  Layout {
    tracks: List.filled(line_count, some(Track { gauge: :standard })),
    sheds: List.filled(town_count, false),
  }
}

// What there would be after one more project.
pub fn Layout.after(self, project: Project) -> Layout {
  var changed = self
  match project {
    :convert(line, gauge) => changed.tracks[Int(line)] = Track { gauge }
    :third_rail(line, gauge) => if edit changed.tracks[Int(line)] is some(track) {
      track.third_rail = gauge
    }
    :shed(town) => changed.sheds[Int(town)] = true
  }

  changed
}

pub fn Layout.allows(self, step: Step) -> Bool {
  Platform { town, gauge } = step.from
  match step.move {
    :ride(line) => line.touches(town) and @track(line) is some(track) and track.fits(gauge)
    :by_porters(to) => to != gauge and not @has_shed(town)
    :through_shed(to) => to != gauge and @has_shed(town)
  }
}

pub fn Layout.steps(self) -> List<Step> {
  claim every step: Step { result.has(step) == @allows(step) }

  var steps = List<Step>()
  for town in Town.all {
    for gauge in Gauge.all { steps.append(@steps_from(Platform { town, gauge })) }
  }

  steps
}

pub fn Layout.steps_from(self, from: Platform) -> List<Step> {
  claim every step: Step { result.has(step) == (step.from == from and @allows(step)) }

  every_move().map(move => Step { from, move }).filter(step => @allows(step))
}

fn every_move() -> List<Move> {
  claim every move: Move { result.has(move) }

  Line.all.map(line => Move.ride(line))
    + Gauge.all.map(gauge => Move.by_porters(gauge))
    + Gauge.all.map(gauge => Move.through_shed(gauge))
}

// Whether any line of this platform's gauge comes to its town.
pub fn Layout.reaches(self, platform: Platform) -> Bool {
  Line.all.any(line => @allows(Step { from: platform, move: :ride(line) }))
}
