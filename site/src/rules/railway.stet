// The track and the trains on it. Other modules can only change a Railway through these methods, so
// its claims hold whatever they ask for.
import json { Json }
import ./calendar
import ./country { Line, Platform, Town, line_count, town_count }
import ./gauge { Gauge, Track }

// How long a whole train takes to pass one spot.
const train_ticks = 20

// A run lasts until the train's last wagon is off the line.
pub fn run_ticks(line: Line) -> Int { line.miles * 3 / 2 + train_ticks }

// A train follows another no closer than this.
const headway_ticks = train_ticks + 5

// How long the gangs take over a line.
pub const work_ticks = 140

pub const rebuild_ticks = calendar.ticks_per_month

// A conversion first closes the line and waits for it to clear, and then relays it. A third rail
// goes in between trains. A rail that's to be taken up waits only for the trains that are running
// on it, and takes no more.
pub type Work =
  | clearing(to: Gauge)
  | relaying(to: Gauge, ticks: Int)
  | adding_rail(gauge: Gauge, ticks: Int)
  | taking_up(gauge: Gauge)

pub Work is Json

pub data Section is Json { track: Track, work: Work? = none }

pub fn Section.is_closed(self) -> Bool { @work is some(:clearing(_) | :relaying(_, _)) }

pub fn Section.is_torn_up(self) -> Bool { @work is some(:relaying(_, _)) }

// Whether the work on a line, if there is any, lets a train with these wheels enter it.
pub spec fn lets_in(work: Work?, wheels: Gauge) -> Bool {
  match work {
    none | some(:adding_rail(_, _)) => true
    some(:taking_up(gauge)) => gauge != wheels
    some(:clearing(_) | :relaying(_, _)) => false
  }
}

// The track that a train may set out on.
pub fn Section.open_track(self) -> Track? {
  if @work is some(:taking_up(gauge)) { return @track.without(gauge) }
  if @is_closed() { none } else { @track }
}

pub fn Section.is_open_to(self, wheels: Gauge) -> Bool {
  claim result == (@track.fits(wheels) and lets_in(@work, wheels))

  @track.fits(wheels) and not @is_closed() and @work != some(:taking_up(wheels))
}

pub data Run is Json { line: Line, ticks: Int = 0 }

// A train is an engine and three wagons, which stay coupled. It stands in `town`, or if it has a
// run, it's on its way there. While it's being rebuilt, `rebuild` is the ticks of work that have
// been done, and `wheels` are already the new ones.
pub data Train is Json { wheels: Gauge, town: Town, run: Run? = none, rebuild: Int? = none }

pub fn Train.platform(self) -> Platform { Platform { town: @town, gauge: @wheels } }

// It stands in its town, and isn't being rebuilt.
pub fn Train.is_at_hand(self) -> Bool { @run is none and @rebuild is none }

pub fn Train.is_on(self, line: Line) -> Bool { @run is some(run) and run.line == line }

fn Train.is_on_rail(self, line: Line, gauge: Gauge) -> Bool { @is_on(line) and @wheels == gauge }

pub type Railway {
  pub readonly sections: List<Section>,
  pub readonly sheds: List<Bool>,
  pub readonly trains: List<Train> = [],
} where sections.size == line_count and sheds.size == town_count
  // No wagon is ever on track of the wrong width, or on a line whose rails are being moved.
  claim every train in @trains { has_rails_under(train, @sections) }
  // A third rail never takes the place of one that's in use.
  claim every section in @sections {
    if section.work is some(:adding_rail(_, _)) { section.track.third_rail is none }
  }
  // A third rail is for a second gauge, and a gang is somewhere between its start and its finish.
  claim every section in @sections {
    section.track.third_rail != some(section.track.gauge) and match section.work {
      some(:relaying(_, ticks)) => 0 <= ticks <= work_ticks
      some(:adding_rail(gauge, ticks)) => 0 <= ticks <= work_ticks and gauge != section.track.gauge
      else => true
    }
  }
  // A line's last track is never taken up.
  claim every section in @sections {
    if section.work is some(:taking_up(gauge)) { section.track.can_spare(gauge) }
  }
  // Trains that share a line are going the same way, so they never meet head-on.
  // allow(slow-guard): a game gains at most a few trains for each conversion that it pays for.
  claim every one in @trains {
    every other in @trains {
      if one.run is some(run) and other.is_on(run.line) { one.town == other.town }
    }
  }
  claim every train in @trains {
    if train.run is some(run) {
      run.line.touches(train.town) and 0 <= run.ticks < run_ticks(run.line)
    }
  }
  claim every train in @trains {
    if train.rebuild is some(ticks) { train.run is none and 0 <= ticks < rebuild_ticks }
  }
  // No method makes a train jump or vanish, including one that's added later. The class's own
  // orders say below just what they do.
  claim every pub method except [begin_rebuild, scrap] { moves_trains_lawfully(old self, self) }
  // None takes up a rail from under a train, and only `begin` decides what a line will become.
  claim every pub method { spares_lines_in_use(old self, self) }
  claim every pub method except [begin] { keeps_to_the_plan(old self, self) }

// The reader tests those claims, and refuses a railway that breaks one.
pub Railway is Json

spec fn has_rails_under(train: Train, sections: [Section]) -> Bool {
  run = train.run else return true
  section = sections.get(Int(run.line)) else return false
  (section.track.gauge == train.wheels or section.track.third_rail == some(train.wheels))
    and section.work is not some(:relaying(_, _))
}

pub fn Railway.new() -> Railway {
  Railway {
    sections: Line.all.map(line => Section { track: Track { gauge: line.first_gauge } }),
    sheds: List.filled(town_count, false),
  }
}

pub fn Railway.section(self, line: Line) -> Section { @sections[Int(line)] }

pub fn Railway.has_shed(self, town: Town) -> Bool { @sheds[Int(town)] }

pub fn Railway.trains_on_rail(self, line: Line, gauge: Gauge) -> Int {
  @trains.count(train => train.is_on_rail(line, gauge))
}

pub fn Railway.miles_of(self, gauge: Gauge) -> Int {
  Line.all.filter(line => @section(line).track.fits(gauge)).sum(line => line.miles)
}

// ## Trains

// The train is one tick further along its line, and is off it only if that was the run's last.
pub spec fn has_rolled(before: Train, after: Train) -> Bool {
  run = before.run else return false
  after.platform() == before.platform() and after.rebuild is none and match after.run {
    some(next) => next.line == run.line and next.ticks == run.ticks + 1
    none => run.ticks + 1 == run_ticks(run.line)
  }
}

// The train stood at one end of an open line, and is now at the very start of a run to the other.
pub spec fn has_set_off(before: Train, after: Train, railway: Railway) -> Bool {
  some(Run { line, ticks: 0 }) = after.run else return false
  before.run is none
    and before.rebuild is none
    and after.rebuild is none
    and after.wheels == before.wheels
    and [(line.start, line.end), (line.end, line.start)].has((before.town, after.town))
    and lets_in(railway.section(line).work, before.wheels)
}

// The train has stood still in a town that has a shed, and only its wheels may differ.
pub spec fn has_been_in_shed(before: Train, after: Train, railway: Railway) -> Bool {
  before.run is none
    and before.rebuild is none
    and railway.has_shed(before.town)
    and after == Train { ..before, wheels: after.wheels }
}

// The train's rebuild is one tick further on, and is over only if that made a month of 160.
pub spec fn has_been_worked_on(before: Train, after: Train) -> Bool {
  ticks = before.rebuild else return false
  (after.wheels, after.town, after.run) == (before.wheels, before.town, before.run)
    and match after.rebuild {
      some(next) => next == ticks + 1
      none => ticks + 1 == 160
    }
}

// Those are all that can happen to a train unless it's ordered, and a new one starts in a town.
pub spec fn moves_trains_lawfully(before: Railway, after: Railway) -> Bool {
  after.trains.size >= before.trains.size and every id in 0..after.trains.size {
    now = after.trains[id]
    match before.trains.get(id) {
      none => now.run is none and now.rebuild is none
      some(was) => now == was
        or has_rolled(was, now)
        or has_set_off(was, now, before)
        or has_been_in_shed(was, now, before)
        or has_been_worked_on(was, now)
    }
  }
}

// If two trains share a line, there's more than a train's length from one's front to the other's.
// `owed` is a tick that the second has still to roll.
pub spec fn are_apart(one: Train, other: Train, owed: Int) -> Bool {
  (some(a), some(b)) = (one.run, other.run) else return true
  a.line != b.line or (a.ticks - (b.ticks + owed)).abs() > train_ticks
}

pub spec fn keep_their_distance(trains: [Train]) -> Bool {
  every one in 0..trains.size {
    every other in 0..trains.size { one == other or are_apart(trains[one], trains[other], 0) }
  }
}

// The last wagon of each train on this line has left the station.
pub spec fn has_room_behind(trains: [Train], line: Line) -> Bool {
  every train in trains {
    if train.run is some(ahead) and ahead.line == line { ahead.ticks > train_ticks }
  }
}

pub spec fn changes_only_train(id: Int, before: Railway, after: Railway) -> Bool {
  after.sections == before.sections
    and after.sheds == before.sheds
    and after.trains.size == before.trains.size
    and every other in 0..after.trains.size {
      other == id or after.trains[other] == before.trains[other]
    }
}

pub fn Railway.is_spaced_out(self) -> Bool {
  claim result == keep_their_distance(@trains)

  every one, first in @trains {
    every other, second in @trains { one == other or not first.is_close_to(second) }
  }
}

fn Train.is_close_to(self, other: Train) -> Bool {
  (some(a), some(b)) = (@run, other.run) else return false
  a.line == b.line and (a.ticks - b.ticks).abs() <= train_ticks
}

pub fn Railway.add_train(edit self, at: Platform) {
  claim @trains == old @trains + [Train { wheels: at.gauge, town: at.town }]
  claim @sections == old @sections and @sheds == old @sheds

  @trains.push(Train { wheels: at.gauge, town: at.town })
}

// Every line is a single track, so a train waits for any that's coming the other way.
pub fn Railway.can_depart(self, train: Train, line: Line) -> Bool {
  // Only a conversion, a rebuild or the loss of its own rail holds a train back from an empty line
  // of its own width.
  claim if train.is_at_hand() and (line.start == train.town or line.end == train.town) {
    Section { track, work } = @section(line)
    is_free = lets_in(work, train.wheels) and every other in @trains { not other.is_on(line) }
    if is_free and (track.gauge == train.wheels or track.third_rail == some(train.wheels)) {
      result
    }
  }

  // While the other gauge's rail waits to come up, a train has only the usual traffic to wait for.
  claim if @section(line).work is some(:taking_up(gauge)) and gauge != train.wheels {
    is_ready = train.is_at_hand() and line.touches(train.town)
    is_clear = every other in @trains { not other.blocks(line, train.town) }
    result == (is_ready and is_clear and @section(line).track.fits(train.wheels))
  }

  train.is_at_hand()
    and line.touches(train.town)
    and @section(line).is_open_to(train.wheels)
    and not @trains.any(other => other.blocks(line, train.town))
}

fn Train.blocks(self, line: Line, entrance: Town) -> Bool {
  @run is some(run) and run.line == line and (@town == entrance or run.ticks < headway_ticks)
}

// Returns whether the train set off.
pub fn Railway.depart(edit self, id: Size, line: Line) -> Bool {
  require id < @trains.size
  claim result == old @can_depart(@trains[id], line)
  claim if result {
    @trains[id].is_on(line) and has_set_off((old @trains)[id], @trains[id], old self)
  }

  // It doesn't run into the back of a train whose last wagon is still leaving the station.
  claim if result { has_room_behind(old @trains, line) }

  claim if not result { identical(self, old self) }
  claim changes_only_train(id, old self, self) and @trains[id].wheels == (old @trains)[id].wheels

  train = @trains[id]
  if not @can_depart(train, line) { return false }
  @trains[id] = Train { ..train, town: line.other_end(train.town), run: Run { line } }
  true
}

// Moves a train on by one tick, and returns whether that brought it in.
pub fn Railway.roll(edit self, id: Size) -> Bool {
  require id < @trains.size
  claim changes_only_train(id, old self, self) and @trains[id].wheels == (old @trains)[id].wheels

  spec was = (old @trains)[id]
  claim if was.run is none { @trains[id] == was } else { has_rolled(was, @trains[id]) }
  claim result == (was.run is not none and @trains[id].run is none)

  // A train can't slip off a line early, to let the gangs in.
  claim if (old @trains)[id].run is some(before) {
    @trains[id].is_on(before.line) == (before.ticks + 1 < run_ticks(before.line))
  }

  run = @trains[id].run else return false
  has_arrived = run.ticks >= run_ticks(run.line) - 1
  @trains[id].run = if has_arrived { none } else { Run { ..run, ticks: run.ticks + 1 } }
  has_arrived
}

// Returns whether the wheels were changed.
pub fn Railway.change_wheels(edit self, id: Size, to: Gauge) -> Bool {
  require id < @trains.size
  claim result == old (@trains[id].is_at_hand() and @has_shed(@trains[id].town))
  claim if result { @trains[id] == Train { ..(old @trains)[id], wheels: to } }
  claim if not result { identical(self, old self) }
  claim changes_only_train(id, old self, self)

  if not @trains[id].is_at_hand() or not @has_shed(@trains[id].town) { return false }
  @trains[id].wheels = to
  true
}

pub fn Railway.begin_rebuild(edit self, id: Size, to: Gauge) {
  require id < @trains.size and @trains[id].is_at_hand()
  claim @trains[id] == Train { wheels: to, town: (old @trains)[id].town, rebuild: 0 }
  claim changes_only_train(id, old self, self)

  @trains[id] = Train { ..@trains[id], wheels: to, rebuild: 0 }
}

// Gives a train's rebuild one tick, and returns whether that finished it.
pub fn Railway.work_on_train(edit self, id: Size) -> Bool {
  require id < @trains.size
  spec was = (old @trains)[id]
  claim changes_only_train(id, old self, self)
  claim if was.rebuild is none { @trains[id] == was } else { has_been_worked_on(was, @trains[id]) }
  claim result == (was.rebuild is not none and @trains[id].rebuild is none)

  ticks = @trains[id].rebuild else return false
  is_finished = ticks + 1 == rebuild_ticks
  @trains[id].rebuild = if is_finished { none } else { ticks + 1 }
  is_finished
}

// A train's id is its place in the list, so each later one's goes down by one.
pub fn Railway.scrap(edit self, id: Size) {
  require id < @trains.size and @trains[id].is_at_hand()
  claim @trains == (old @trains).without(id)
  claim @sections == old @sections and @sheds == old @sheds

  _ = @trains.remove(id)
}

// ## Works

pub type Project =
  | convert(line: Line, to: Gauge)
  | third_rail(line: Line, gauge: Gauge)
  | shed(Town)
  | take_up(line: Line, gauge: Gauge)

pub Project is Json

// The track that a line will have when its gang has finished.
pub spec fn Section.intended(self) -> Track {
  match @work {
    none => @track
    some(:clearing(gauge) | :relaying(gauge, _)) => Track { gauge, third_rail: none }
    some(:adding_rail(gauge, _)) => Track { gauge: @track.gauge, third_rail: gauge }
    some(:taking_up(gauge)) => @track.without(gauge)
  }
}

pub spec fn keeps_to_the_plan(before: Railway, after: Railway) -> Bool {
  after.sheds == before.sheds and every line: Line {
    after.section(line).intended() == before.section(line).intended()
  }
}

// A line that has a train on it afterward isn't being relaid. If it was closed for a conversion, it
// still is, and has lost no rail. An open one may have lost a rail, but not that train's.
pub spec fn spares_lines_in_use(before: Railway, after: Railway) -> Bool {
  every train in after.trains {
    if train.run is some(run) {
      (was, now) = (before.section(run.line), after.section(run.line))
      has_every_rail = now.track.gauge == was.track.gauge
        and (was.track.third_rail is none or now.track.third_rail == was.track.third_rail)
      has_own_rail = was.track.fits(train.wheels) and now.track == Track { gauge: train.wheels }
      now.work is not some(:relaying(_, _))
        and if was.is_closed() {
          now.is_closed() and has_every_rail
        } else {
          has_every_rail or has_own_rail
        }
    }
  }
}

// Just this project has been begun, on the line and in the gauge that it names. No rail has moved.
pub spec fn has_begun(project: Project, before: Railway, after: Railway) -> Bool {
  after.trains == before.trains
    and (every town: Town {
      after.has_shed(town) == (before.has_shed(town) or project == :shed(town))
    })
    and every line: Line {
      after.section(line).track == before.section(line).track
        and after.section(line).work == match project {
          :convert(chosen, to) if chosen == line => some(Work.clearing(to))
          :third_rail(chosen, gauge) if chosen == line => some(Work.adding_rail(gauge, 0))
          :take_up(chosen, gauge) if chosen == line => some(Work.taking_up(gauge))
          else => before.section(line).work
        }
    }
}

// The line is left with just its other gauge, or if a train is running on this rail, the rail waits
// for it. No other line has changed, and no train has, though there may be new ones.
pub spec fn has_taken_up(line: Line, gauge: Gauge, before: Railway, after: Railway) -> Bool {
  (was, now) = (before.section(line).track, after.section(line))
  is_in_use = any train in before.trains { train.is_on(line) and train.wheels == gauge }
  is_plain = now.track.third_rail is none and now.track.gauge != gauge and was.fits(now.track.gauge)
  (if is_in_use {
    now == Section { track: was, work: :taking_up(gauge) }
  } else {
    is_plain and now.work is none
  })
    and after.sheds == before.sheds
    and (every other: Line {
      other == line or after.section(other) == before.section(other)
    })
    and every id, train in before.trains { after.trains.get(id) == some(train) }
}

// A line has one job on it at a time, and a project has to change something.
pub fn Railway.allows(self, project: Project) -> Bool {
  // No order cuts short one that's been paid for, and any idle line can be given any other gauge.
  claim if project is :convert(line, _) | :third_rail(line, _) | :take_up(line, _) and result {
    @section(line).work is none
  }

  claim if project is :convert(line, to) and @section(line).work is none {
    result == (@section(line).track.gauge != to or @section(line).track.third_rail is not none)
  }

  claim if project is :take_up(line, gauge) and @section(line).work is none {
    track = @section(line).track
    result == (track.third_rail is some(third) and (gauge == third or gauge == track.gauge))
  }

  match project {
    :convert(line, to) => @section(line).work is none
      and @section(line).track != Track { gauge: to }
    :third_rail(line, gauge) => {
      Section { track, work } = @section(line)
      work is none and track.third_rail is none and track.gauge != gauge
    }
    :shed(town) => not @has_shed(town)
    :take_up(line, gauge) => @section(line).work is none and @section(line).track.can_spare(gauge)
  }
}

// Returns whether the project was begun. No rail moves yet.
pub fn Railway.begin(edit self, project: Project) -> Bool {
  claim result == old @allows(project)
  claim if not result { identical(self, old self) }
  claim if result { has_begun(project, old self, self) }
  claim every line: Line { @section(line).track == (old self).section(line).track }
  claim @trains == old @trains

  if not @allows(project) { return false }
  match project {
    :convert(line, to) => @sections[Int(line)].work = :clearing(to)
    :third_rail(line, gauge) => @sections[Int(line)].work = :adding_rail(gauge, 0)
    :shed(town) => @sheds[Int(town)] = true
    :take_up(line, gauge) => @sections[Int(line)].work = :taking_up(gauge)
  }

  true
}

// Gives the gangs on a line one tick, and returns the project if that finished it.
pub fn Railway.work_on(edit self, line: Line) -> Project? {
  spec before = old @section(line)
  spec is_in_use = any train in old @trains { train.is_on(line) }

  // A line is converted only after its last wagon has left, and the gangs start as soon as it has.
  claim if is_in_use and before.work is not some(:taking_up(_)) {
    every gauge: Gauge {
      if before.track.fits(gauge) { @section(line).track.fits(gauge) }
    }
  }

  claim if before.work is some(:clearing(_)) { @section(line).is_torn_up() == not is_in_use }
  claim if result is some(:convert(_, to)) {
    not is_in_use and @section(line) == Section { track: Track { gauge: to } }
  }

  // A rail waits for the trains that are running on it, and for nothing else.
  claim if before.work is some(:taking_up(gauge)) {
    (result is none) == any train in old @trains { train.is_on(line) and train.wheels == gauge }
  }

  // The rails only move as a project is finished, and then the line opens with what was ordered.
  claim if result is none {
    @section(line).track == before.track
      and @section(line).is_closed() == before.is_closed()
      and (@section(line).work is none) == (before.work is none)
  } else {
    @section(line) == Section { track: before.intended() }
  }

  claim every other: Line {
    other == line or @section(other) == (old self).section(other)
  }

  claim @trains == old @trains

  edit section = @sections[Int(line)]
  match try section.work {
    :clearing(to) => if not @trains.any(train => train.is_on(line)) {
      section.work = :relaying(to, 0)
    }
    :relaying(to, ticks) if ticks < work_ticks => section.work = :relaying(to, ticks + 1)
    :adding_rail(gauge, ticks) if ticks < work_ticks =>
      section.work = :adding_rail(gauge, ticks + 1)
    :relaying(to, _) => {
      section = Section { track: Track { gauge: to } }
      return :convert(line, to)
    }
    :adding_rail(gauge, _) => {
      section = Section { track: Track { ..section.track, third_rail: gauge } }
      return :third_rail(line, gauge)
    }
    :taking_up(gauge) => if not @trains.any(train => train.is_on_rail(line, gauge)) {
      section = Section { track: section.track.without(gauge) }
      return :take_up(line, gauge)
    }
  }

  none
}
