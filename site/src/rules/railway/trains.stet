// The trains, and all that can happen to one.
part of railway

// How long a whole train takes to pass one spot.
const train_ticks = 20

// A run lasts until the train's last wagon is off the line.
pub fn run_ticks(line: Line) -> Int { line.miles * 3 / 2 + train_ticks }

// A train follows another no closer than this.
const headway_ticks = train_ticks + 5

pub const rebuild_ticks = calendar.ticks_per_month

pub data Run is Json { line: Line, ticks: Int = 0 }

// A train is an engine and three wagons, which stay coupled. It stands in `town`, or if it has a
// run, it's on its way there. While it's being rebuilt, `rebuild` is the ticks of work that have
// been done, and `wheels` are already the new ones.
pub data Train is Json { wheels: Gauge, town: Town, run: Run? = none, rebuild: Int? = none }

pub fn Train.platform(self) -> Platform { Platform { town: @town, gauge: @wheels } }

// It stands in its town, and isn't being rebuilt.
pub fn Train.is_at_hand(self) -> Bool { @run is none and @rebuild is none }

pub fn Train.is_on(self, line: Line) -> Bool { @run is some(run) and run.line == line }

fn Train.is_on_rail(self, line: Line, gauge: Gauge) -> Bool { @is_on(line) and @wheels == gauge }

// The train is one tick further along its line, and is off it only if that was the run's last.
pub spec fn has_rolled(before: Train, after: Train) -> Bool {
  run = before.run else return false
  after.platform() == before.platform() and after.rebuild is none and match after.run {
    some(next) => next.line == run.line and next.ticks == run.ticks + 1
    none => run.ticks + 1 == run_ticks(run.line)
  }
}

// The train stood at one end of an open line, and is now at the very start of a run to the other.
pub spec fn has_set_off(before: Train, after: Train, railway: Railway) -> Bool {
  some(Run { line, ticks: 0 }) = after.run else return false
  before.run is none
    and before.rebuild is none
    and after.rebuild is none
    and after.wheels == before.wheels
    and [(line.start, line.end), (line.end, line.start)].has((before.town, after.town))
    and lets_in(railway.section(line).work, before.wheels)
}

// The train has stood still in a town that has a shed, and only its wheels may differ.
pub spec fn has_been_in_shed(before: Train, after: Train, railway: Railway) -> Bool {
  before.run is none
    and before.rebuild is none
    and railway.has_shed(before.town)
    and after == Train { ..before, wheels: after.wheels }
}

// The train's rebuild is one tick further on, and is over only if that made a month of 160.
pub spec fn has_been_worked_on(before: Train, after: Train) -> Bool {
  ticks = before.rebuild else return false
  (after.wheels, after.town, after.run) == (before.wheels, before.town, before.run)
    and match after.rebuild {
      some(next) => next == ticks + 1
      none => ticks + 1 == 160
    }
}

// Those are all that can happen to a train unless it's ordered, and a new one starts in a town.
pub spec fn moves_trains_lawfully(before: Railway, after: Railway) -> Bool {
  after.trains.size >= before.trains.size and every id in 0..after.trains.size {
    now = after.trains[id]
    match before.trains.get(id) {
      none => now.run is none and now.rebuild is none
      some(was) => now == was
        or has_rolled(was, now)
        or has_set_off(was, now, before)
        or has_been_in_shed(was, now, before)
        or has_been_worked_on(was, now)
    }
  }
}

// If two trains share a line, there's more than a train's length from one's front to the other's.
// `owed` is a tick that the second has still to roll.
pub spec fn are_apart(one: Train, other: Train, owed: Int) -> Bool {
  (some(a), some(b)) = (one.run, other.run) else return true
  a.line != b.line or (a.ticks - (b.ticks + owed)).abs() > train_ticks
}

pub spec fn keep_their_distance(trains: [Train]) -> Bool {
  every one in 0..trains.size {
    every other in 0..trains.size { one == other or are_apart(trains[one], trains[other], 0) }
  }
}

// The last wagon of each train on this line has left the station.
pub spec fn has_room_behind(trains: [Train], line: Line) -> Bool {
  every train in trains {
    if train.run is some(ahead) and ahead.line == line { ahead.ticks > train_ticks }
  }
}

pub spec fn changes_only_train(id: Int, before: Railway, after: Railway) -> Bool {
  after.sections == before.sections
    and after.sheds == before.sheds
    and after.trains.size == before.trains.size
    and every other in 0..after.trains.size {
      other == id or after.trains[other] == before.trains[other]
    }
}

pub fn Railway.is_spaced_out(self) -> Bool {
  claim result == keep_their_distance(@trains)

  every one, first in @trains {
    every other, second in @trains { one == other or not first.is_close_to(second) }
  }
}

fn Train.is_close_to(self, other: Train) -> Bool {
  (some(a), some(b)) = (@run, other.run) else return false
  a.line == b.line and (a.ticks - b.ticks).abs() <= train_ticks
}

pub fn Railway.add_train(edit self, at: Platform) {
  claim @trains == old @trains + [Train { wheels: at.gauge, town: at.town }]
  claim @sections == old @sections and @sheds == old @sheds

  @trains.push(Train { wheels: at.gauge, town: at.town })
}

// Every line is a single track, so a train waits for any that's coming the other way.
pub fn Railway.can_depart(self, train: Train, line: Line) -> Bool {
  // Only a conversion, a rebuild or the loss of its own rail holds a train back from an empty line
  // of its own width.
  claim if train.is_at_hand() and (line.start == train.town or line.end == train.town) {
    Section { track, work } = @section(line)
    is_free = lets_in(work, train.wheels) and every other in @trains { not other.is_on(line) }
    if is_free and (track.gauge == train.wheels or track.third_rail == some(train.wheels)) {
      result
    }
  }

  // While the other gauge's rail waits to come up, a train has only the usual traffic to wait for.
  claim if @section(line).work is some(:taking_up(gauge)) and gauge != train.wheels {
    is_ready = train.is_at_hand() and line.touches(train.town)
    is_clear = every other in @trains { not other.blocks(line, train.town) }
    result == (is_ready and is_clear and @section(line).track.fits(train.wheels))
  }

  train.is_at_hand()
    and line.touches(train.town)
    and @section(line).is_open_to(train.wheels)
    and not @trains.any(other => other.blocks(line, train.town))
}

fn Train.blocks(self, line: Line, entrance: Town) -> Bool {
  @run is some(run) and run.line == line and (@town == entrance or run.ticks < headway_ticks)
}

// Returns whether the train set off.
pub fn Railway.depart(edit self, id: Size, line: Line) -> Bool {
  require id < @trains.size
  claim result == old @can_depart(@trains[id], line)
  claim if result {
    @trains[id].is_on(line) and has_set_off((old @trains)[id], @trains[id], old self)
  }

  // It doesn't run into the back of a train whose last wagon is still leaving the station.
  claim if result { has_room_behind(old @trains, line) }

  claim if not result { identical(self, old self) }
  claim changes_only_train(id, old self, self) and @trains[id].wheels == (old @trains)[id].wheels

  train = @trains[id]
  if not @can_depart(train, line) { return false }
  @trains[id] = Train { ..train, town: line.other_end(train.town), run: Run { line } }
  true
}

// Moves a train on by one tick, and returns whether that brought it in.
pub fn Railway.roll(edit self, id: Size) -> Bool {
  require id < @trains.size
  claim changes_only_train(id, old self, self) and @trains[id].wheels == (old @trains)[id].wheels

  spec was = (old @trains)[id]
  claim if was.run is none { @trains[id] == was } else { has_rolled(was, @trains[id]) }
  claim result == (was.run is not none and @trains[id].run is none)

  // A train can't slip off a line early, to let the gangs in.
  claim if (old @trains)[id].run is some(before) {
    @trains[id].is_on(before.line) == (before.ticks + 1 < run_ticks(before.line))
  }

  run = @trains[id].run else return false
  has_arrived = run.ticks >= run_ticks(run.line) - 1
  @trains[id].run = if has_arrived { none } else { Run { ..run, ticks: run.ticks + 1 } }
  has_arrived
}

// Returns whether the wheels were changed.
pub fn Railway.change_wheels(edit self, id: Size, to: Gauge) -> Bool {
  require id < @trains.size
  claim result == old (@trains[id].is_at_hand() and @has_shed(@trains[id].town))
  claim if result { @trains[id] == Train { ..(old @trains)[id], wheels: to } }
  claim if not result { identical(self, old self) }
  claim changes_only_train(id, old self, self)

  if not @trains[id].is_at_hand() or not @has_shed(@trains[id].town) { return false }
  @trains[id].wheels = to
  true
}

pub fn Railway.begin_rebuild(edit self, id: Size, to: Gauge) {
  require id < @trains.size and @trains[id].is_at_hand()
  claim @trains[id] == Train { wheels: to, town: (old @trains)[id].town, rebuild: 0 }
  claim changes_only_train(id, old self, self)

  @trains[id] = Train { ..@trains[id], wheels: to, rebuild: 0 }
}

// Gives a train's rebuild one tick, and returns whether that finished it.
pub fn Railway.work_on_train(edit self, id: Size) -> Bool {
  require id < @trains.size
  spec was = (old @trains)[id]
  claim changes_only_train(id, old self, self)
  claim if was.rebuild is none { @trains[id] == was } else { has_been_worked_on(was, @trains[id]) }
  claim result == (was.rebuild is not none and @trains[id].rebuild is none)

  ticks = @trains[id].rebuild else return false
  is_finished = ticks + 1 == rebuild_ticks
  @trains[id].rebuild = if is_finished { none } else { ticks + 1 }
  is_finished
}

// A train's id is its place in the list, so each later one's goes down by one.
pub fn Railway.scrap(edit self, id: Size) {
  require id < @trains.size and @trains[id].is_at_hand()
  claim @trains == (old @trains).without(id)
  claim @sections == old @sections and @sheds == old @sheds

  _ = @trains.remove(id)
}
