// The drivers, who decide where each train goes. They only make requests of the Railway and the
// Cargo, so nothing here can put a wagon on the wrong track or lose a crate.
import json { Json }
import ./cargo { Cargo, Crate, changes_only }
import ./country { Platform }
import ./gauge { Gauge }
import ./layout { Move }
import ./railway {
  Railway, Train, are_apart, changes_only_train, has_been_in_shed, has_rolled, has_room_behind,
  has_set_off, keep_their_distance,
}
import ./routes { Routes, Signposts }

const crates_per_train = 12
const shed_ticks = 60
const stop_ticks = 8

// A crate is much older than another if this many were shipped in between.
const neglect = 900

// `wait` is the time until the driver next decides, and `stood` is how long the train has been
// standing. `fetching` is a heap that it's on its way to, and `old_wheels` are those that a shed
// is taking off. `is_rescuing` says that the heap has a neglected crate.
pub data Driver is Json {
  wait: Int = 0,
  stood: Int = 0,
  old_wheels: Gauge? = none,
  fetching: Platform? = none,
  is_rescuing: Bool = false,
}

// Its train has just come, or is being rebuilt, so it has yet to decide anything.
pub fn Driver.is_new(self) -> Bool { @wait == 0 }

// There's a driver for each train, in the same order.
pub type Traffic { pub readonly drivers: List<Driver> = [] }

pub Traffic is Json

// A train holds 12 crates at most, and no crate is on a train that doesn't exist.
pub spec fn fits_in_trains(cargo: Cargo, trains: [Train]) -> Bool {
  every id: Int {
    cargo.at(:train(id)).size <= if 0 <= id < trains.size { 12 } else { 0 }
  }
}

pub spec fn rebuilds_are_empty(cargo: Cargo, trains: [Train]) -> Bool {
  every id, train in trains { train.rebuild is none or cargo.at(:train(id)).is_empty() }
}

// The crate is in this platform's heap, or on a train that stands there or is on its way there.
pub spec fn trains_have_at(
  platform: Platform,
  crate: Crate,
  cargo: Cargo,
  trains: [Train],
) -> Bool {
  cargo.at(:heap(platform)).has(crate) or any id in 0..trains.size {
    trains[id].platform() == platform and cargo.at(:train(id)).has(crate)
  }
}

// The move that a train has just begun, going by what has become of it.
pub spec fn move_begun(was: Train, now: Train) -> Move? {
  if was.run is none and now.run is some(run) { return :ride(run.line) }
  if now.wheels == was.wheels { none } else { :through_shed(now.wheels) }
}

// A train that's out on a line rolls on, and one in a town may set off or change its wheels.
pub spec fn has_had_turn(was: Train, now: Train, before: Railway) -> Bool {
  has_rolled(was, now)
    or has_set_off(was, now, before)
    or has_been_in_shed(was, now, before)
    or (was.run is none and now == was)
}

// A crate only gets on or off a train at the platform where that stands, and only goes with it on
// the move that its signpost points to. Trains leave the porters' loads alone.
pub spec fn haul_by_signposts(
  before: [Train],
  was: Cargo,
  after: [Train],
  now: Cargo,
  routes: Routes,
) -> Bool {
  after.size == before.size
    and (every id: Int { now.at(:porter(id)) == was.at(:porter(id)) })
    and (every platform: Platform {
      every crate in now.at(:heap(platform)) { trains_have_at(platform, crate, was, before) }
    })
    and every id in 0..after.size {
      here = before[id].platform()
      (before[id].run is none or after[id].run is none or now.at(:train(id)) == was.at(:train(id)))
        and (before[id].rebuild is none or now.at(:train(id)) == was.at(:train(id)))
        and every crate in now.at(:train(id)) {
          trains_have_at(here, crate, was, before)
            and if move_begun(before[id], after[id]) is some(move) {
              routes.next(here, crate.to) == some(move)
            }
        }
    }
}

// Crates have only passed between this train and this heap.
spec fn exchanges_only(id: Int, here: Platform, was: Cargo, now: Cargo) -> Bool {
  (now.shipped, now.delivered) == (was.shipped, was.delivered)
    and changes_only([:train(id), :heap(here)], was, now)
    and now.at(:train(id)).size <= 12
    and (every crate in now.at(:train(id)) {
      was.at(:train(id)).has(crate) or was.at(:heap(here)).has(crate)
    })
    and every crate in now.at(:heap(here)) {
      was.at(:train(id)).has(crate) or was.at(:heap(here)).has(crate)
    }
}

// The train's load has been set down on this platform, and no crate has moved but those on trains.
spec fn has_set_down(id: Int, at: Platform, was: Cargo, now: Cargo) -> Bool {
  (now.shipped, now.delivered) == (was.shipped, was.delivered)
    and now.at(:heap(at)) == was.at(:heap(at)) + was.at(:train(id))
    and (every other: Platform { other == at or now.at(:heap(other)) == was.at(:heap(other)) })
    and every porter: Int { now.at(:porter(porter)) == was.at(:porter(porter)) }
}

// The train is empty, and every other has the load that it had.
pub spec fn has_emptied(id: Int, at: Platform, was: Cargo, now: Cargo) -> Bool {
  has_set_down(id, at, was, now) and now.at(:train(id)).is_empty() and every other: Int {
    other == id or now.at(:train(other)) == was.at(:train(other))
  }
}

// The train has gone, and every other has the load that it had under its old id.
pub spec fn has_closed_up(id: Int, trains: [Train], was: Cargo, now: Cargo) -> Bool {
  train = trains.get(id) else return false
  has_set_down(id, train.platform(), was, now)
    and (every earlier in 0..id { now.at(:train(earlier)) == was.at(:train(earlier)) })
    and every later in id..trains.size - 1 { now.at(:train(later)) == was.at(:train(later + 1)) }
}

pub fn Traffic.new() -> Traffic { Traffic {} }

pub fn Traffic.add_train(edit self, edit railway: Railway, at: Platform) {
  railway.add_train(at)
  @drivers.push(Driver {})
}

// The train sets down its load first, and leaves any heap that it was going for to the others.
pub fn Traffic.begin_rebuild(
  edit self,
  id: Size,
  to: Gauge,
  edit railway: Railway,
  edit cargo: Cargo,
) {
  claim has_emptied(id, (old railway).trains[id].platform(), old cargo, cargo)

  cargo.transfer_all(:train(id), :heap(railway.trains[id].platform()))
  railway.begin_rebuild(id, to)
  @drivers[id] = Driver { stood: @drivers[id].stood }
}

// The train sets down its load first. Each later train's driver and load follow it to its new id.
pub fn Traffic.scrap(edit self, id: Size, edit railway: Railway, edit cargo: Cargo) {
  proved require id < railway.trains.size and fits_in_trains(cargo, railway.trains)
  spec at = (old railway).trains[id].platform()
  claim has_closed_up(id, old railway.trains, old cargo, cargo)
  claim fits_in_trains(cargo, railway.trains)
  claim railway.trains == (old railway).trains.without(id)
  claim railway.sections == old railway.sections and railway.sheds == old railway.sheds

  cargo.transfer_all(:train(id), :heap(railway.trains[id].platform()))
  for later in id + 1..railway.trains.size {
    invariant has_set_down(id, at, old cargo, cargo) and cargo.at(:train(later - 1)).is_empty()
    invariant every moved in id..later - 1 {
      cargo.at(:train(moved)) == (old cargo).at(:train(moved + 1))
    }

    invariant every other: Int {
      id <= other < later or cargo.at(:train(other)) == (old cargo).at(:train(other))
    }

    cargo.transfer_all(:train(later), :train(later - 1))
  }

  railway.scrap(id)
  _ = @drivers.remove(id)
}

// Whether these drivers could have been driving these trains and their loads, by this tick.
pub fn Traffic.agrees_with(self, trains: [Train], cargo: Cargo, now: Int) -> Bool {
  claim if result {
    fits_in_trains(cargo, trains) and rebuilds_are_empty(cargo, trains)
  }

  @drivers.size == trains.size
    and @drivers.all(driver => 0 <= driver.wait <= shed_ticks and 0 <= driver.stood <= now)
    and cargo.holds.all((hold, crates) => {
      :train(id) = hold else return true
      has_room = trains.get(id) is some(train) and train.rebuild is none
      crates.size <= if has_room { crates_per_train } else { 0 }
    })
}

pub fn Traffic.tick(edit self, edit railway: Railway, edit cargo: Cargo, routes: Routes) {
  proved require fits_in_trains(cargo, railway.trains)
  spec trains = (old railway).trains
  claim fits_in_trains(cargo, railway.trains)
  claim cargo.under_way() == (old cargo).under_way() and cargo.shipped == (old cargo).shipped
  claim railway.sections == old railway.sections and railway.sheds == old railway.sheds
  claim haul_by_signposts(trains, old cargo, railway.trains, cargo, routes)
  claim every id in 0..trains.size { has_had_turn(trains[id], railway.trains[id], old railway) }
  claim if keep_their_distance(trains) { keep_their_distance(railway.trains) }

  for id in 0..railway.trains.size {
    invariant railway.trains.size == trains.size and fits_in_trains(cargo, trains)
    invariant railway.sections == old railway.sections and railway.sheds == old railway.sheds
    invariant every done in 0..id {
      has_had_turn(trains[done], railway.trains[done], old railway)
    }

    invariant every later in id..trains.size {
      railway.trains[later] == trains[later]
        and cargo.at(:train(later)) == (old cargo).at(:train(later))
    }

    invariant haul_by_signposts(trains, old cargo, railway.trains, cargo, routes)
    invariant if keep_their_distance(trains) {
      every done in 0..id {
        (every other in 0..id {
          other == done or are_apart(railway.trains[done], railway.trains[other], 0)
        }) and every later in id..trains.size { are_apart(railway.trains[done], trains[later], 1) }
      }
    }

    @take_turn(id, edit railway, edit cargo, routes)
  }
}

fn Traffic.take_turn(
  edit self,
  id: Size,
  edit railway: Railway,
  edit cargo: Cargo,
  routes: Routes,
) {
  proved require id < railway.trains.size and cargo.at(:train(id)).size <= 12
  spec was = (old railway).trains[id]
  claim changes_only_train(id, old railway, railway)
    and has_had_turn(was, railway.trains[id], old railway)
  claim if was.run is none and railway.trains[id].run is some(run) {
    has_room_behind(old railway.trains, run.line)
  }

  claim exchanges_only(id, was.platform(), old cargo, cargo)
  claim was.run is none or railway.trains[id].run is none or identical(cargo, old cargo)
  claim was.rebuild is none or identical(cargo, old cargo)
  claim if move_begun(was, railway.trains[id]) is some(move) {
    every crate in cargo.at(:train(id)) { routes.next(was.platform(), crate.to) == some(move) }
  }

  if railway.trains[id].run is not none {
    if railway.roll(id) {
      @arrive(id, railway.trains[id].platform(), edit cargo, routes)
    }

    return
  }

  @drivers[id].stood += 1
  if railway.trains[id].rebuild is not none { return }
  @drivers[id].wait -= 1
  if @drivers[id].wait <= 0 { @decide(id, edit railway, edit cargo, routes) }
}

fn Traffic.arrive(edit self, id: Size, here: Platform, edit cargo: Cargo, routes: Routes) {
  proved require cargo.at(:train(id)).size <= 12

  @drivers[id] = Driver { ..@drivers[id], wait: stop_ticks, stood: 0, old_wheels: none }
  unload(id, here, edit cargo, routes)
}

// Sets down the crates that have arrived, that need a porter, or that have no way on.
fn unload(id: Size, here: Platform, edit cargo: Cargo, routes: Routes) {
  proved require cargo.at(:train(id)).size <= 12
  claim exchanges_only(id, here, old cargo, cargo)

  cargo.transfer_where(
    :train(id),
    :heap(here),
    crates_per_train,
    crate => wagon_move(crate, here, routes) is none,
  )
}

fn wagon_move(crate: Crate, here: Platform, routes: Routes) -> Move? {
  move = try routes.next(here, crate.to)
  if move.is_on_wheels() { move } else { none }
}

fn Traffic.decide(edit self, id: Size, edit railway: Railway, edit cargo: Cargo, routes: Routes) {
  proved require cargo.at(:train(id)).size <= 12

  here = railway.trains[id].platform()
  promised = if @drivers[id].is_rescuing { @drivers[id].fetching } else { none }
  @drivers[id] = Driver { wait: stop_ticks, stood: @drivers[id].stood }

  // The routes may have changed since the train came in.
  unload(id, here, edit cargo, routes)
  move = @choose_move(id, promised, railway, cargo, routes) else return
  match move {
    :ride(line) => if not railway.depart(id, line) { return }
    :through_shed(gauge) => {
      if not railway.change_wheels(id, gauge) { return }
      @drivers[id] = Driver { ..@drivers[id], wait: shed_ticks, old_wheels: here.gauge }
    }
    :by_porters(_) => return
  }

  load_for(move, id, here, edit cargo, routes)
}

// A train leaves with just the crates whose cheapest route begins with its move.
fn load_for(move: Move, id: Size, here: Platform, edit cargo: Cargo, routes: Routes) {
  proved require cargo.at(:train(id)).size <= 12
  claim exchanges_only(id, here, old cargo, cargo)
  claim every crate in cargo.at(:train(id)) { routes.next(here, crate.to) == some(move) }

  cargo.transfer_where(
    :train(id),
    :heap(here),
    crates_per_train,
    crate => routes.next(here, crate.to) != some(move),
  )
  room = crates_per_train - cargo.at(:train(id)).size
  cargo.transfer_where(
    :heap(here),
    :train(id),
    room,
    crate => routes.next(here, crate.to) == some(move),
  )
}

// A train serves the crates that are with it, unless a much older one is waiting somewhere else.
// Otherwise a busy fleet would never get round to a quiet branch. It keeps on to a heap that it has
// `promised` to rescue, or it could be drawn to and fro between two for ever.
fn Traffic.choose_move(
  edit self,
  id: Size,
  promised: Platform?,
  railway: Railway,
  cargo: Cargo,
  routes: Routes,
) -> Move? {
  here = railway.trains[id].platform()
  at_hand = (cargo.at(:train(id)) + cargo.at(:heap(here))).filter(
    crate => wagon_move(crate, here, routes) is not none
  )
  oldest = at_hand.map(crate => crate.id).min() else cargo.shipped
  var rescue: Move? = none
  if promised is some(heap) and needs_wagon(heap, cargo.shipped, cargo, routes) {
    rescue = @head_for(id, [heap], railway, routes)
  }

  if rescue is none {
    rescue = @go_fetch(id, oldest - neglect, railway, cargo, routes)
  }

  @drivers[id].is_rescuing = rescue is not none
  if rescue is not none { return rescue }
  if at_hand.is_empty() { return @go_fetch(id, cargo.shipped, railway, cargo, routes) }

  // Each crate has a vote, which counts for more as it gets older.
  var votes = Map<Move, Int>()
  for crate in at_hand {
    move = routes.next(here, crate.to) else continue
    votes.get_or_insert(move, 0) += cargo.shipped - crate.id + 50
  }

  votes.keys().max_by(move => votes.get(move) else 0)
}

// Starts a train toward the nearest heap that no other is heading for, where a crate with an id
// under `below` is waiting for a wagon.
fn Traffic.go_fetch(
  edit self,
  id: Size,
  below: Int,
  railway: Railway,
  cargo: Cargo,
  routes: Routes,
) -> Move? {
  heaps = Platform.all().filter(platform => {
    needs_wagon(platform, below, cargo, routes)
      and not railway.trains.any(train => train.platform() == platform and train.rebuild is none)
      and not @drivers.any(driver => driver.fetching == some(platform))
  })

  @head_for(id, heaps, railway, routes)
}

fn needs_wagon(platform: Platform, below: Int, cargo: Cargo, routes: Routes) -> Bool {
  cargo.at(:heap(platform))
    .any(crate => crate.id < below and wagon_move(crate, platform, routes) is not none)
}

// How many crates on this platform are waiting for a ride, or to go through a shed.
pub fn train_backlog(platform: Platform, cargo: Cargo, routes: Routes) -> Int {
  claim result == cargo.at(:heap(platform))
    .count(crate => routes.next(platform, crate.to) is some(:ride(_) | :through_shed(_)))

  cargo.at(:heap(platform)).count(crate => wagon_move(crate, platform, routes) is not none)
}

// The first move toward the nearest of these heaps. It's none if the train is there, or has no way.
fn Traffic.head_for(
  edit self,
  id: Size,
  heaps: [Platform],
  railway: Railway,
  routes: Routes,
) -> Move? {
  if heaps.is_empty() { return none }
  signposts = Signposts(
    routes.steps.filter(step => step.move.is_on_wheels()),
    platform => heaps.has(platform),
  )
  steps = signposts.follow(railway.trains[id].platform())
  @drivers[id].fetching = steps.last()?.to()
  steps.first()?.move
}
