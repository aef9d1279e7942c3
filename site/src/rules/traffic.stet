// The drivers, who decide where each train goes. They only make requests of the Railway and the
// Cargo, so nothing here can put a wagon on the wrong track or lose a crate.
import ./cargo { Cargo, Crate, Hold }
import ./country { Platform }
import ./gauge { Gauge }
import ./layout { Move }
import ./railway { Railway }
import ./routes { Routes, Signposts }

pub const crates_per_train = 12
pub const shed_ticks = 60
const stop_ticks = 8

// `wait` is the time until the driver next decides, and `stood` is how long the train has been
// standing. `fetching` is a heap that it's running empty to, and `old_wheels` are those that a shed
// is taking off.
pub data Driver {
  wait: Int = 0,
  stood: Int = 0,
  old_wheels: Gauge? = none,
  fetching: Platform? = none,
}

// There's a driver for each train, in the same order. `wheel_changes` counts the visits to sheds.
pub type Traffic { pub readonly drivers: List<Driver> = [], pub readonly wheel_changes: Int = 0 }

pub fn Traffic.new() -> Traffic { Traffic {} }

pub fn Traffic.add_train(edit self, edit railway: Railway, at: Platform) {
  railway.add_train(at)
  @drivers.push(Driver {})
}

pub fn Traffic.tick(edit self, edit railway: Railway, edit cargo: Cargo, routes: Routes) {
  claim cargo.under_way() == (old cargo).under_way()

  for id in 0..railway.trains.size {
    if railway.trains[id].run is not none {
      if railway.roll(id) {
        @arrive(id, railway.trains[id].platform(), edit cargo, routes)
      }

      continue
    }

    @drivers[id].stood += 1
    @drivers[id].wait -= 1
    if @drivers[id].wait <= 0 { @decide(id, edit railway, edit cargo, routes) }
  }
}

fn Traffic.arrive(edit self, id: Size, here: Platform, edit cargo: Cargo, routes: Routes) {
  @drivers[id] = Driver { wait: stop_ticks, fetching: @drivers[id].fetching }
  unload(id, here, edit cargo, routes)
}

// Sets down the crates that have arrived, that need a porter, or that have no way on.
fn unload(id: Size, here: Platform, edit cargo: Cargo, routes: Routes) {
  cargo.transfer_where(
    :train(id),
    :heap(here),
    crates_per_train,
    crate => wagon_move(crate, here, routes) is none,
  )
}

fn wagon_move(crate: Crate, here: Platform, routes: Routes) -> Move? {
  move = try routes.next(here, crate.to)
  if move.is_on_wheels() { move } else { none }
}

fn Traffic.decide(edit self, id: Size, edit railway: Railway, edit cargo: Cargo, routes: Routes) {
  here = railway.trains[id].platform()
  @drivers[id] = Driver { wait: stop_ticks, stood: @drivers[id].stood }

  // The routes may have changed since the train came in.
  unload(id, here, edit cargo, routes)
  move =
    most_wanted_move(id, here, cargo, routes) else @go_fetch(id, railway, cargo, routes) else return
  match move {
    :ride(line) => if not railway.depart(id, line) { return }
    :through_shed(gauge) => {
      if not railway.change_wheels(id, gauge) { return }
      @drivers[id] = Driver { ..@drivers[id], wait: shed_ticks, old_wheels: here.gauge }
      @wheel_changes += 1
    }
    :by_porters(_) => return
  }

  load_for(move, id, here, edit cargo, routes)
}

// A train leaves with just the crates whose cheapest route begins with its move.
fn load_for(move: Move, id: Size, here: Platform, edit cargo: Cargo, routes: Routes) {
  cargo.transfer_where(
    :train(id),
    :heap(here),
    crates_per_train,
    crate => routes.next(here, crate.to) != some(move),
  )
  room = crates_per_train - cargo.at(:train(id)).size
  cargo.transfer_where(
    :heap(here),
    :train(id),
    room,
    crate => routes.next(here, crate.to) == some(move),
  )
}

// Each crate here has a vote, which counts for more as it gets older, so that none waits for ever.
fn most_wanted_move(id: Size, here: Platform, cargo: Cargo, routes: Routes) -> Move? {
  var votes = Map<Move, Int>()
  for hold in [Hold.train(id), Hold.heap(here)] {
    for crate in cargo.at(hold) {
      move = wagon_move(crate, here, routes) else continue
      votes.get_or_insert(move, 0) += cargo.shipped - crate.id + 50
    }
  }

  votes.keys().max_by(move => votes.get(move) else 0)
}

// Starts an empty train toward the nearest heap that needs one, and that no other is heading for.
fn Traffic.go_fetch(edit self, id: Size, railway: Railway, cargo: Cargo, routes: Routes) -> Move? {
  signposts = Signposts(routes.steps.filter(step => step.move.is_on_wheels()), platform => {
    cargo.at(:heap(platform)).any(crate => wagon_move(crate, platform, routes) is not none)
      and not railway.trains.any(train => train.platform() == platform)
      and not @drivers.any(driver => driver.fetching == some(platform))
  })

  steps = signposts.follow(railway.trains[id].platform())
  @drivers[id].fetching = steps.last()?.to()
  steps.first()?.move
}
