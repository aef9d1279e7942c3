// The drivers, who decide where each train goes. They only make requests of the Railway and the
// Cargo, so nothing here can put a wagon on the wrong track or lose a crate.
import ./cargo { Cargo, Crate }
import ./country { Platform }
import ./gauge { Gauge }
import ./layout { Move }
import ./railway { Railway }
import ./routes { Routes, Signposts }

const crates_per_train = 12
const shed_ticks = 60
const stop_ticks = 8

// A crate is much older than another if this many were shipped in between.
const neglect = 900

// `wait` is the time until the driver next decides, and `stood` is how long the train has been
// standing. `fetching` is a heap that it's on its way to, and `old_wheels` are those that a shed
// is taking off.
pub data Driver {
  wait: Int = 0,
  stood: Int = 0,
  old_wheels: Gauge? = none,
  fetching: Platform? = none,
}

// There's a driver for each train, in the same order.
pub type Traffic { pub readonly drivers: List<Driver> = [] }

pub fn Traffic.new() -> Traffic { Traffic {} }

pub fn Traffic.add_train(edit self, edit railway: Railway, at: Platform) {
  railway.add_train(at)
  @drivers.push(Driver {})
}

pub fn Traffic.tick(edit self, edit railway: Railway, edit cargo: Cargo, routes: Routes) {
  claim cargo.under_way() == (old cargo).under_way()
  claim every id: Int { cargo.at(:porter(id)) == (old cargo).at(:porter(id)) }
  claim railway.sections == old railway.sections and railway.sheds == old railway.sheds

  for id in 0..railway.trains.size {
    if railway.trains[id].run is not none {
      if railway.roll(id) {
        @arrive(id, railway.trains[id].platform(), edit cargo, routes)
      }

      continue
    }

    @drivers[id].stood += 1
    @drivers[id].wait -= 1
    if @drivers[id].wait <= 0 { @decide(id, edit railway, edit cargo, routes) }
  }
}

fn Traffic.arrive(edit self, id: Size, here: Platform, edit cargo: Cargo, routes: Routes) {
  @drivers[id] = Driver { wait: stop_ticks, fetching: @drivers[id].fetching }
  unload(id, here, edit cargo, routes)
}

// Sets down the crates that have arrived, that need a porter, or that have no way on.
fn unload(id: Size, here: Platform, edit cargo: Cargo, routes: Routes) {
  cargo.transfer_where(
    :train(id),
    :heap(here),
    crates_per_train,
    crate => wagon_move(crate, here, routes) is none,
  )
}

fn wagon_move(crate: Crate, here: Platform, routes: Routes) -> Move? {
  move = try routes.next(here, crate.to)
  if move.is_on_wheels() { move } else { none }
}

fn Traffic.decide(edit self, id: Size, edit railway: Railway, edit cargo: Cargo, routes: Routes) {
  here = railway.trains[id].platform()
  @drivers[id] = Driver { wait: stop_ticks, stood: @drivers[id].stood }

  // The routes may have changed since the train came in.
  unload(id, here, edit cargo, routes)
  move = @choose_move(id, railway, cargo, routes) else return
  match move {
    :ride(line) => if not railway.depart(id, line) { return }
    :through_shed(gauge) => {
      if not railway.change_wheels(id, gauge) { return }
      @drivers[id] = Driver { ..@drivers[id], wait: shed_ticks, old_wheels: here.gauge }
    }
    :by_porters(_) => return
  }

  load_for(move, id, here, edit cargo, routes)
}

// A train leaves with just the crates whose cheapest route begins with its move.
fn load_for(move: Move, id: Size, here: Platform, edit cargo: Cargo, routes: Routes) {
  cargo.transfer_where(
    :train(id),
    :heap(here),
    crates_per_train,
    crate => routes.next(here, crate.to) != some(move),
  )
  room = crates_per_train - cargo.at(:train(id)).size
  cargo.transfer_where(
    :heap(here),
    :train(id),
    room,
    crate => routes.next(here, crate.to) == some(move),
  )
}

// A train serves the crates that are with it, unless a much older one is waiting somewhere else.
// Otherwise a busy fleet would never get round to a quiet branch.
fn Traffic.choose_move(
  edit self,
  id: Size,
  railway: Railway,
  cargo: Cargo,
  routes: Routes,
) -> Move? {
  here = railway.trains[id].platform()
  at_hand = (cargo.at(:train(id)) + cargo.at(:heap(here))).filter(
    crate => wagon_move(crate, here, routes) is not none
  )
  oldest = at_hand.map(crate => crate.id).min() else cargo.shipped
  rescue = @go_fetch(id, oldest - neglect, railway, cargo, routes)
  if rescue is not none { return rescue }
  if at_hand.is_empty() { return @go_fetch(id, cargo.shipped, railway, cargo, routes) }

  // Each crate has a vote, which counts for more as it gets older.
  var votes = Map<Move, Int>()
  for crate in at_hand {
    move = routes.next(here, crate.to) else continue
    votes.get_or_insert(move, 0) += cargo.shipped - crate.id + 50
  }

  votes.keys().max_by(move => votes.get(move) else 0)
}

// Starts a train toward the nearest heap that no other is heading for, where a crate with an id
// under `below` is waiting for a wagon.
fn Traffic.go_fetch(
  edit self,
  id: Size,
  below: Int,
  railway: Railway,
  cargo: Cargo,
  routes: Routes,
) -> Move? {
  heaps = Platform.all().filter(platform => {
    cargo.at(:heap(platform))
        .any(crate => crate.id < below and wagon_move(crate, platform, routes) is not none)
      and not railway.trains.any(train => train.platform() == platform)
      and not @drivers.any(driver => driver.fetching == some(platform))
  })

  if heaps.is_empty() { return none }
  signposts = Signposts(
    routes.steps.filter(step => step.move.is_on_wheels()),
    platform => heaps.has(platform),
  )
  steps = signposts.follow(railway.trains[id].platform())
  @drivers[id].fetching = steps.last()?.to()
  steps.first()?.move
}
