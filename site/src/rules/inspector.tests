// An inspector who follows every crate, tick by tick, and checks each step against a fare table of
// his own. He goes by the rails and by who holds each crate, and never reads the world's routes.
import ./cargo { Crate, Hold }
import ./country { Line, Platform, Town }
import ./fleet { FleetOrder }
import ./gauge { Gauge }
import ./layout { Move }
import ./railway { Railway }
import ./world { World }

const no_way = 99_999

// `quote` is what the crate had paid when the track last changed, plus the cheapest way on from
// there. `first_quote` is what it would have paid if nothing had changed.
pub data Docket {
  at: Platform,
  hold: Hold,
  moves: List<Move> = [],
  paid: Int = 0,
  quote: Int,
  first_quote: Int,
  was_cut_off: Bool = false,
}

// `prices` has each single step between two platforms, and `costs` the cheapest way between them.
pub type Inspector {
  prices: List<List<Int>> = [],
  costs: List<List<Int>> = [],
  pub readonly under_way: Map<Crate, Docket> = Map(),
  pub readonly delivered: Map<Crate, Docket> = Map(),
}

pub fn Inspector.new() -> Inspector { Inspector {} }

fn number(platform: Platform) -> Int { Int(platform.gauge) * 17 + Int(platform.town) }

// These are README.md's prices.
fn prices_on(railway: Railway) -> List<List<Int>> {
  var prices = List.filled(51, List.filled(51, no_way))
  for a in 0..51 {
    for b in a % 17..51 by 17 {
      prices[a][b] = if a == b { 0 } else if railway.sheds[a % 17] { 50 } else { 90 }
    }
  }

  for index, section in railway.sections {
    if section.work is some(:clearing(_) | :relaying(_, _)) { continue }
    line = Line.all[index]
    for gauge in [section.track.gauge, section.track.third_rail else section.track.gauge] {
      if section.work == some(:taking_up(gauge)) { continue }
      a = number(Platform { town: line.start, gauge })
      b = number(Platform { town: line.end, gauge })
      (prices[a][b], prices[b][a]) = (line.miles, line.miles)
    }
  }

  prices
}

fn Inspector.cheapest(self, from: Platform, to: Town) -> Int {
  Gauge.all.map(gauge => @costs[number(from)][number(Platform { town: to, gauge })]).min()
    else panic("there are three gauges")
}

// If the track has changed, works out the fares by Floyd and Warshall's method, and quotes again.
fn Inspector.survey(edit self, railway: Railway) {
  prices = prices_on(railway)
  if prices == @prices { return }
  (@prices, @costs) = (prices, prices)
  for via in 0..51 {
    for a in 0..51 {
      for b in 0..51 {
        @costs[a][b] = min(@costs[a][b], @costs[a][via] + @costs[via][b])
      }
    }
  }

  for crate in @under_way.keys() {
    left = @cheapest(@under_way[crate].at, crate.to)
    edit docket = @under_way[crate]
    docket.quote = docket.paid + left
    if left == no_way { docket.was_cut_off = true }
  }
}

// A crate is booked in where it's first seen, which has to be its town's best platform.
pub fn Inspector.book(edit self, crate: Crate, at: Platform, railway: Railway) {
  @survey(railway)
  quote = @cheapest(at, crate.to)
  expect at.town == crate.from and quote < no_way
  expect Gauge.all.all(gauge => @cheapest(Platform { ..at, gauge }, crate.to) >= quote)
  @under_way[crate] = Docket { at, hold: :heap(at), quote, first_quote: quote }
}

// Where a hold was as the tick began, and the move that it has just set out on, if any.
fn sighting(hold: Hold, before: Railway, world: World) -> (Platform, (Move, Platform)?) {
  match hold {
    :heap(platform) => (platform, none)
    :porter(id) => {
      errand = world.porters.errands[id] else panic("a porter has a crate and no errand")
      to = Platform { town: errand.town, gauge: errand.to }
      if errand.ticks > 0 { return (to, none) }
      (Platform { ..to, gauge: errand.from }, some((:by_porters(errand.to), to)))
    }
    :train(id) => {
      (was, now) = (before.trains[id], world.railway.trains[id])
      from = Platform { town: was.town, gauge: was.wheels }
      to = Platform { town: now.town, gauge: now.wheels }
      if from == to { return (from, none) }
      (
        from,
        some((if now.run is some(run) { :ride(run.line) } else { :through_shed(to.gauge) }, to)),
      )
    }
  }
}

// Nothing leaves a train between towns, or a porter between platforms.
fn can_hand_over(hold: Hold, before: Railway, world: World) -> Bool {
  match hold {
    :heap(_) => true
    :porter(id) => world.porters.errands[id]?.ticks == some(70)
    :train(id) => before.trains[id].run is none or world.railway.trains[id].run is none
  }
}

fn Inspector.charge(edit self, crate: Crate, move: Move, to: Platform) {
  from = @under_way[crate].at
  price = match move {
    :ride(line) => line.miles
    :by_porters(_) => 90
    :through_shed(_) => 50
  }

  // The step is open, and no other way on is cheaper.
  expect @prices[number(from)][number(to)] == price
  expect price + @cheapest(to, crate.to) == @cheapest(from, crate.to)
  edit docket = @under_way[crate]
  docket.moves.push(move)
  docket.paid += price
  docket.at = to
}

// Runs the world for one tick, and checks all that happened to the crates.
pub fn Inspector.tick(edit self, edit world: World) {
  before = world.railway
  @survey(before)
  world.tick()

  var seen = Set<Crate>()
  for hold, crates in world.cargo.holds {
    if crates.is_empty() { continue }
    (from, step) = sighting(hold, before, world)
    for crate in crates {
      expect not seen.has(crate) and not @delivered.has(crate)
      seen.add(crate)
      if not @under_way.has(crate) { @book(crate, from, before) }
      expect @under_way[crate].at == from
      expect hold == @under_way[crate].hold or can_hand_over(@under_way[crate].hold, before, world)
      @under_way[crate].hold = hold
      if step is some((move, to)) { @charge(crate, move, to) }
    }
  }

  if seen.size < @under_way.size { @sign_off(seen, world) }
  expect (@under_way.size, @delivered.size) == (world.cargo.under_way(), world.cargo.delivered)
}

// A crate that has gone has come in by train to its own town, and paid just what it was quoted.
fn Inspector.sign_off(edit self, seen: Set<Crate>, world: World) {
  for crate, docket in @under_way {
    if seen.has(crate) { continue }
    expect docket.hold is :train(id) and world.railway.trains[id].run is none
    expect docket.at.town == crate.to and docket.paid == docket.quote
    @delivered[crate] = docket
  }

  @under_way.retain((crate, _) => seen.has(crate))
}

// Gives an order for the fleet. A crate may be set down, or its train may get a new id, but each is
// still at the platform where he last saw it.
pub fn Inspector.order_fleet(edit self, edit world: World, order: FleetOrder) {
  expect world.order_fleet(order)
  var seen = Set<Crate>()
  for hold, crates in world.cargo.holds {
    for crate in crates {
      seen.add(crate)
      edit docket = @under_way[crate]
      expect hold == docket.hold or docket.hold is :train(_)
      expect hold is :porter(_) or sighting(hold, world.railway, world).0 == docket.at
      docket.hold = hold
    }
  }

  expect seen.size == @under_way.size
}
