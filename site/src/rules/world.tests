import ./cargo { Hold }
import ./fixtures { expect_all_to_arrive, finish_works, pass, pass_until, ticks_in }
import ./gauge { Gauge }
import ./inspector { Docket, Inspector }

test "crates heap up where the gauges meet, and nowhere else" {
  // A quiet border's heap comes and goes, so this watches for a while.
  var world = World(1), highest = List.filled(Town.all.size, 0)
  for _ in 0..300 {
    pass(edit world, ticks_in(1s))
    for town in Town.all {
      highest[Int(town)] = max(highest[Int(town)], world.porter_backlog(town))
    }
  }

  borders = [Town.northgate, :threeways, :wendle, :kingsferry, :marlow]
  for town in Town.all {
    expect if borders.has(town) { highest[Int(town)] >= 5 } else { highest[Int(town)] == 0 }
  }

  expect highest[Int(Town.threeways)] > 30 and world.cargo.delivered > 400
}

test "a shed clears its town's heap, by changing the wheels of loaded trains" {
  var world = World(1)
  pass(edit world, ticks_in(180s))
  expect world.order(:shed(:threeways))
  pass(edit world, ticks_in(120s))
  expect Gauge.all.sum(gauge => world.cargo.at(:heap(Platform { town: :threeways, gauge })).size)
    < 40
  expect world.porter_backlog(:threeways) == 0
  expect world.railway.trains.map(train => train.wheels) != Line.all.map(line => line.first_gauge)
}

// What a crate in this hold has been charged since the tick before, by the prices in README.md.
fn charge(hold: Hold, before: World, world: World) -> Int {
  match hold {
    :heap(_) => 0
    :porter(id) => if world.porters.errands[id]?.ticks == some(0) { 90 } else { 0 }
    :train(id) => {
      (train, earlier) = (world.railway.trains[id], before.railway.trains[id])
      if train.run is some(run) and earlier.run is none { return run.line.miles }
      if train.wheels == earlier.wheels { 0 } else { 50 }
    }
  }
}

test "every crate really travels by a cheapest route" {
  var world = World(2), paid = Map<Crate, Int>(), checked = 0
  for project in [Project.shed(:wendle), :third_rail(:threeways_aldmoor, :narrow)] {
    _ = world.order(project)
  }

  pass(edit world, ticks_in(8s))
  first_id = world.cargo.shipped
  for _ in 0..3000 {
    before = world
    world.tick()
    var under_way = Set<Int>()
    for hold, crates in world.cargo.holds {
      expect crates.size <= match hold {
        :heap(_) => 999
        :train(_) => 12
        :porter(_) => 1
      }

      for crate in crates {
        under_way.add(crate.id)
        if crate.id >= first_id { paid.get_or_insert(crate, 0) += charge(hold, before, world) }
      }
    }

    for crate, total in paid {
      if under_way.has(crate.id) { continue }
      expect world.routes.journey(crate.from, crate.to)
          .map(steps => steps.sum(step => step.move.price()))
        == some(total)
      checked += 1
    }

    paid.retain((crate, _) => under_way.has(crate.id))
  }

  expect checked > 200
}

// Sends one crate by the narrow gauge, and orders the projects as soon as it's out on a line.
fn way_of_crate(from: Town, to: Town, projects: [Project]) -> Docket {
  var world = World(1), inspector = Inspector()
  (crate, start) =
    (Crate { id: 0, from, to, shipped_at: 0 }, Platform { town: from, gauge: :narrow })
  world.cargo.ship(start, to, 0)
  inspector.book(crate, start, world.railway)
  while inspector.under_way[crate].moves.is_empty() {
    expect world.now < 1000
    inspector.tick(edit world)
  }

  for project in projects { expect world.order(project) }
  while not inspector.delivered.has(crate) {
    expect world.now < 3000
    inspector.tick(edit world)
  }

  inspector.delivered[crate]
}

test "a crate goes round a line that closes ahead of it" {
  docket = way_of_crate(:skarn, :wendle, [:convert(:tarnwick_wendle, :broad)])
  expect docket.moves
    == [:ride(:skarn_tarnwick), :ride(:tarnwick_greyscar), :ride(:greyscar_wendle)]
  expect (docket.first_quote, docket.paid) == (52 + 57, 52 + 54 + 58)
}

test "a crate rides to the end of a line that closes under it" {
  docket = way_of_crate(:greyscar, :aldmoor, [:convert(:greyscar_threeways, :standard)])
  expect docket.moves
    == [:ride(:greyscar_threeways), :by_porters(:standard), :ride(:threeways_aldmoor)]
  expect docket.paid == 61 + 90 + 63
}

test "a crate that's cut off waits, and goes on when a line reopens in another gauge" {
  docket = way_of_crate(:wendle, :skarn, [
    :convert(:skarn_tarnwick, :broad), :convert(:skarn_highfell, :broad),
  ])
  expect docket.was_cut_off
  expect docket.moves == [:ride(:tarnwick_wendle), :by_porters(:broad), :ride(:skarn_tarnwick)]
  expect (docket.first_quote, docket.paid) == (57 + 52, 57 + 90 + 52)
}

test "a crate is spared its porter by a line that reopens in its own gauge" {
  docket = way_of_crate(:skarn, :westhaven, [:convert(:wendle_westhaven, :narrow)])
  expect docket.moves == [:ride(:skarn_tarnwick), :ride(:tarnwick_wendle), :ride(:wendle_westhaven)]
  expect (docket.first_quote, docket.paid) == (52 + 57 + 90 + 53, 52 + 57 + 53)
}

// Gives each order to a busy railway and waits some ticks, and then gives the freight a minute.
fn inspect(seed: Int, orders: [(Project, u8)]) -> List<Docket> {
  var world = World(seed), inspector = Inspector()
  for _ in 0..600 { inspector.tick(edit world) }
  for (project, ticks) in orders {
    world.treasury.earn(400)
    _ = world.order(project)
    for _ in 0..ticks { inspector.tick(edit world) }
  }

  for _ in 0..1200 { inspector.tick(edit world) }
  inspector.delivered.values()
}

test "every crate takes the cheapest way on, while borders move and towns are cut off" {
  set_time_limit(2m)
  dockets = inspect(4, [
    (:convert(:greyscar_threeways, :broad), 40),
    (:convert(:pippin_lowmouth, :standard), 0),
    (:convert(:kingsferry_lowmouth, :standard), 200),
    (:shed(:threeways), 100),
    (:convert(:westhaven_port_regent, :narrow), 0),
    (:convert(:wendle_westhaven, :narrow), 150),
    (:third_rail(:aldmoor_marlow, :broad), 30),
    (:convert(:wendle_barleigh, :narrow), 255),
    (:shed(:wendle), 0),
    (:convert(:aldmoor_marlow, :broad), 100),
    (:convert(:greyscar_threeways, :narrow), 0),
  ])

  // The inspector has seen each kind of upset.
  expect dockets.size > 200 and dockets.count(docket => docket.was_cut_off) > 10
  expect dockets.count(docket => docket.paid > docket.first_quote) > 10
  expect dockets.count(docket => docket.paid < docket.first_quote) > 10
  expect dockets.count(docket => docket.moves.any(move => move is :through_shed(_))) > 10
}

type Orders = List<(Project, u8)> where it.size <= 12

test "every crate takes the cheapest way on, whatever is ordered and whenever" (
  seed: u8,
  orders: Orders,
) {
  set_time_limit(5m)
  expect not inspect(seed, orders).is_empty()
}

test "a project is paid for, deliveries earn it back, and one that's too dear is refused" {
  var world = World(1)
  expect world.order(:shed(:marlow)) and world.order(:convert(:skarn_highfell, :broad))
  expect world.treasury.pounds == 600 - 400 - 112
  expect not world.order(:convert(:skarn_tarnwick, :broad))
  pass(edit world, ticks_in(60s))
  expect world.treasury.pounds == 88 + world.cargo.delivered
}

test "a conversion strands the train that it leaves behind, and a shed sets it free" {
  var world = World(1)
  project: Project = :convert(:highfell_northgate, :standard)
  expect world.would_strand(project) == 1 and world.order(project)
  pass(edit world, ticks_in(60s))
  expect world.stranded_in(:northgate) == 1
  id = world.railway.trains.find_where(train => world.is_stranded(train)) else panic("none")

  expect world.would_free(:shed(:northgate)) == 1 and world.order(:shed(:northgate))
  pass(edit world, ticks_in(60s))
  expect world.railway.trains[id].town != :northgate or world.railway.trains[id].wheels != :narrow
}

test "a train that would be stranded is foretold, even if another would be freed" {
  var world = World.inherited(1)
  expect world.order(:convert(:eastport_kingsferry, :narrow))
  pass(edit world, ticks_in(20s))

  // The standard train at Kingsferry would get its line back, and the new narrow one would lose it.
  expect world.would_strand(:convert(:eastport_kingsferry, :standard)) == 1
}

// Lets the gangs finish, and then finds the trains that have no shed and no rails to leave by.
fn stuck_in_the_end(take world: World) -> List<Int> {
  finish_works(edit world)
  var stuck = List<Int>()
  for id, train in world.railway.trains {
    has_rails = train.town.lines().any(line => world.railway.section(line).track.fits(train.wheels))
    if not has_rails and not world.railway.has_shed(train.town) { stuck.push(id) }
  }

  stuck
}

// Only the first order's neighbors can undo what it did. The second comes while its gang is at
// work, or after that has finished.
test "whatever has been ordered, a forecast is what then becomes of the trains" {
  set_time_limit(5m)
  (first, gauge, time) = (each(Line.all), each(Gauge.all), each(1s, 15s))
  var world = World(1)
  world.treasury.earn(400)
  if not world.order(:convert(first, gauge)) { return }
  pass(edit world, ticks_in(time))
  before = stuck_in_the_end(world)
  for line in Line.all.filter(line => line.touches(first.end)) {
    projects = Gauge.all.flat_map(to => [Project.convert(line, to), :third_rail(line, to)])
    for project in projects + [:shed(line.end)] {
      var changed = world
      if not changed.order(project) { continue }
      after = stuck_in_the_end(changed)
      expect world.would_strand(project) == after.count(id => not before.has(id))
      expect world.would_free(project) == before.count(id => not after.has(id))
    }
  }
}

test "whichever rail is taken up, its forecast is what then becomes of the trains" {
  set_time_limit(5m)
  (line, third) = (each(Line.all), each(Gauge.all))
  var world = World(1)
  if not world.order(:third_rail(line, third)) { return }
  pass(edit world, ticks_in(30s))
  before = stuck_in_the_end(world)
  for gauge in [line.first_gauge, third] {
    project: Project = :take_up(line, gauge)
    var changed = world
    expect changed.order(project)
    after = stuck_in_the_end(changed)
    expect world.would_strand(project) == after.count(id => not before.has(id))
    expect world.would_free(project) == 0 and before.all(id => after.has(id))
  }
}

test "a train isn't counted as stranded until it has come in" {
  var world = World(1)
  line = Line.greyscar_threeways
  pass_until(edit world, 2000, now => {
    now.railway.trains.any(train => train.is_on(line) and train.town == :threeways)
  })

  id = world.railway.trains.find_where(train => train.is_on(line)) else panic("none")
  expect world.order(:convert(line, :broad)) and not world.is_stranded(world.railway.trains[id])
  pass(edit world, ticks_in(6s))
  expect world.is_stranded(world.railway.trains[id])
}

test "the ledger keeps the heaps of the last 72 months, and the news has its dates" {
  var world = World(1), heaps = List<Int>()
  for _ in 0..75 {
    pass(edit world, ticks_in(8s))
    heaps.push(world.whole_porter_backlog())
  }

  expect world.monthly_backlogs == heaps[3..]

  project: Project = :third_rail(:marlow_pippin, :standard)
  expect world.order(project)
  pass(edit world, ticks_in(8s))
  expect world.news == [
    News { tick: 12_000, event: :begun(project) },
    News { tick: 12_141, event: :finished(project) },
  ]
}

test "track that no wagon can reach is given a train" {
  var world = World(1)
  expect world.order(:convert(:skarn_highfell, :broad))
  pass(edit world, ticks_in(8s))
  expect world.news.last()?.event
    == some(:train_delivered(Platform { town: :skarn, gauge: :broad }))
  expect world.railway.trains.size == 27
}

test "no train is given to track that a shed, or a line that's still being relaid, will serve" {
  var world = World(1)
  world.treasury.earn(400)
  expect world.order(:convert(:skarn_highfell, :standard))
  pass(edit world, ticks_in(3s))
  expect world.order(each(Project.shed(:skarn), :convert(:highfell_northgate, :standard)))
  pass(edit world, ticks_in(20s))
  expect world.railway.sections.all(section => section.work is none)
  expect world.railway.trains.size == 26
}

// Gives each order and waits some ticks, and expects what's then under way to arrive. So must
// what's sent in the meantime, which is the first freight to be routed over the finished track.
fn expect_all_to_arrive_after(seed: Int, orders: [(Project, u8)]) {
  var world = World(seed)
  pass(edit world, ticks_in(20s))
  for (project, ticks) in orders {
    world.treasury.earn(400)
    _ = world.order(project)
    pass(edit world, ticks)
    expect world.routes.steps == Layout.open(world.railway).steps()
  }

  for _ in 0..2 { expect_all_to_arrive(edit world) }
}

test "whatever is ordered and whenever, routes keep up and every crate gets there" (
  seed: u8,
  orders: List<(Project, u8)>,
) {
  set_time_limit(5m)
  expect_all_to_arrive_after(seed, orders)
}

// The test above found this. A crate lay at Kingsferry for ever, as every train had work elsewhere.
test "a crate on a quiet branch is fetched, even though every train is busy" {
  expect_all_to_arrive_after(3, [
    (:third_rail(:barleigh_port_regent, :standard), 5),
    (:convert(:highfell_northgate, :broad), 1),
    (:shed(:highfell), 5),
    (:shed(:tarnwick), 5),
    (:shed(:skarn), 5),
    (:shed(:northgate), 5),
    (:convert(:greyscar_threeways, :standard), 1),
    (:convert(:skarn_highfell, :standard), 2),
    (:convert(:northgate_threeways, :narrow), 206),
    (:convert(:threeways_barleigh, :broad), 5),
    (:convert(:aldmoor_eastport, :narrow), 5),
    (:convert(:threeways_barleigh, :narrow), 4),
    (:convert(:skarn_tarnwick, :standard), 5),
    (:convert(:wendle_barleigh, :standard), 0),
    (:convert(:greyscar_wendle, :narrow), 5),
    (:convert(:highfell_northgate, :broad), 3),
    (:third_rail(:aldmoor_marlow, :standard), 5),
    (:convert(:highfell_greyscar, :standard), 3),
    (:convert(:pippin_lowmouth, :standard), 5),
    (:convert(:threeways_barleigh, :standard), 4),
    (:third_rail(:skarn_highfell, :narrow), 0),
    (:convert(:northgate_saltby, :broad), 1),
    (:convert(:kingsferry_lowmouth, :broad), 11),
    (:shed(:highfell), 2),
    (:shed(:lowmouth), 206),
    (:convert(:barleigh_port_regent, :broad), 3),
    (:shed(:saltby), 4),
    (:convert(:saltby_aldmoor, :narrow), 3),
    (:third_rail(:kingsferry_lowmouth, :narrow), 0),
  ])
}

test "a project can take the last pound, and is refused for want of one" {
  var world = World(1)
  expect world.order(:shed(:marlow))
  world.treasury.earn(199)
  expect not world.can_order(:shed(:pippin)) and not world.order(:shed(:pippin))
  expect not world.railway.has_shed(:pippin) and world.treasury.pounds == 399
  world.treasury.earn(1)
  expect world.order(:shed(:pippin)) and world.treasury.pounds == 0
}

// A longer search found this. A train went in and out of Kingsferry's shed for ever, since it was
// torn between two old heaps, and no other train would go to the one that it had been sent to.
test "a train isn't torn between two neglected heaps" {
  set_time_limit(2m)
  expect_all_to_arrive_after(3, [
    (:convert(:marlow_pippin, :narrow), 10),
    (:third_rail(:barleigh_port_regent, :broad), 3),
    (:shed(:lowmouth), 8),
    (:convert(:westhaven_port_regent, :narrow), 2),
    (:convert(:threeways_barleigh, :narrow), 6),
    (:convert(:tarnwick_wendle, :narrow), 8),
    (:convert(:wendle_westhaven, :narrow), 9),
    (:shed(:kingsferry), 9),
    (:convert(:wendle_barleigh, :standard), 128),
    (:convert(:northgate_threeways, :standard), 4),
    (:convert(:greyscar_wendle, :standard), 9),
    (:convert(:kingsferry_lowmouth, :broad), 6),
    (:convert(:northgate_threeways, :narrow), 3),
    (:shed(:skarn), 8),
    (:convert(:eastport_kingsferry, :broad), 5),
    (:shed(:lowmouth), 4),
    (:shed(:westhaven), 12),
    (:third_rail(:highfell_greyscar, :broad), 12),
    (:convert(:wendle_westhaven, :standard), 12),
    (:shed(:greyscar), 10),
    (:shed(:barleigh), 6),
    (:third_rail(:pippin_lowmouth, :standard), 7),
    (:convert(:saltby_eastport, :narrow), 3),
    (:convert(:aldmoor_eastport, :broad), 7),
    (:convert(:saltby_aldmoor, :narrow), 11),
    (:third_rail(:highfell_northgate, :standard), 8),
    (:third_rail(:skarn_highfell, :narrow), 0),
    (:convert(:saltby_eastport, :standard), 12),
    (:convert(:westhaven_port_regent, :standard), 0),
    (:third_rail(:northgate_saltby, :broad), 3),
    (:shed(:tarnwick), 10),
    (:third_rail(:northgate_saltby, :broad), 7),
    (:convert(:northgate_saltby, :narrow), 12),
    (:third_rail(:threeways_aldmoor, :broad), 3),
    (:shed(:skarn), 1),
    (:convert(:northgate_threeways, :broad), 6),
    (:shed(:skarn), 0),
    (:convert(:kingsferry_lowmouth, :narrow), 9),
    (:convert(:skarn_highfell, :narrow), 8),
    (:convert(:tarnwick_greyscar, :standard), 8),
    (:third_rail(:threeways_aldmoor, :narrow), 7),
    (:shed(:threeways), 12),
    (:third_rail(:tarnwick_wendle, :narrow), 6),
    (:convert(:kingsferry_lowmouth, :broad), 9),
    (:shed(:highfell), 2),
    (:shed(:greyscar), 0),
    (:convert(:wendle_westhaven, :narrow), 12),
    (:convert(:wendle_barleigh, :standard), 3),
    (:convert(:threeways_barleigh, :broad), 6),
    (:convert(:highfell_greyscar, :narrow), 6),
    (:convert(:tarnwick_wendle, :broad), 4),
    (:convert(:skarn_tarnwick, :standard), 2),
    (:convert(:barleigh_marlow, :broad), 3),
    (:convert(:marlow_pippin, :broad), 5),
    (:shed(:threeways), 8),
    (:convert(:port_regent_pippin, :narrow), 2),
    (:convert(:marlow_pippin, :standard), 0),
    (:convert(:skarn_tarnwick, :standard), 2),
    (:convert(:saltby_eastport, :standard), 4),
    (:convert(:pippin_lowmouth, :standard), 10),
    (:convert(:kingsferry_lowmouth, :standard), 7),
    (:convert(:barleigh_port_regent, :narrow), 5),
    (:convert(:highfell_greyscar, :broad), 2),
    (:convert(:eastport_kingsferry, :standard), 12),
    (:third_rail(:aldmoor_marlow, :broad), 10),
    (:third_rail(:saltby_aldmoor, :broad), 4),
    (:shed(:highfell), 105),
    (:convert(:aldmoor_marlow, :standard), 11),
    (:convert(:highfell_northgate, :broad), 3),
    (:convert(:greyscar_threeways, :narrow), 5),
    (:shed(:aldmoor), 0),
    (:convert(:saltby_aldmoor, :broad), 0),
    (:convert(:saltby_eastport, :broad), 2),
  ])
}
