import ./calendar { ticks_per_month }
import ./cargo { Crate }
import ./country { Town }
import ./fixtures { aldmoor_standard, pass, pass_until, save_up, with_aldmoor_converted }
import ./porters { Errand }
import ./railway { Project }
import ./traffic { Driver }
import ./world { World }

const skarn_broad = Platform { town: :skarn, gauge: :broad }

test "a train can be bought for a gauge as soon as that's ordered, and not for one that's going" {
  var world = World.inherited(1)
  expect not world.order_fleet(:buy(skarn_broad))
  expect world.order(:third_rail(:skarn_tarnwick, :broad)) and world.order_fleet(:buy(skarn_broad))
  expect world.railway.trains[26] == Train { wheels: :broad, town: :skarn }
  expect world.cargo.at(:train(26)).is_empty()

  expect world.order(:convert(:highfell_northgate, :standard))
  expect not world.can_order_fleet(:buy(Platform { town: :northgate, gauge: :narrow }))
}

test "a bought train takes a free one's place, and only free ones come once there are 40" {
  var world = World.inherited(1)
  expect world.order(:convert(:skarn_tarnwick, :broad)) and world.order_fleet(:buy(skarn_broad))
  expect world.treasury.pounds == 346
  pass(edit world, 2 * ticks_per_month)
  expect world.railway.section(:skarn_tarnwick).work is none and world.railway.trains.size == 27

  for _ in 27..40 {
    save_up(edit world, 150)
    expect world.order_fleet(:buy(skarn_broad))
  }

  pass(edit world, 12 * ticks_per_month)
  expect world.railway.trains.size == 40 and world.treasury.pounds > 150
  expect not Platform.all().any(at => world.can_order_fleet(:buy(at)))

  // A stranded train still counts, until it's scrapped.
  stranded = Platform { town: :skarn, gauge: :narrow }
  project: Project = :convert(:skarn_highfell, :broad)
  pass_until(edit world, 24 * ticks_per_month, now => now.would_strand(project) > 0)
  expect world.order(project)
  pass(edit world, 6 * ticks_per_month)
  expect world.stranded_in(:skarn) > 0 and not world.can_order_fleet(:buy(skarn_broad))
  expect world.order_fleet(:scrap(stranded)) and world.order_fleet(:buy(skarn_broad))
  pass(edit world, 12 * ticks_per_month)
  expect world.treasury.pounds > 150 and not world.can_order_fleet(:buy(skarn_broad))

  expect world.order(:convert(:saltby_eastport, :narrow))
  pass(edit world, 2 * ticks_per_month)
  expect world.railway.trains.size == 41
}

fn rebuilding(world: World) -> Size {
  world.railway.trains.find_where(train => train.rebuild is not none) else panic("none is")
}

// It has a narrow train at Threeways that has just been ordered to be rebuilt for standard.
fn with_rebuild_begun() -> World {
  var world = World.inherited(1)
  expect world.order(:convert(:greyscar_threeways, :broad))
  pass(edit world, 4 * 12 * ticks_per_month)
  expect world.order_fleet(:rebuild(Platform { town: :threeways, gauge: :narrow }, :standard))
  world
}

test "only a stranded train can be rebuilt, for one of its town's gauges, and for £60" {
  var world = with_aldmoor_converted()
  on_offer = Platform.all()
    .flat_map(at => Gauge.all.map(to => FleetOrder.rebuild(at, to)))
    .filter(
      order => order is :rebuild(Platform { town: :aldmoor, .. }, _)
        and world.can_order_fleet(order)
    )
  expect on_offer == [:rebuild(aldmoor_standard, :broad)]
  expect not world.order_fleet(:rebuild(Platform { town: :wendle, gauge: :narrow }, :broad))

  expect world.order_fleet(on_offer[0]) and world.order_fleet(on_offer[0])
  expect world.treasury.pounds == 26 and world.stranded_in(:aldmoor) == 0
}

test "a rebuild takes exactly a month, in which the train stands empty, even if a shed goes up" {
  var world = with_rebuild_begun()
  id = rebuilding(world)
  if each(false, true) { expect world.order(:shed(:threeways)) }
  for ticks in 0..160 {
    expect world.railway.trains[id] == Train { wheels: :standard, town: :threeways, rebuild: ticks }
    expect world.cargo.at(:train(id)).is_empty()
    world.tick()
  }

  expect world.railway.trains[id] == Train { wheels: :standard, town: :threeways }
  expect world.news.last()?.event == some(:rebuilt(Platform { town: :threeways, gauge: :standard }))
  pass_until(edit world, 6 * ticks_per_month, now => not now.cargo.at(:train(id)).is_empty())
}

test "a train whose new gauge is taken away is foretold, but isn't stranded until it's rebuilt" {
  var world = with_rebuild_begun()
  (id, at) = (rebuilding(world), Platform { town: :threeways, gauge: :standard })
  expect world.order(:convert(:northgate_threeways, :broad))
  expect world.would_strand(:convert(:threeways_aldmoor, :broad)) == 1
  expect world.order(:convert(:threeways_aldmoor, :broad))

  pass(edit world, 159)
  expect not world.is_stranded(world.railway.trains[id])
  expect not world.can_order_fleet(:rebuild(at, :broad)) and not world.can_order_fleet(:scrap(at))
  world.tick()
  expect world.is_stranded(world.railway.trains[id]) and world.order_fleet(:rebuild(at, :broad))
}

test "track isn't given a free train if one is being rebuilt for it" {
  is_rebuilt = each(false, true)
  var world = World(1)
  expect world.order(:convert(:eastport_kingsferry, :narrow))
  if is_rebuilt {
    expect world.order_fleet(:rebuild(Platform { town: :kingsferry, gauge: :standard }, :narrow))
  }

  pass(edit world, 159)
  expect world.railway.section(:eastport_kingsferry).work is none
  expect world.railway.trains.size == if is_rebuilt { 26 } else { 27 }
}

fn trains_and_loads(world: World) -> List<(Train, Driver, List<Crate>)> {
  List.filled_by(world.railway.trains.size, id => {
    (world.railway.trains[id], world.traffic.drivers[id], world.cargo.at(:train(id)).list())
  })
}

test "a scrapped train's crates are set down, and no other train, driver or load is disturbed" {
  var world = with_aldmoor_converted()
  var fleet = trains_and_loads(world), heap = world.cargo.at(:heap(aldmoor_standard)).list()
  for pounds in [166, 186] {
    id = fleet.find_where(entry => entry.0.run is none and entry.0.platform() == aldmoor_standard)
      else panic("two stand there")
    heap.append(fleet.remove(id).2)
    expect world.order_fleet(:scrap(aldmoor_standard)) and world.treasury.pounds == pounds
    expect trains_and_loads(world) == fleet and world.cargo.at(:heap(aldmoor_standard)) == heap
  }

  expect not world.order_fleet(:scrap(aldmoor_standard)) and world.cargo.under_way() == 313
}

test "whether its train is rebuilt or scrapped, a load is carried across by hand and delivered" {
  var world = with_aldmoor_converted()
  load = trains_and_loads(world)
    .filter(entry => world.is_stranded(entry.0) and entry.0.town == :aldmoor)
    .flat_map(entry => entry.2)
  orders = [FleetOrder.rebuild(aldmoor_standard, :broad), :scrap(aldmoor_standard)]
  first = each(0, 1)
  expect world.order_fleet(orders[first]) and world.order_fleet(orders[1 - first])
  expect load.size == 9 and load.all(crate => world.cargo.at(:heap(aldmoor_standard)).has(crate))
  expect world.cargo.under_way() == 313

  var carried = Set<Crate>()
  while world.cargo.holds.any((_, crates) => crates.any(crate => load.has(crate))) {
    expect world.now < 100 * ticks_per_month
    world.tick()
    for id, errand in world.porters.errands {
      if errand is not some(Errand { town: :aldmoor, from: :standard, to: :broad, .. }) { continue }
      for crate in world.cargo.at(:porter(id)) { carried.add(crate) }
    }
  }

  expect load.all(crate => carried.has(crate))
}
