import ./calendar { ticks_per_month }
import ./world { World }

const skarn_broad = Platform { town: :skarn, gauge: :broad }

fn pass(edit world: World, ticks: Int) {
  for _ in 0..ticks { world.tick() }
}

// Waits for the money, and gives the order.
fn save_up_for(edit world: World, order: FleetOrder) {
  deadline = world.now + 24 * ticks_per_month
  while not world.order_fleet(order) {
    expect world.now < deadline
    world.tick()
  }
}

test "a train can be bought for a gauge as soon as that's ordered, and not for one that's going" {
  var world = World.inherited(1)
  expect not world.order_fleet(:buy(skarn_broad))
  expect world.order(:third_rail(:skarn_tarnwick, :broad)) and world.order_fleet(:buy(skarn_broad))
  expect world.railway.trains[26] == Train { wheels: :broad, town: :skarn }
  expect world.cargo.at(:train(26)).is_empty()

  expect world.order(:convert(:highfell_northgate, :standard))
  expect not world.can_order_fleet(:buy(Platform { town: :northgate, gauge: :narrow }))
}

test "a bought train takes a free one's place, and only free ones come once there are 40" {
  var world = World.inherited(1)
  expect world.order(:convert(:skarn_tarnwick, :broad)) and world.order_fleet(:buy(skarn_broad))
  expect world.treasury.pounds == 346
  pass(edit world, 2 * ticks_per_month)
  expect world.railway.section(:skarn_tarnwick).work is none and world.railway.trains.size == 27

  for _ in 27..40 { save_up_for(edit world, :buy(skarn_broad)) }
  pass(edit world, 12 * ticks_per_month)
  expect world.railway.trains.size == 40 and world.treasury.pounds > 150
  expect not Platform.all().any(at => world.can_order_fleet(:buy(at)))

  expect world.order(:convert(:saltby_eastport, :narrow))
  pass(edit world, 2 * ticks_per_month)
  expect world.railway.trains.size == 41
}
