import ./layout { Layout }

// Lets a thousand crates come and go, which makes those that are waiting that much older.
fn age(edit cargo: Cargo) {
  quay = Platform { town: :skarn, gauge: :narrow }
  for _ in 0..1000 { cargo.ship(quay, :skarn, 0) }
  _ = cargo.deliver(quay)
}

test "a train that goes for the oldest crate isn't turned back by the one that it left behind" {
  var railway = Railway(), traffic = Traffic(), cargo = Cargo()
  start = Platform { town: :threeways, gauge: :narrow }
  expect railway.begin(:shed(:threeways))
  traffic.add_train(edit railway, start)
  cargo.ship(Platform { town: :aldmoor, gauge: :standard }, :eastport, 0)
  age(edit cargo)
  cargo.ship(start, :greyscar, 0)
  age(edit cargo)

  routes = Routes(Layout.open(railway))
  for _ in 0..1000 { traffic.tick(edit railway, edit cargo, routes) }
  expect cargo.at(:heap(Platform { town: :eastport, gauge: :standard })).size == 1
  expect cargo.at(:heap(Platform { town: :greyscar, gauge: :narrow })).size == 1
}

test "a change of wheels takes three seconds, and the crate stays aboard" {
  var railway = Railway(), traffic = Traffic(), cargo = Cargo(), ticks = 0
  start = Platform { town: :threeways, gauge: :narrow }
  expect railway.begin(:shed(:threeways))
  traffic.add_train(edit railway, start)
  cargo.ship(start, :aldmoor, 0)
  routes = Routes(Layout.open(railway))
  traffic.tick(edit railway, edit cargo, routes)
  while railway.trains[0].run is none {
    expect railway.trains[0].wheels == :standard and cargo.at(:train(0)).size == 1 and ticks < 100
    traffic.tick(edit railway, edit cargo, routes)
    ticks += 1
  }

  expect ticks == 3 * 20 and railway.trains[0].is_on(:threeways_aldmoor)
}

test "a train that's being rebuilt doesn't keep another from fetching the crates beside it" {
  var railway = Railway(), traffic = Traffic(), cargo = Cargo()
  heap = Platform { town: :threeways, gauge: :standard }
  traffic.add_train(edit railway, Platform { ..heap, gauge: :narrow })
  traffic.add_train(edit railway, Platform { ..heap, town: :aldmoor })
  traffic.begin_rebuild(0, :standard, edit railway, edit cargo)
  cargo.ship(heap, :northgate, 0)
  routes = Routes(Layout.open(railway))
  for _ in 0..150 { traffic.tick(edit railway, edit cargo, routes) }
  expect cargo.at(:train(1)).size == 1
}
