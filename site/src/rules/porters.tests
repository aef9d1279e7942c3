import ./layout { Layout }
import ./railway { Railway }

const narrow_side = Platform { town: :threeways, gauge: :narrow }
const broad_side = Platform { town: :threeways, gauge: :broad }

fn work(edit porters: Porters, edit cargo: Cargo, routes: Routes, ticks: Int) {
  for now in 0..ticks { porters.tick(edit cargo, routes, now) }
}

test "a porter carries a crate to the gauge that it needs, and leaves one that needs no change" {
  var porters = Porters(), cargo = Cargo()
  routes = Routes(Layout.open(Railway()))
  cargo.ship(narrow_side, :skarn, 0)
  cargo.ship(narrow_side, :pippin, 0)
  expect porter_backlog(:threeways, cargo, routes) == 1

  work(edit porters, edit cargo, routes, carry_ticks)
  expect cargo.at(:heap(narrow_side)).size == 1 and cargo.at(:heap(broad_side)).is_empty()
  work(edit porters, edit cargo, routes, 1)
  expect cargo.at(:heap(broad_side)).map(crate => crate.to) == [:pippin]
}

test "a larger heap brings out more porters, up to the town's eight" {
  routes = Routes(Layout.open(Railway()))
  for (crates, hands) in [(5, 1), (30, 3), (200, 8)] {
    var porters = Porters(), cargo = Cargo()
    for _ in 0..crates { cargo.ship(narrow_side, :pippin, 0) }
    work(edit porters, edit cargo, routes, 119)
    expect porters.errands.count(errand => errand is not none) == hands
    expect Town.all.all(
      town => porters.in_town(town).size == if town == :threeways { hands } else { 0 }
    )
  }
}

test "there's no work for porters in a town that has a shed" {
  var porters = Porters(), cargo = Cargo(), railway = Railway()
  _ = railway.begin(:shed(:threeways))
  cargo.ship(narrow_side, :pippin, 0)
  work(edit porters, edit cargo, Routes(Layout.open(railway)), 100)
  expect cargo.at(:heap(narrow_side)).size == 1
}
