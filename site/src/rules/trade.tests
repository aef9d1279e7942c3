import ./country { Platform }
import ./layout { Layout }
import ./railway { Railway }

test "towns stop sending when nothing arrives, and never send to themselves" {
  var trade = Trade(1), cargo = Cargo()
  routes = Routes(Layout.open(Railway()))
  for now in 0..20_000 { trade.tick(edit cargo, routes, now) }
  expect cargo.under_way() == Town.all.sum(credit)
  expect Platform
    .all()
    .all(platform => cargo.at(:heap(platform)).all(crate => crate.to != platform.town))
}

test "a town that's at its limit sends again once its own crates have arrived, and no other does" {
  var trade = Trade(1), cargo = Cargo()
  routes = Routes(Layout.open(Railway()))
  for now in 0..20_000 { trade.tick(edit cargo, routes, now) }

  var later = Cargo()
  trade.note_arrivals(List.filled_by(3, id => Crate { id, from: :marlow, to: :skarn }))
  for now in 0..20_000 { trade.tick(edit later, routes, now) }
  expect later.holds.values().flat_map(crates => crates.map(crate => crate.from))
    == [:marlow, :marlow, :marlow]
}

test "a town sends about twice as much in its busy season" {
  var trade = Trade(1), by_season = [0; 4]
  routes = Routes(Layout.open(Railway()))
  for now in 0..100 * calendar.ticks_per_year {
    var cargo = Cargo()
    trade.tick(edit cargo, routes, now)
    for _, crates in cargo.holds {
      by_season[Int(calendar.season(now))] += crates.count(crate => crate.from == :greyscar)
      trade.note_arrivals(crates)
    }
  }

  // Greyscar sends coal, so that's winter.
  expect by_season[..3].all(quiet => 16 * quiet < 10 * by_season[3] < 24 * quiet)
}
