import ./country { Platform }
import ./layout { Layout }
import ./railway { Railway }

test "towns stop sending when nothing arrives, and never send to themselves" {
  var trade = Trade(1), cargo = Cargo()
  routes = Routes(Layout.open(Railway()))
  for now in 0..20_000 { trade.tick(edit cargo, routes, now) }
  expect cargo.under_way() == Town.all.sum(credit)
  expect Platform
    .all()
    .all(platform => cargo.at(:heap(platform)).all(crate => crate.to != platform.town))
}
