// The route that a crate would take between two towns, and what it would cost.
import ./cheapest { Edge }
import ./country { Town }
import ./layout { Step }
import ./routes { Routes }

// `detour` is how many more miles it goes than it would if the open lines were all of one gauge.
pub data Waybill { steps: List<Step>, miles: Int, handling: Int, detour: Int }

// It's none if closed lines leave no way.
pub fn Waybill.of(routes: Routes, from: Town, to: Town) -> Waybill? {
  // The class is shown the way that a new crate would take, and its true cost.
  claim result?.steps == routes.journey(from, to)
  claim if result is some(waybill) {
    routes.best_start(from, to) is some(start)
      and routes.to(to).cost(start) is some(cost)
      and cost == waybill.miles + waybill.handling
  }

  steps = try routes.journey(from, to)
  cost = steps.sum(step => step.move.price())
  miles = steps.sum(step => if step.move is :ride(line) { line.miles } else { 0 })
  shortest = fewest_miles(routes, from, to) else panic("the journey is itself a way")
  Waybill { steps, miles, handling: cost - miles, detour: miles - shortest }
}

// The length of the shortest way that's open, if handling were free. It's none if there's no way.
fn fewest_miles(routes: Routes, from: Town, to: Town) -> Int? {
  rides = routes.steps.filter(step => step.move is :ride(_)).map(step => Edge {
    from: Int(step.from.town),
    to: Int(step.to().town),
    price: step.move.price(),
  })

  cheapest.search(rides, Town.all.map(town => town == to))[Int(from)]?.cost
}
