// The route that a crate would take between two towns, and what it would cost.
import ./country { Town }
import ./layout { Layout, Step }
import ./railway { Railway }
import ./routes { Routes }

// `detour` is how many more miles it goes than it would if every line were open and of one gauge.
pub data Waybill { steps: List<Step>, miles: Int, handling: Int, detour: Int }

// It's none if closed lines leave no way.
pub fn Waybill.of(routes: Routes, from: Town, to: Town) -> Waybill? {
  // The class is shown the way that a new crate would take, and its true cost.
  claim result?.steps == routes.journey(from, to)
  claim if result is some(waybill) {
    routes.best_start(from, to) is some(start)
      and routes.to(to).cost(start) is some(cost)
      and cost == waybill.miles + waybill.handling
  }

  steps = try routes.journey(from, to)
  cost = steps.sum(step => step.move.price())
  miles = steps.sum(step => if step.move is :ride(line) { line.miles } else { 0 })
  Waybill { steps, miles, handling: cost - miles, detour: miles - fewest_miles[Int(from)][Int(to)] }
}

const fewest_miles: List<List<Int>> = distances()

fn distances() -> List<List<Int>> {
  routes = Routes(Layout.of_one_gauge())
  Town.all.map(from => Town.all.map(to => {
    (routes.journey(from, to) else panic("the lines join every town")).sum(
      step => step.move.price()
    )
  }))
}

test "a waybill divides the cost between miles and handling, and tells of a detour" {
  layout = Layout.planned(Railway())
  expect Waybill.of(Routes(layout), :greyscar, :aldmoor)
    is some(Waybill { miles: 124, handling: 90, detour: 0, .. })

  // The short way is 52 + 57 miles, and the way that needs no porters is 56 + 52 + 58.
  changed = Routes(layout.after(:convert(:skarn_tarnwick, :broad)))
  expect Waybill.of(changed, :skarn, :wendle)
    is some(Waybill { miles: 166, handling: 0, detour: 57, .. })

  // A change of wheels is handling, and not miles.
  expect Waybill.of(Routes(layout.after(:shed(:threeways))), :greyscar, :aldmoor)
    is some(Waybill { miles: 124, handling: 50, detour: 0, .. })
}
