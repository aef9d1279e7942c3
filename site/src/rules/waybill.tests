import ./country { Line, town_count }
import ./layout { Layout }
import ./railway { Project, Railway }

test "a waybill divides the cost between miles and handling, and tells of a detour" {
  layout = Layout.planned(Railway())
  expect Waybill.of(Routes(layout), :greyscar, :aldmoor)
    is some(Waybill { miles: 124, handling: 90, detour: 0, .. })

  // The short way is 52 + 57 miles, and the way that needs no porters is 56 + 52 + 58.
  changed = Routes(layout.after(:convert(:skarn_tarnwick, :broad)))
  expect Waybill.of(changed, :skarn, :wendle)
    is some(Waybill { miles: 166, handling: 0, detour: 57, .. })

  // A change of wheels is handling, and not miles.
  expect Waybill.of(Routes(layout.after(:shed(:threeways))), :greyscar, :aldmoor)
    is some(Waybill { miles: 124, handling: 50, detour: 0, .. })
}

test "a way round a closed line isn't said to be cheaper than that line" {
  var railway = Railway()
  expect railway.begin(:convert(:skarn_tarnwick, :broad))
  expect Waybill.of(Routes(Layout.open(railway)), :skarn, :tarnwick)
    is some(Waybill { miles: 162, handling: 0, detour: 0, .. })
}

const no_way = 99_999

// The miles from one town to each, on the lines that aren't closed, whatever their gauges.
fn open_miles(from: Town, railway: Railway) -> List<Int> {
  var miles = List.filled(town_count, no_way)
  miles[Int(from)] = 0
  for _ in 0..town_count {
    for line in Line.all.filter(line => not railway.section(line).is_closed()) {
      (a, b) = (Int(line.start), Int(line.end))
      miles[a] = min(miles[a], miles[b] + line.miles)
      miles[b] = min(miles[b], miles[a] + line.miles)
    }
  }

  miles
}

// Each project's gang works for the given number of ticks, so some finish and some don't.
test "whatever is closed, a detour is measured from the shortest way that a crate could take" (
  from: Town,
  orders: List<(Project, u8)>,
) {
  var railway = Railway()
  for (project, ticks) in orders {
    if railway.begin(project) and project is :convert(line, _) | :third_rail(line, _) {
      for _ in 0..ticks { _ = railway.work_on(line) }
    }
  }

  (routes, miles) = (Routes(Layout.open(railway)), open_miles(from, railway))
  for to in Town.all {
    shortest = Waybill.of(routes, from, to).map(waybill => waybill.miles - waybill.detour)
    expect (shortest else no_way) == miles[Int(to)]
  }
}
