import ./country { Line }
import ./railway { Project, Railway }
import ./survey { Survey }

fn planned(projects: [Project]) -> Layout {
  var railway = Railway()
  for project in projects { _ = railway.begin(project) }
  Layout.planned(railway)
}

fn moves(layout: Layout, from: Town, to: Town) -> List<Move>? {
  Routes(layout).journey(from, to).map(steps => steps.map(step => step.move))
}

test "freight goes a long way round to avoid handling, until a shed makes the short way cheaper" {
  // By Tarnwick it's 52 + 57 miles and a change of gauge, and by Highfell 56 + 52 + 58 and none.
  var projects: List<Project> = [:convert(:skarn_tarnwick, :broad)]
  expect moves(planned(projects), :skarn, :wendle)
    == some([:ride(:skarn_highfell), :ride(:highfell_greyscar), :ride(:greyscar_wendle)])

  projects.push(:shed(:tarnwick))
  expect moves(planned(projects), :skarn, :wendle)
    == some([:ride(:skarn_tarnwick), :through_shed(:narrow), :ride(:tarnwick_wendle)])
}

test "a crate changes gauge by porters, or through a shed if there is one" {
  expect moves(planned([]), :greyscar, :aldmoor)
    == some([:ride(:greyscar_threeways), :by_porters(:standard), :ride(:threeways_aldmoor)])
  expect moves(planned([:shed(:threeways)]), :greyscar, :aldmoor)
    == some([:ride(:greyscar_threeways), :through_shed(:standard), :ride(:threeways_aldmoor)])
  expect moves(planned([:third_rail(:threeways_aldmoor, :narrow)]), :greyscar, :aldmoor)
    == some([:ride(:greyscar_threeways), :ride(:threeways_aldmoor)])
}

test "freight goes round a closed line, and has no route to a town that's cut off" {
  var railway = Railway()
  _ = railway.begin(:convert(:skarn_highfell, :broad))
  expect moves(Layout.open(railway), :skarn, :highfell)
    == some([:ride(:skarn_tarnwick), :ride(:tarnwick_greyscar), :ride(:highfell_greyscar)])
  _ = railway.begin(:convert(:skarn_tarnwick, :broad))
  expect moves(Layout.open(railway), :highfell, :skarn) is none
}

// This is Floyd and Warshall's method, and shares no prices or steps with the code that it checks.
fn plain_costs(layout: Layout) -> List<List<Int>> {
  var costs = List.filled(51, List.filled(51, 99_999))
  for a in 0..51 {
    for b in 0..51 {
      if a / 3 != b / 3 { continue }
      costs[a][b] = if a == b { 0 } else if layout.has_shed(Town.all[a / 3]) { 50 } else { 90 }
    }
  }

  for line in Line.all {
    track = layout.track(line) else continue
    for gauge in [track.gauge, track.third_rail else track.gauge] {
      (a, b) = (Int(line.start) * 3 + Int(gauge), Int(line.end) * 3 + Int(gauge))
      (costs[a][b], costs[b][a]) = (line.miles, line.miles)
    }
  }

  for via in 0..51 {
    for a in 0..51 {
      for b in 0..51 {
        costs[a][b] = min(costs[a][b], costs[a][via] + costs[via][b])
      }
    }
  }

  costs
}

test "a journey costs what a plain model says is the least" (
  projects: List<Project>,
  from: Town,
  to: Town,
) {
  layout = planned(projects)
  costs = plain_costs(layout)
  var least = 99_999
  for a in 0..3 {
    for b in 0..3 {
      least = min(least, costs[Int(from) * 3 + a][Int(to) * 3 + b])
    }
  }

  expect moves(layout, from, to).map(found => found.sum(move => move.price())) == some(least)
}

test "a survey's cost is the plain model's, weighted by the sizes of the towns" (
  projects: List<Project>,
) {
  set_time_limit(2m)
  layout = planned(projects)
  costs = plain_costs(layout)
  var total = 0
  for from in Town.all {
    for to in Town.all {
      var least = 99_999
      for a in 0..3 {
        for b in 0..3 {
          least = min(least, costs[Int(from) * 3 + a][Int(to) * 3 + b])
        }
      }

      total += from.size * to.size * least
    }
  }

  // The sizes add up to 34, and their squares to 76.
  expect Survey.of(layout).cost == 100 * total / (34 * 34 - 76)
}
