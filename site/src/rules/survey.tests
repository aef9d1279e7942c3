import ./country { Line }
import ./railway { Project, Railway }

fn after(projects: [Project]) -> Layout {
  var layout = Layout.planned(Railway())
  for project in projects { layout = layout.after(project) }
  layout
}

test "a conversion can split a territory, and a later one can join it again" {
  expect territory_count(after([])) == 3
  island: Project = :convert(:skarn_highfell, :standard)
  expect territory_count(after([island])) == 4
  expect territory_count(after([island, :convert(:highfell_northgate, :standard)])) == 3
  expect territory_count(after([island, :third_rail(:highfell_northgate, :standard)])) == 3
}

test "with one gauge, there's one territory and nothing is carried by hand" {
  united = after(Line.all.map(line => Project.convert(line, :narrow)))
  expect territory_count(united) == 1 and Survey.of(united).carries == 0
  expect Survey.of(united).cost < Survey.of(after([])).cost
}

test "a town whose lines are all of another gauge has all of its freight carried" {
  // Skarn's size is 1 of the country's 34, so it has 2 × 33 of the 34² - 76 = 1080 shares of trade.
  var projects = Line.all.map(line => Project.convert(line, :narrow))
  projects.extend(Town.skarn.lines().map(line => Project.convert(line, :broad)))

  // Its neighbors, of size 2 each, take theirs straight from the wagon. That leaves 58 in 1080.
  expect Survey.of(after(projects)).carries == 6

  // A change of wheels isn't a carry.
  projects.extend([:shed(:highfell), :shed(:tarnwick)])
  expect Survey.of(after(projects)).carries == 0
}

test "a train has no way out without its gauge, unless there's a shed" {
  train = Train { wheels: :narrow, town: :northgate }
  cut: Project = :convert(:highfell_northgate, :standard)
  expect not has_no_way_out(train, after([])) and has_no_way_out(train, after([cut]))
  expect not has_no_way_out(train, after([cut, :shed(:northgate)]))
}
