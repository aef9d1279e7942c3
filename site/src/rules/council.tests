import ./calendar
import ./gauge { Track }

test "left to itself, the class unites the country, the heaps go, and every train runs again" {
  var world = World.inherited(1)
  for _ in 0..15 * 12 {
    if vote(world) is some(project) { _ = world.order(project) }
    for _ in 0..calendar.ticks_per_month { world.tick() }
  }

  expect world.railway.sections.all(section => section.track == Track { gauge: :broad })
  expect vote(world) is none and world.whole_backlog() == 0
  expect world.railway.sheds.has(true) and Town.all.all(town => world.stranded_in(town) == 0)
}
