import ./calendar
import ./gauge { Track }

test "left to itself, the class unites the country, the heaps go, and every train runs again" {
  var world = World.inherited(1)
  for _ in 0..15 * 12 {
    if vote(world) is some(project) { _ = world.order(project) }
    for _ in 0..calendar.ticks_per_month { world.tick() }
  }

  expect world.railway.sections.all(section => section.track == Track { gauge: :broad })
  expect vote(world) is none and world.whole_backlog() == 0
  expect world.railway.sheds.has(true) and Town.all.all(town => world.stranded_in(town) == 0)
}

test "the class converts the line at the broad gauge's edge that saves most, and waits for the gang" {
  var world = World(1)
  edge = [
    Line.tarnwick_wendle, :greyscar_wendle, :greyscar_threeways, :northgate_threeways,
    :threeways_aldmoor, :aldmoor_marlow, :eastport_kingsferry,
  ]
  some(:convert(chosen, :broad)) = vote(world) else panic("it isn't a conversion to broad")
  cost = Survey.of(world.plan.after(:convert(chosen, :broad))).cost
  expect edge.has(chosen)
  expect edge.all(line => Survey.of(world.plan.after(:convert(line, :broad))).cost >= cost)
  expect world.order(:convert(chosen, :broad)) and vote(world) is none
}

test "while there are lines to convert, a shed goes up for three stranded trains and not for fewer" {
  var world = World.inherited(1), sheds = 0
  while world.railway.miles_of(:broad) < Line.all.sum(line => line.miles) {
    expect world.now < 20 * calendar.ticks_per_year
    if vote(world) is some(project) {
      has_fleet = Town.all.any(town => world.stranded_in(town) >= 3)
      expect if project is :shed(town) { world.stranded_in(town) >= 3 } else { not has_fleet }
      if world.order(project) and has_fleet { sheds += 1 }
    }

    for _ in 0..calendar.ticks_per_month { world.tick() }
  }

  expect sheds > 0
}
