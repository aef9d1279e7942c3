import ./calendar
import ./country { Town }
import ./fixtures { pass }
import ./gauge { Track }

fn let_decide(edit world: World, months: Int) {
  for _ in 0..months {
    hold_vote(edit world)
    pass(edit world, calendar.ticks_per_month)
  }
}

fn is_finished(world: World) -> Bool {
  world.railway.sections.all(section => section.track == Track { gauge: :broad })
    and Town.all.all(town => world.stranded_in(town) == 0)
}

test "left to itself, the class unites the country, the heaps go, and every train runs again" {
  var world = World.inherited(1)
  while not is_finished(world) {
    expect world.now < (2 + 10) * calendar.ticks_per_year
    let_decide(edit world, 1)
  }

  let_decide(edit world, 24)
  expect world.journeys.average() is some(tenths) and tenths < 40
  expect is_finished(world) and vote(world) is none and world.whole_porter_backlog() == 0
  expect not world.railway.sheds.has(true)
  expect not world.news.any(news => news.event is :bought(_) | :scrapped(_, _))
}

test "the class converts the line at the broad gauge's edge that saves most, and waits for the gang" {
  var world = World(1)
  edge = [
    Line.tarnwick_wendle, :greyscar_wendle, :greyscar_threeways, :northgate_threeways,
    :threeways_aldmoor, :aldmoor_marlow, :eastport_kingsferry,
  ]
  some(:convert(chosen, :broad)) = vote(world) else panic("it isn't a conversion to broad")
  cost = Survey.of(world.plan.after(:convert(chosen, :broad))).cost
  expect edge.has(chosen)
  expect edge.all(line => Survey.of(world.plan.after(:convert(line, :broad))).cost >= cost)

  // It may rebuild a train meanwhile.
  expect world.order(:convert(chosen, :broad))
  while world.railway.section(chosen).work is not none {
    expect vote(world) is none | some(:rebuild(_, :broad))
    world.tick()
  }
}

test "the class converts no line while a train could be rebuilt, even if it has to save up" {
  var world = World.inherited(1), months_saving = 0
  while not is_finished(world) {
    expect world.now < 20 * calendar.ticks_per_year
    could_rebuild =
      Town.all.any(town => world.stranded_in(town) > 0 and world.plan.gauges_in(town).has(:broad))
    expect could_rebuild == (vote(world) is some(:rebuild(_, :broad)))
    if could_rebuild and world.treasury.pounds < 60 { months_saving += 1 }
    let_decide(edit world, 1)
  }

  expect months_saving > 0
}

test "a stranded train is left alone until the gauge that's being spread comes to its town" {
  var world = World(1)
  expect world.order(:convert(:highfell_northgate, :standard))
  pass(edit world, 2 * calendar.ticks_per_month)
  expect world.stranded_in(:northgate) == 1 and vote(world) is some(:convert(_, :broad))
  expect world.order(:third_rail(:northgate_threeways, :broad))
  expect vote(world) == some(:rebuild(Platform { town: :northgate, gauge: :narrow }, :broad))
}
