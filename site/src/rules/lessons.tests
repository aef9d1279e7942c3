import ./fixtures { pass, save_up_and_order }
import ./railway { Project }

// It goes on well past the last gang's finish, in case a lesson is wrongly done later.
fn wait_out_works(edit world: World) {
  pass(edit world, 400)
  expect world.railway.sections.all(section => section.work is none)
}

fn done(world: World) -> List<Lesson> {
  survey = Survey.of(world.plan)
  Lesson.all.filter(lesson => lesson.is_done(world, survey, none))
}

test "a project's lesson is done when the work is, and no other is done with it" {
  (project, lesson) = each(
    (Project.convert(:skarn_highfell, :broad), Lesson.convert),
    (Project.third_rail(:skarn_highfell, :broad), Lesson.third_rail),
    (Project.shed(:marlow), Lesson.shed),
  )
  var world = World(1)
  save_up_and_order(edit world, project)
  expect done(world).is_empty() == (lesson != :shed)
  wait_out_works(edit world)
  expect done(world) == [lesson]
}

test "it takes three stranded trains, and two won't do" {
  // Each of these lines is the only one of its gauge at the town where its train starts.
  var world = World(1)
  save_up_and_order(edit world, :convert(:highfell_northgate, :standard))
  save_up_and_order(edit world, :convert(:greyscar_threeways, :standard))
  expect not done(world).has(:strand)
  save_up_and_order(edit world, :convert(:aldmoor_marlow, :broad))
  expect done(world).has(:strand)
}

test "the carries have to be cut to ten, and eleven won't do" {
  is_done =
    [10, 11].map(carries => Lesson.cut_carries.is_done(World(1), Survey { carries, cost: 0 }, none))
  expect is_done == [true, false]
}

test "third rails can unite the country, but not until the last is laid" {
  var world = World(1)
  for line in Line.all.filter(line => line.first_gauge != :broad) {
    save_up_and_order(edit world, :third_rail(line, :broad))
    expect not done(world).has(:unite)
  }

  wait_out_works(edit world)
  expect done(world) == [:third_rail, :cut_carries, :unite]
}

test "the country isn't united while a line is being relaid in another gauge" {
  var world = World(1)
  last = Line.skarn_highfell
  for line in Line.all.filter(line => line.first_gauge != :broad and line != last) {
    save_up_and_order(edit world, :third_rail(line, :broad))
  }

  pass(edit world, 2000)
  expect world.order(:third_rail(last, :broad)) and world.order(:convert(:marlow_pippin, :narrow))
  for _ in 0..400 {
    world.tick()
    expect not done(world).has(:unite)
  }
}

test "taking up a rail isn't a conversion, and a gauge that's going doesn't unite the country" {
  var world = World(1)
  last = Line.greyscar_threeways
  for line in Line.all.filter(line => line.first_gauge != :broad) {
    save_up_and_order(edit world, :third_rail(line, :broad))
  }

  wait_out_works(edit world)
  expect done(world).has(:unite) and world.order(:take_up(last, :broad))

  // A broad train is on the line, so its rail is still down.
  expect world.railway.section(last).track.fits(:broad) and not done(world).has(:unite)
  wait_out_works(edit world)
  expect done(world) == [:third_rail, :cut_carries]
}
