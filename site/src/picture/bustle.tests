fn sketched(edit bustle: Bustle, world: World) -> Sketch {
  look = Look.at(world.now, 0.0, 1)
  bustle.update(world, look, 0.05)
  bustle.sketch(world, look)
}

test "there's one crate in the picture for each that's under way, whatever is being built" {
  var world = World.inherited(2), bustle = Bustle()
  _ = world.order(:shed(:threeways))
  _ = world.order(:convert(:aldmoor_marlow, :narrow))
  for _ in 0..400 {
    world.tick()
    expect sketched(edit bustle, world).shapes.count(shape => shape.form == :crate)
      == world.cargo.under_way()
  }
}

test "a coin is tossed for each crate that's delivered" {
  var world = World.inherited(2), bustle = Bustle()
  _ = sketched(edit bustle, world)
  before = world.cargo.delivered
  while world.cargo.delivered == before {
    world.tick()
    _ = sketched(edit bustle, world)
  }

  var coins = Sketch {}
  bustle.coins.draw(edit coins)
  expect coins.shapes.size == world.cargo.delivered - before
}
