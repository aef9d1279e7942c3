// Why the running world's routes are the cheapest.
part of world

// At any moment, no journey over the track that's open costs less than the signposted one.
pub proof fn no_open_journey_is_cheaper(world: World, from: Platform, to: Town, steps: [Step]) {
  require is_journey(steps, from, to) and every step in steps { step.is_open_on(world.railway) }
  claim world.routes.to(to).cost(from) is some(cost)
    and cost <= steps.sum(step => step.move.price())

  routes.no_journey_is_cheaper(world.routes, from, to, steps)
}

// The move that drivers and porters are given is open today.
pub proof fn each_move_is_open(world: World, from: Platform, to: Town) {
  claim if world.routes.next(from, to) is some(move) {
    Step { from, move }.is_open_on(world.railway)
  }

  routes.each_move_pays_its_way(world.routes, from, to)
}
