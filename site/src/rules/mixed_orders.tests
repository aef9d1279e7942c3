// Orders for the fleet among orders for the track, with the inspector watching every crate.
import random
import ./country { Line, Platform }
import ./fixtures { expect_alike, expect_all_to_arrive, reopened, rich_world }
import ./fleet { FleetOrder }
import ./gauge { Gauge }
import ./inspector { Inspector }
import ./railway { Project }
import ./world { Event, World }

// An order that's drawn blind is nearly always refused, so this picks among those on offer.
fn pick_order(world: World, edit rng: random.Rng) -> FleetOrder? {
  kind = rng.below(3)
  orders = Platform.all().flat_map(at => match kind {
    0 => Gauge.all.map(to => FleetOrder.rebuild(at, to))
    1 => [FleetOrder.scrap(at)]
    else => [FleetOrder.buy(at)]
  })

  on_offer = orders.filter(order => world.can_order_fleet(order))
  if on_offer.is_empty() { none } else { on_offer[rng.below(on_offer.size)] }
}

// Converting all of a town's lines is the surest way to strand a train.
fn pick_projects(edit rng: random.Rng) -> List<Project> {
  (line, gauge) = (Line.all[rng.below(Line.all.size)], Gauge.all[rng.below(3)])
  match rng.below(10) {
    0 => [:shed(line.end)]
    1 => [:third_rail(line, gauge)]
    2..=4 => [:convert(line, gauge)]
    else => line.end.lines().map(other => Project.convert(other, gauge))
  }
}

// Lays a third rail and takes up a rail, half the time from under a train if there's one to be had.
// Now and then it orders something else as well.
fn pick_rails(world: World, edit rng: random.Rng) -> List<Project> {
  var projects = if rng.below(3) == 0 { pick_projects(edit rng) } else { [] }
  projects.push(:third_rail(Line.all[rng.below(Line.all.size)], Gauge.all[rng.below(3)]))
  spare = Line.all
    .flat_map(line => Gauge.all.map(gauge => Project.take_up(line, gauge)))
    .filter(project => world.can_order(project))
  in_use = spare.filter(
    project => project is :take_up(line, gauge) and world.railway.trains_on_rail(line, gauge) > 0
  )
  choices = if rng.below(2) == 0 and not in_use.is_empty() { in_use } else { spare }
  if spare.size > 2 { projects.push(choices[rng.below(choices.size)]) }
  projects
}

// Gives some projects and an order for the fleet, and waits some ticks, for each of these pauses.
// Then it waits for every crate that's under way. Returns the fleet's orders, and all the news.
fn play(seed: Int, pauses: [u8], takes_up_rails: Bool = false) -> (List<FleetOrder>, List<Event>) {
  var world = rich_world(seed, 600 * pauses.size)
  var inspector = Inspector(), rng = random.new(seed), given = List<FleetOrder>()
  for _ in 0..600 { inspector.tick(edit world) }
  for ticks in pauses {
    projects = if takes_up_rails { pick_rails(world, edit rng) } else { pick_projects(edit rng) }
    for project in projects { _ = world.order(project) }
    if pick_order(world, edit rng) is some(order) {
      inspector.order_fleet(edit world, order)
      given.push(order)
    }

    expect_alike(reopened(world), world)
    for _ in 0..ticks { inspector.tick(edit world) }
  }

  expect_all_to_arrive(edit world)
  free = world.news.count(news => news.event is :train_delivered(_))
  (bought, scrapped) = (given.count(it => it is :buy(_)), given.count(it => it is :scrap(_)))
  expect world.railway.trains.size == 26 + free + bought - scrapped
  (given, world.news.map(news => news.event))
}

test "through a long run of every kind of order, no crate or train goes astray" {
  set_time_limit(2m)
  (given, _) = play(1, List.filled_by(80, k => u8(k % 4 * 20)))
  expect given.count(order => order is :rebuild(_, _)) > 5
  expect given.count(order => order is :scrap(_)) > 5 and given.count(order => order is :buy(_)) > 5
}

type Pauses = List<u8> where it.size <= 24

test "however the fleet is run, crates go the cheapest way and arrive, and the game reopens" (
  seed: u16,
  pauses: Pauses,
) {
  set_time_limit(5m)
  _ = play(seed, pauses)
}

test "through a long run of rails laid and taken up, no crate or train goes astray" {
  set_time_limit(2m)
  (_, events) = play(1, List.filled_by(80, k => u8(k % 4 * 30)), takes_up_rails: true)

  // Only a rail that had to wait for a train is in the news as begun.
  waited = events.count(event => event is :begun(:take_up(_, _)))
  expect waited > 5 and events.count(event => event is :finished(:take_up(_, _))) > waited + 5
}

test "whenever rails are taken up, crates go the cheapest way and arrive, and the game reopens" (
  seed: u16,
  pauses: Pauses,
) {
  set_time_limit(5m)

  // The first pauses are long enough to lay some third rails.
  _ = play(seed, List.filled(4, u8(150)) + pauses, takes_up_rails: true)
}
