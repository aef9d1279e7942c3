// The cheapest route from every platform to every town, counting both miles and handling.
import ./cheapest { Edge, Way }
import ./country { Platform, Town, platform_count, town_count }
import ./gauge { Gauge }
import ./layout { Layout, Move, Step }

fn edge_of(step: Step) -> Edge {
  Edge { from: step.from.index(), to: step.to().index(), price: step.move.price() }
}

// A signpost on each platform, which points the cheapest way to a set of goals.
pub type Signposts { steps: List<Step>, is_goal: List<Bool>, ways: List<Way?> }
  where ways.size == platform_count
  claim cheapest.is_solved(@ways, @steps.map(edge_of), @is_goal)

pub fn Signposts.new(steps: [Step], is_goal: fn(Platform) -> Bool) -> Signposts {
  goals = List.filled_by(platform_count, index => is_goal(Platform.at(index)))
  Signposts { steps, is_goal: goals, ways: cheapest.search(steps.map(edge_of), goals) }
}

// It's none if there's no way.
pub fn Signposts.cost(self, from: Platform) -> Int? { @ways[from.index()]?.cost }

// It's none at a goal, or if there's no way.
pub fn Signposts.next(self, from: Platform) -> Step? {
  claim if result is some(step) {
    step.from == from
      and @cost(step.to()) is some(rest)
      and rest >= 0
      and @cost(from) is some(cost)
      and cost == step.move.price() + rest
  }

  way = try @ways[from.index()]
  @steps[try way.first]
}

// The steps from this platform to a goal. There are none if there's no way.
pub fn Signposts.follow(self, from: Platform) -> List<Step> {
  claim terminates
  claim @leads_along(result, from) and @next(end_of(result, from)) is none
  claim if @cost(from) is some(cost) {
    result.sum(step => step.move.price()) == cost and @cost(end_of(result, from)) == some(0)
  }

  var steps = List<Step>()
  while @next(steps.last()?.to() else from) is some(step) {
    invariant if @cost(from) is some(cost) {
      @cost(end_of(steps, from)) is some(left)
        and left + steps.sum(step => step.move.price()) == cost
    }

    decreases @cost(end_of(steps, from)) else 0

    steps.push(step)
  }

  steps
}

pub spec fn end_of(steps: [Step], from: Platform) -> Platform { steps.last()?.to() else from }

// Each step is the one that's signposted where the step before it ended.
pub spec fn Signposts.leads_along(self, steps: [Step], from: Platform) -> Bool {
  every k in 0..steps.size {
    @next(if k == 0 { from } else { steps[k - 1].to() }) == some(steps[k])
  }
}

// `steps` has all that the layout allows.
pub type Routes { pub readonly steps: List<Step>, by_town: List<Signposts> }
  where by_town.size == town_count
  claim every to: Town { leads_to(@by_town[Int(to)], to, @steps) }

spec fn leads_to(signposts: Signposts, town: Town, steps: [Step]) -> Bool {
  signposts.steps == steps and every platform: Platform {
    signposts.is_goal.get(platform.index()) == some(platform.town == town)
  }
}

pub fn Routes.new(layout: Layout) -> Routes {
  claim terminates
  claim every step: Step { result.steps.has(step) == layout.allows(step) }

  steps = layout.steps()
  Routes { steps, by_town: Town.all.map(town => signposts_to(town, steps)) }
}

fn signposts_to(town: Town, steps: [Step]) -> Signposts {
  claim result.steps == steps
  claim every platform: Platform { result.is_goal[platform.index()] == (platform.town == town) }

  Signposts(steps, platform => platform.town == town)
}

pub fn Routes.to(self, town: Town) -> read Signposts { @by_town[Int(town)] }

// What a crate on this platform should do next.
pub fn Routes.next(self, from: Platform, to: Town) -> Move? { @to(to).next(from)?.move }

// A cart takes a new crate to whichever of its town's platforms has the cheapest way.
pub fn Routes.best_start(self, from: Town, to: Town) -> Platform? {
  claim if result is some(start) { start.town == from and @to(to).cost(start) is not none }
  claim every gauge: Gauge {
    if @to(to).cost(Platform { town: from, gauge }) is some(other) {
      result is some(start) and @to(to).cost(start) is some(cost) and cost <= other
    }
  }

  var best: Platform? = none, least = 0
  for gauge in Gauge.all {
    start = Platform { town: from, gauge }
    if @to(to).cost(start) is some(cost) and (best is none or cost < least) {
      (best, least) = (start, cost)
    }
  }

  best
}

// The steps that a new crate would take, or none if it couldn't get there.
pub fn Routes.journey(self, from: Town, to: Town) -> List<Step>? {
  claim match @best_start(from, to) {
    none => result is none
    some(start) => result is some(steps)
      and @to(to).leads_along(steps, start)
      and end_of(steps, start).town == to
      and @to(to).cost(start) is some(cost)
      and cost == steps.sum(step => step.move.price())
  }

  @to(to).follow(try @best_start(from, to))
}

// ## Why those routes are the cheapest

// Whether these steps lead, one after another, from a platform to a town.
pub spec fn is_journey(steps: [Step], from: Platform, to: Town) -> Bool {
  step = steps.first() else return from.town == to
  step.from == from and is_journey(steps[1..], step.to(), to)
}

// If the layout allows any journey, the signposts have one too, and it costs no more.
pub proof fn no_journey_is_cheaper(routes: Routes, from: Platform, to: Town, steps: [Step]) {
  require is_journey(steps, from, to) and every step in steps { routes.steps.has(step) }
  claim routes.to(to).cost(from) is some(cost) and cost <= steps.sum(step => step.move.price())

  if steps.size > 0 { no_journey_is_cheaper(routes, steps[0].to(), to, steps[1..]) }
}

// The move that drivers and porters are given is one that the layout allows, and takes exactly its
// price off what's left, which is never negative. They're given none only for a crate that has
// arrived, or that has no way. So following the moves gets there, for the cost that was given.
pub proof fn each_move_pays_its_way(routes: Routes, from: Platform, to: Town) {
  spec signposts = routes.to(to)
  spec left = signposts.cost(from)
  claim match routes.next(from, to) {
    none => signposts.next(from) is none and (left is none or (from.town == to and left == some(0)))
    some(move) => {
      step = Step { from, move }
      signposts.next(from) == some(step)
        and routes.steps.has(step)
        and signposts.cost(step.to()) is some(rest)
        and rest >= 0
        and left is some(cost)
        and cost > 0
        and cost == move.price() + rest
    }
  }
}
