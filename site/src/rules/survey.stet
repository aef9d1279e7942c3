// What can be told about a layout without running any trains on it.
import ./country { Platform, Town }
import ./layout { Layout, Step }
import ./railway { Train }
import ./routes { Routes, Signposts }

// Of every hundred crates that the towns would like to send, `carries` counts the times that one is
// carried by hand, and `cost` adds up their miles and handling.
pub data Survey { carries: Int, cost: Int }

pub fn Survey.of(layout: Layout) -> Survey {
  routes = Routes(layout)
  var crates = 0, carries = 0, cost = 0
  for from in Town.all {
    for to in Town.all.filter(town => town != from) {
      steps = routes.journey(from, to) else continue
      weight = from.size * to.size
      crates += weight
      carries += weight * steps.count(step => not step.move.is_on_wheels())
      cost += weight * steps.sum(step => step.move.price())
    }
  }

  Survey { carries: (100 * carries).ceil_div(max(crates, 1)), cost: 100 * cost / max(crates, 1) }
}

// A territory is a set of platforms that one wagon can travel between, with no change of wheels.
pub fn territory_count(layout: Layout) -> Int {
  rides = layout.steps().filter(step => step.move is :ride(_))
  unreached(layout, rides, []).size
}

// A platform on each stretch of track that none of these trains can get to, even through a shed.
pub fn unserved(layout: Layout, trains: [Train]) -> List<Platform> {
  steps = layout.steps().filter(step => step.move.is_on_wheels())
  unreached(layout, steps, trains.map(train => train.platform()))
}

// The platforms that have to be added to `starts`, for these steps to reach all of the track.
fn unreached(layout: Layout, steps: [Step], starts: [Platform]) -> List<Platform> {
  var added = List<Platform>()
  loop {
    signposts = Signposts(steps, platform => starts.has(platform) or added.has(platform))
    missed = Platform.all()
      .first_where(platform => layout.reaches(platform) and signposts.cost(platform) is none)
    added.push(missed else return added)
  }
}

// The town that the train is in, or is bound for, has no line of its gauge, and no shed to give it
// other wheels.
pub fn has_no_way_out(train: Train, layout: Layout) -> Bool {
  not layout.has_shed(train.town) and not layout.reaches(train.platform())
}

// How many trains have a way out in the layout `before`, and none in the one `after`.
pub fn count_losing_way_out(trains: [Train], before: Layout, after: Layout) -> Int {
  trains.count(train => has_no_way_out(train, after) and not has_no_way_out(train, before))
}
