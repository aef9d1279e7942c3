// The whole country in motion. It's all whole numbers, and the same seed gives the same history.
// This file has what a World is, and what always holds of it. What it does is in world/.
import json { Json }
import ./calendar
import ./cargo { Cargo, Crate, Hold }
import ./country { Line, Platform, Town }
import ./fleet { FleetOrder }
import ./gauge { Gauge }
import ./journeys { Journeys }
import ./layout { Layout, Step }
import ./porters { Porters }
import ./railway {
  Project, Railway, Section, Train, changes_only_train, has_been_worked_on, has_begun, has_rolled,
  has_taken_up, keep_their_distance, keeps_to_the_plan, moves_trains_lawfully, spares_lines_in_use,
}
import ./routes { Routes, is_journey }
import ./survey
import ./trade { Trade }
import ./traffic { Traffic }
import ./treasury { Treasury }

part world/tick, world/projects, world/fleet_orders, world/counts, world/snapshot
part world/cheapest_routes, proofs/world

pub const months_remembered = 72

pub type Event =
  | begun(Project)
  | finished(Project)
  | train_delivered(Platform)
  | bought(Platform)
  | rebuild_begun(Platform, to: Gauge)
  | rebuilt(Platform)
  | scrapped(Platform, id: Int)

pub Event is Json

pub data News is Json { tick: Int, event: Event }

// `plan` is the layout once the gangs have finished, and `routes` are for what's open today.
// `monthly_backlogs` has the crates that were waiting for porters as each month began.
pub type World {
  pub readonly now: Int = 0,
  pub readonly railway: Railway,
  pub readonly cargo: Cargo,
  pub readonly routes: Routes,
  pub readonly traffic: Traffic,
  pub readonly porters: Porters,
  pub readonly treasury: Treasury = Treasury(),
  pub readonly plan: Layout,
  pub readonly news: List<News> = [],
  pub readonly monthly_backlogs: List<Int> = [],
  pub readonly journeys: Journeys = Journeys(),
  trade: Trade,
}
  // The routes are never out of date, and never count on track that's only planned.
  claim every step: Step { @routes.steps.has(step) == step.is_open_on(@railway) }
  claim @plan.is_plan_of(@railway)
  // Even where two ways cost the same, the routes depend on the track alone, so they needn't be
  // saved.
  claim if Routes(Layout.open(@railway)) returns fresh { identical(@routes, fresh) }
  claim @porters.account_for(@cargo) and traffic.fits_in_trains(@cargo, @railway.trains)
  // No train runs into the back of another. A Railway can't promise this, as its trains roll in
  // turn.
  claim keep_their_distance(@railway.trains)
  claim traffic.rebuilds_are_empty(@cargo, @railway.trains)
  claim accounts_for_every_train(@news, @railway.trains)
  // These hold of a whole tick, so they can't be got round by taking two lawful steps in one.
  claim every pub method { follows_signposts(old self, self) }
  claim every pub method { spares_lines_in_use(old @railway, @railway) }
  // So only `order_fleet` takes a train away, or changes its wheels outside a shed.
  claim every pub method except [order_fleet] { moves_trains_lawfully(old @railway, @railway) }
  claim every pub method {
    @cargo.shipped >= old @cargo.shipped and @cargo.delivered >= old @cargo.delivered
  }

// The fleet is the 26 that were inherited, plus those that were bought or given, less those
// scrapped.
spec fn accounts_for_every_train(news: [News], trains: [Train]) -> Bool {
  gained = news.count(story => story.event is :bought(_) | :train_delivered(_))
  trains.size == 26 + gained - news.count(story => story.event is :scrapped(_, _))
}

// The crate is in this platform's heap, or is with a train or a porter that's there or on the way.
spec fn World.has_at(self, platform: Platform, crate: Crate) -> Bool {
  traffic.trains_have_at(platform, crate, @cargo, @railway.trains)
    or @porters.have_at(platform, crate, @cargo)
}

spec fn World.starts_at(self, platform: Platform, crate: Crate) -> Bool {
  @has_at(platform, crate) or trade.is_new_at(platform, crate, @cargo, @routes)
}

// Each crate is where it was, or has taken the one step that its signpost pointed to.
spec fn follows_signposts(before: World, after: World) -> Bool {
  every platform: Platform, crate: Crate {
    if after.has_at(platform, crate) {
      before.starts_at(platform, crate) or any step: Step {
        before.starts_at(step.from, crate)
          and before.routes.next(step.from, crate.to) == some(step.move)
          and step.to() == platform
      }
    }
  }
}

// Each company starts with a train for each of its lines.
pub fn World.new(seed: Int) -> World {
  var railway = Railway(), traffic = Traffic()
  for line in Line.all {
    traffic.add_train(edit railway, Platform { town: line.end, gauge: line.first_gauge })
  }

  World {
    railway,
    cargo: Cargo(),
    routes: Routes(Layout.open(railway)),
    traffic,
    porters: Porters(),
    plan: Layout.planned(railway),
    trade: Trade(seed),
  }
}

// The class takes over a railway that has been running for two years, so there are heaps from the
// start. The companies keep what they earned.
pub fn World.inherited(seed: Int) -> World {
  var world = World(seed)
  for _ in 0..2 * calendar.ticks_per_year { world.tick() }
  World { ..world, treasury: Treasury() }
}

// News of a train that comes or goes is written along with that change, so the two always agree.
fn World.announce(edit self, event: Event) {
  proved require event is not :bought(_) | :train_delivered(_) | :scrapped(_, _)

  @news.push(News { tick: @now, event })
}
