// The whole country in motion. It's all whole numbers, and the same seed gives the same history.
import json { Json }
import ./calendar
import ./cargo { Cargo, Crate, Hold }
import ./country { Line, Platform, Town }
import ./fleet { FleetOrder }
import ./gauge { Gauge }
import ./journeys { Journeys }
import ./layout { Layout, Step }
import ./porters { Porters }
import ./railway {
  Project, Railway, Section, Train, changes_only_train, has_been_worked_on, has_begun, has_rolled,
  has_taken_up, keep_their_distance, keeps_to_the_plan, moves_trains_lawfully, spares_lines_in_use,
}
import ./routes { Routes, is_journey }
import ./survey
import ./trade { Trade }
import ./traffic { Traffic }
import ./treasury { Treasury }

part proofs/world

pub const months_remembered = 72

pub type Event =
  | begun(Project)
  | finished(Project)
  | train_delivered(Platform)
  | bought(Platform)
  | rebuild_begun(Platform, to: Gauge)
  | rebuilt(Platform)
  | scrapped(Platform, id: Int)

pub Event is Json

pub data News is Json { tick: Int, event: Event }

// `plan` is the layout once the gangs have finished, and `routes` are for what's open today.
// `monthly_backlogs` has the crates that were waiting for porters as each month began.
pub type World {
  pub readonly now: Int = 0,
  pub readonly railway: Railway,
  pub readonly cargo: Cargo,
  pub readonly routes: Routes,
  pub readonly traffic: Traffic,
  pub readonly porters: Porters,
  pub readonly treasury: Treasury = Treasury(),
  pub readonly plan: Layout,
  pub readonly news: List<News> = [],
  pub readonly monthly_backlogs: List<Int> = [],
  pub readonly journeys: Journeys = Journeys(),
  trade: Trade,
}
  // The routes are never out of date, and never count on track that's only planned.
  claim every step: Step { @routes.steps.has(step) == step.is_open_on(@railway) }
  claim @plan.is_plan_of(@railway)
  // Even where two ways cost the same, the routes depend on the track alone, so they needn't be
  // saved.
  claim if Routes(Layout.open(@railway)) returns fresh { identical(@routes, fresh) }
  claim @porters.account_for(@cargo) and traffic.fits_in_trains(@cargo, @railway.trains)
  // No train runs into the back of another. A Railway can't promise this, as its trains roll in
  // turn.
  claim keep_their_distance(@railway.trains)
  claim traffic.rebuilds_are_empty(@cargo, @railway.trains)
  claim accounts_for_every_train(@news, @railway.trains)
  // These hold of a whole tick, so they can't be got round by taking two lawful steps in one.
  claim every pub method { follows_signposts(old self, self) }
  claim every pub method { spares_lines_in_use(old @railway, @railway) }
  // So only `order_fleet` takes a train away, or changes its wheels outside a shed.
  claim every pub method except [order_fleet] { moves_trains_lawfully(old @railway, @railway) }
  claim every pub method {
    @cargo.shipped >= old @cargo.shipped and @cargo.delivered >= old @cargo.delivered
  }

// The fleet is the 26 that were inherited, plus those that were bought or given, less those
// scrapped.
spec fn accounts_for_every_train(news: [News], trains: [Train]) -> Bool {
  gained = news.count(story => story.event is :bought(_) | :train_delivered(_))
  trains.size == 26 + gained - news.count(story => story.event is :scrapped(_, _))
}

// The crate is in this platform's heap, or is with a train or a porter that's there or on the way.
spec fn World.has_at(self, platform: Platform, crate: Crate) -> Bool {
  traffic.trains_have_at(platform, crate, @cargo, @railway.trains)
    or @porters.have_at(platform, crate, @cargo)
}

spec fn World.starts_at(self, platform: Platform, crate: Crate) -> Bool {
  @has_at(platform, crate) or trade.is_new_at(platform, crate, @cargo, @routes)
}

// Each crate is where it was, or has taken the one step that its signpost pointed to.
spec fn follows_signposts(before: World, after: World) -> Bool {
  every platform: Platform, crate: Crate {
    if after.has_at(platform, crate) {
      before.starts_at(platform, crate) or any step: Step {
        before.starts_at(step.from, crate)
          and before.routes.next(step.from, crate.to) == some(step.move)
          and step.to() == platform
      }
    }
  }
}

// Each company starts with a train for each of its lines.
pub fn World.new(seed: Int) -> World {
  var railway = Railway(), traffic = Traffic()
  for line in Line.all {
    traffic.add_train(edit railway, Platform { town: line.end, gauge: line.first_gauge })
  }

  World {
    railway,
    cargo: Cargo(),
    routes: Routes(Layout.open(railway)),
    traffic,
    porters: Porters(),
    plan: Layout.planned(railway),
    trade: Trade(seed),
  }
}

// The class takes over a railway that has been running for two years, so there are heaps from the
// start. The companies keep what they earned.
pub fn World.inherited(seed: Int) -> World {
  var world = World(seed)
  for _ in 0..2 * calendar.ticks_per_year { world.tick() }
  World { ..world, treasury: Treasury() }
}

pub fn World.can_order(self, project: Project) -> Bool {
  // The last pound may be spent, and no more.
  claim result == (@railway.allows(project) and @treasury.pounds >= treasury.price(project))

  @railway.allows(project) and @treasury.can_pay(treasury.price(project))
}

// No driver has longer to wait, and a train of any other gauge may set out just where it could.
spec fn holds_up_only(gauge: Gauge, before: World, after: World) -> Bool {
  (every id, driver in before.traffic.drivers { after.traffic.drivers.get(id) == some(driver) })
    and every train: Train, line: Line {
      train.wheels == gauge
        or after.railway.can_depart(train, line) == before.railway.can_depart(train, line)
    }
}

// Returns whether the project was begun.
pub fn World.order(edit self, project: Project) -> Bool {
  claim result == (old self).can_order(project)
  claim @treasury.pounds == old @treasury.pounds - if result { treasury.price(project) } else { 0 }
  claim identical(@cargo, old @cargo)
  claim if not result { identical(self, old self) }
  claim if result and project is not :take_up(_, _) { has_begun(project, old @railway, @railway) }
  claim if result and project is :take_up(line, gauge) {
    has_taken_up(line, gauge, old @railway, @railway) and holds_up_only(gauge, old self, self)
  }

  // The same iron is never sold twice, and nor is the line's last track.
  claim if result and project is :take_up(line, _) {
    every gauge: Gauge { not @can_order(:take_up(line, gauge)) }
  }

  // The layout that a card's forecast was made from is the one that the class gets.
  claim if result { @plan == (old @plan).after(project) }

  if not @treasury.can_pay(treasury.price(project)) or not @railway.begin(project) { return false }
  @treasury.pay(treasury.price(project))
  (@routes, @plan) = (Routes(Layout.open(@railway)), Layout.planned(@railway))
  proof layout.plan_is_as_forecast(project, old @railway, @railway, old @plan, @plan)

  // A shed goes up at once, and a rail comes up at once unless a train is running on it.
  match project {
    :shed(_) => @announce(:finished(project))
    :take_up(line, gauge) if @railway.trains_on_rail(line, gauge) == 0 => @work_on(line)
    else => @announce(:begun(project))
  }

  true
}

// One of the town's lines will have this gauge once the gangs have finished.
spec fn World.will_have(self, at: Platform) -> Bool {
  any line: Line {
    track = @railway.section(line).intended()
    (line.start == at.town or line.end == at.town)
      and (track.gauge == at.gauge or track.third_rail == some(at.gauge))
  }
}

spec fn World.has_stranded(self, id: Int, at: Platform) -> Bool {
  @railway.trains.get(id) == some(Train { wheels: at.gauge, town: at.town })
    and not @railway.has_shed(at.town)
    and not @will_have(at)
}

pub fn World.can_order_fleet(self, order: FleetOrder) -> Bool {
  spec ids = @railway.trains.size
  claim result == match order {
    :rebuild(at, to) => @treasury.pounds >= 60
      and @will_have(Platform { town: at.town, gauge: to })
      and any id in 0..ids { @has_stranded(id, at) }
    :scrap(at) => any id in 0..ids { @has_stranded(id, at) }
    :buy(at) => @treasury.pounds >= 150 and @will_have(at) and ids < 40
  }

  prove every at: Platform { @plan.reaches(at) == @will_have(at) }

  fleet.allows(order, @railway.trains, @plan) and @treasury.can_pay(treasury.fleet_price(order))
}

// One stranded train has been emptied and has begun its rebuild, for £60. No other has changed.
spec fn has_rebuilt(id: Int, at: Platform, to: Gauge, before: World, after: World) -> Bool {
  before.has_stranded(id, at)
    and after.treasury.pounds == before.treasury.pounds - 60
    and changes_only_train(id, before.railway, after.railway)
    and after.railway.trains[id] == Train { wheels: to, town: at.town, rebuild: 0 }
    and traffic.has_emptied(id, at, before.cargo, after.cargo)
}

// One stranded train has been emptied and has gone, for £20. No other has changed.
spec fn has_scrapped(id: Int, at: Platform, before: World, after: World) -> Bool {
  before.has_stranded(id, at)
    and after.treasury.pounds == before.treasury.pounds + 20
    and after.railway.trains == before.railway.trains.without(id)
    and traffic.has_closed_up(id, before.railway.trains, before.cargo, after.cargo)
}

spec fn has_bought(at: Platform, before: World, after: World) -> Bool {
  after.treasury.pounds == before.treasury.pounds - 150
    and after.railway.trains == before.railway.trains + [Train { wheels: at.gauge, town: at.town }]
    and identical(after.cargo, before.cargo)
}

// Returns whether the order was taken.
pub fn World.order_fleet(edit self, order: FleetOrder) -> Bool {
  spec ids = old @railway.trains.size
  claim result == (old self).can_order_fleet(order)
  claim if not result { identical(self, old self) }
  claim if result {
    match order {
      :rebuild(at, to) => any id in 0..ids { has_rebuilt(id, at, to, old self, self) }
      :scrap(at) => any id in 0..ids { has_scrapped(id, at, old self, self) }
      :buy(at) => has_bought(at, old self, self)
    }
  }

  // No order loses a crate or takes one to another platform, and none touches the track.
  claim leaves_all_in_place(old self, self)

  if not @can_order_fleet(order) { return false }
  match order {
    :rebuild(at, to) => @rebuild(@stranded_at(at), at, to)
    :scrap(at) => @scrap(@stranded_at(at), at)
    :buy(at) => @buy(at)
  }

  true
}

spec fn leaves_all_in_place(before: World, after: World) -> Bool {
  (after.cargo.shipped, after.cargo.delivered) == (before.cargo.shipped, before.cargo.delivered)
    and after.railway.sections == before.railway.sections
    and after.railway.sheds == before.railway.sheds
    and every platform: Platform, crate: Crate {
      if after.has_at(platform, crate) { before.has_at(platform, crate) }
    }
}

fn World.stranded_at(self, at: Platform) -> Size {
  claim @has_stranded(result, at)

  fleet.first_stranded(at, @railway.trains, @plan) else panic("the order was allowed")
}

fn World.rebuild(edit self, id: Size, at: Platform, to: Gauge) {
  proved require @has_stranded(id, at) and @treasury.can_pay(treasury.fleet_price(:rebuild(at, to)))
  claim has_rebuilt(id, at, to, old self, self) and leaves_all_in_place(old self, self)

  @treasury.pay(treasury.fleet_price(:rebuild(at, to)))
  @traffic.begin_rebuild(id, to, edit @railway, edit @cargo)
  @news.push(News { tick: @now, event: :rebuild_begun(at, to) })
}

fn World.scrap(edit self, id: Size, at: Platform) {
  proved require @has_stranded(id, at)
  claim has_scrapped(id, at, old self, self) and leaves_all_in_place(old self, self)

  @treasury.pay(treasury.fleet_price(:scrap(at)))
  @traffic.scrap(id, edit @railway, edit @cargo)
  @news.push(News { tick: @now, event: :scrapped(at, id) })
}

fn World.buy(edit self, at: Platform) {
  proved require @treasury.can_pay(treasury.fleet_price(:buy(at)))
  claim has_bought(at, old self, self) and leaves_all_in_place(old self, self)

  @treasury.pay(treasury.fleet_price(:buy(at)))
  @traffic.add_train(edit @railway, at)
  @news.push(News { tick: @now, event: :bought(at) })
}

// News of a train that comes or goes is written along with that change, so the two always agree.
fn World.announce(edit self, event: Event) {
  proved require event is not :bought(_) | :train_delivered(_) | :scrapped(_, _)

  @news.push(News { tick: @now, event })
}

pub fn World.tick(edit self) {
  claim keeps_to_the_plan(old @railway, @railway)
  claim every id, was in old @railway.trains {
    was.run is none or has_rolled(was, @railway.trains[id])
  }

  // Nothing interrupts a rebuild, or hurries it.
  claim every id, was in old @railway.trains {
    was.rebuild is none or has_been_worked_on(was, @railway.trains[id])
  }

  // Only drivers and porters handle crates, so none is taken off a train that's between towns.
  claim never uses Cargo.transfer except [Traffic.tick, Porters.tick]

  // A delivery earns £1, and nothing else does.
  claim @treasury.pounds - old @treasury.pounds == @cargo.delivered - old @cargo.delivered

  @now += 1
  @move_freight()
  @work_on_trains()
  @work_on_lines()
  if @now % calendar.ticks_per_month == 0 {
    @monthly_backlogs.push(@whole_porter_backlog())
    if @monthly_backlogs.size > months_remembered { _ = @monthly_backlogs.remove(0) }
    @journeys.begin_month()
  }
}

fn World.move_freight(edit self) {
  claim follows_signposts(old self, self) and have_had_turns(old @railway, @railway)
  claim @cargo.shipped >= old @cargo.shipped and @cargo.delivered >= old @cargo.delivered
  claim @treasury.pounds - old @treasury.pounds == @cargo.delivered - old @cargo.delivered

  @trade.tick(edit @cargo, @routes, @now)
  @carry_freight()
  @deliver()
}

fn World.carry_freight(edit self) {
  // Whatever the trains and the porters do, there are as many crates afterward as before.
  claim @cargo.under_way() == (old @cargo).under_way() and @cargo.shipped == old @cargo.shipped
  claim have_had_turns(old @railway, @railway)
  claim every platform: Platform, crate: Crate {
    if @has_at(platform, crate) {
      (old self).has_at(platform, crate) or (old self).sends_to(platform, crate)
    }
  }

  @traffic.tick(edit @railway, edit @cargo, @routes)
  @porters.tick(edit @cargo, @routes, @now)

  prove every id, train in @railway.trains {
    every crate in @cargo.at(:train(id)) {
      (old self).has_at(train.platform(), crate) or (old self).sends_to(train.platform(), crate)
    }
  } by {
    // A crate's step is the move that its train has just begun.
    was = (old @railway).trains[id]
    if traffic.move_begun(was, train) is some(move) {
      step_sends(old self, Step { from: was.platform(), move }, crate)
    }
  }

  prove every id in 0..@porters.errands.size {
    every crate in @cargo.at(:porter(id)) {
      @porters.errands[id] is some(errand)
        and ((old self).has_at(errand.destination(), crate)
          or (old self).sends_to(errand.destination(), crate))
    }
  } by {
    if @porters.errands[id] is some(errand) {
      step_sends(old self, Step { from: errand.origin(), move: :by_porters(errand.to) }, crate)
    }
  }
}

// Crates only come to a town by train, so there's no need to look at the other platforms.
fn World.deliver(edit self) {
  claim every hold: Hold {
    every crate in @cargo.at(hold) { (old @cargo).at(hold).has(crate) }
  }

  claim @cargo.shipped == old @cargo.shipped and @cargo.delivered >= old @cargo.delivered
  claim @treasury.pounds - old @treasury.pounds == @cargo.delivered - old @cargo.delivered

  for train in @railway.trains {
    if train.run is not none { continue }
    arrived = @cargo.deliver(train.platform())
    @trade.note_arrivals(arrived)
    @journeys.record(arrived, @now)
    @treasury.earn(arrived.size)
  }
}

fn World.work_on_trains(edit self) {
  claim have_been_worked_on(old @railway, @railway, @railway.trains.size)

  for id in 0..@railway.trains.size {
    invariant have_been_worked_on(old @railway, @railway, id)

    if @railway.work_on_train(id) { @announce(:rebuilt(@railway.trains[id].platform())) }
  }
}

fn World.work_on_lines(edit self) {
  claim has_only_built(old @railway, @railway)

  for done, line in Line.all {
    invariant has_only_built(old @railway, @railway)
    invariant every later: Line {
      Int(later) < done or @railway.section(later) == (old @railway).section(later)
    }

    @work_on(line)
  }
}

// The plan already has whatever a gang finishes, so only the routes change.
fn World.work_on(edit self, line: Line) {
  spec was = (old @railway).section(line)
  claim has_only_built(old @railway, @railway) and has_only_added_trains(old self, self)
  claim every other: Line {
    other == line or @railway.section(other) == (old @railway).section(other)
  }

  claim if was.work is some(:taking_up(gauge)) and (old @railway).trains_on_rail(line, gauge) == 0 {
    @railway.section(line) == Section { track: was.intended() }
  }

  project = @railway.work_on(line) else return
  @routes = Routes(Layout.open(@railway))
  @announce(:finished(project))
  @serve_all_track()
}

// Freight would wait for ever on track that no wagon can reach, so such track is given a train.
fn World.serve_all_track(edit self) {
  claim has_only_built(old @railway, @railway) and has_only_added_trains(old self, self)
  claim @railway.sections == old @railway.sections

  for platform in survey.unserved(@plan, @railway.trains) {
    @traffic.add_train(edit @railway, platform)
    @news.push(News { tick: @now, event: :train_delivered(platform) })
  }
}

// How many crates are waiting for a porter in this town.
pub fn World.porter_backlog(self, town: Town) -> Int {
  porters.porter_backlog(town, @cargo, @routes)
}

pub fn World.whole_porter_backlog(self) -> Int { Town.all.sum(town => @porter_backlog(town)) }

pub fn World.train_backlog(self, platform: Platform) -> Int {
  traffic.train_backlog(platform, @cargo, @routes)
}

pub fn World.whole_train_backlog(self) -> Int {
  Platform.all().sum(platform => @train_backlog(platform))
}

pub fn World.is_stranded(self, train: Train) -> Bool { fleet.is_stranded(train, @plan) }

pub fn World.stranded_in(self, town: Town) -> Int {
  @railway.trains.count(train => train.town == town and @is_stranded(train))
}

// How many trains a project would leave with nowhere to go. This counts those that will only be
// stranded once they have come in, or been rebuilt.
pub fn World.would_strand(self, project: Project) -> Int {
  survey.count_losing_way_out(@railway.trains, @plan, @plan.after(project))
}

// How many it would give somewhere to go. One project can strand some trains and free others.
pub fn World.would_free(self, project: Project) -> Int {
  survey.count_losing_way_out(@railway.trains, @plan.after(project), @plan)
}

// ## Saving

// All of a World but its routes and its plan, which are worked out again from its railway.
pub data Snapshot is Json {
  now: Int,
  railway: Railway,
  cargo: Cargo,
  traffic: Traffic,
  porters: Porters,
  treasury: Treasury,
  news: List<News>,
  monthly_backlogs: List<Int>,
  journeys: Journeys = Journeys(),
  trade: Trade,
}

pub fn World.snapshot(self) -> Snapshot {
  Snapshot {
    now: @now,
    railway: @railway,
    cargo: @cargo,
    traffic: @traffic,
    porters: @porters,
    treasury: @treasury,
    news: @news,
    monthly_backlogs: @monthly_backlogs,
    journeys: @journeys,
    trade: @trade,
  }
}

// Centuries of play wouldn't count this high, and the game's sums can't overflow below it.
const highest_count = 1_000_000_000_000

fn fleet_size_after(news: [News]) -> Int {
  country.line_count + news.sum(story => match story.event {
    :bought(_) | :train_delivered(_) => 1
    :scrapped(_, _) => -1
    else => 0
  })
}

// It's none if the rules forbid this snapshot. Each part has passed its own claims as it was read,
// so what's left is whether they fit together.
pub fn World.restored(take snapshot: Snapshot) -> World? {
  Snapshot {
    now,
    railway,
    cargo,
    traffic,
    porters,
    treasury,
    news,
    monthly_backlogs,
    journeys,
    trade,
  } = take snapshot

  counts = monthly_backlogs + journeys.counts() + [now, cargo.shipped, treasury.pounds]
  is_lawful = counts.all(count => 0 <= count <= highest_count)
    and monthly_backlogs.size <= months_remembered
    and news.all(story => 0 <= story.tick <= now)
    and railway.trains.size == fleet_size_after(news)
    and cargo.was_shipped_by(now)
    and railway.is_spaced_out()
    and traffic.agrees_with(railway.trains, cargo, now)
    and porters.agree_with(cargo)
    and trade.agrees_with(cargo)
  if not is_lawful { return none }

  (routes, plan) = (Routes(Layout.open(railway)), Layout.planned(railway))
  World {
    now,
    railway,
    cargo,
    routes,
    traffic,
    porters,
    treasury,
    plan,
    news,
    monthly_backlogs,
    journeys,
    trade,
  }
}

// A world that's reopened is the very one that was kept. A tick or an order depends on nothing
// else, so it goes on just as it would have.
pub proof fn reopening_changes_nothing(world: World) {
  claim if World.restored(world.snapshot()) is some(reopened) { identical(reopened, world) }
}

// ## Why the running world's routes are the cheapest

// At any moment, no journey over the track that's open costs less than the signposted one.
pub proof fn no_open_journey_is_cheaper(world: World, from: Platform, to: Town, steps: [Step]) {
  require is_journey(steps, from, to) and every step in steps { step.is_open_on(world.railway) }
  claim world.routes.to(to).cost(from) is some(cost)
    and cost <= steps.sum(step => step.move.price())

  routes.no_journey_is_cheaper(world.routes, from, to, steps)
}

// The move that drivers and porters are given is open today.
pub proof fn each_move_is_open(world: World, from: Platform, to: Town) {
  claim if world.routes.next(from, to) is some(move) {
    Step { from, move }.is_open_on(world.railway)
  }

  routes.each_move_pays_its_way(world.routes, from, to)
}
