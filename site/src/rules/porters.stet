// The porters, who carry crates from one gauge's platform to another's, one at a time.
import json { Json }
import ./cargo { Cargo, Crate, Hold, changes_only }
import ./country { Platform, Town, town_count }
import ./gauge { Gauge }
import ./routes { Routes }

pub const porters_per_town = 8
pub const carry_ticks = 70
pub const return_ticks = 50

// A town calls out one more porter for each this many crates that are waiting. So a heap grows
// until there are enough hands to keep up, and its size shows how busy its border is.
const crates_per_porter = 10

// A porter has the crate for the first `carry_ticks`, and then walks back.
pub data Errand is Json { town: Town, from: Gauge, to: Gauge, ticks: Int = 0 }

pub fn Errand.is_carrying(self) -> Bool { @ticks < carry_ticks }

pub spec fn Errand.origin(self) -> Platform { Platform { town: @town, gauge: @from } }

pub spec fn Errand.destination(self) -> Platform { Platform { town: @town, gauge: @to } }

// A porter's id is his place in `errands`.
pub type Porters { pub readonly errands: List<Errand?> }
  where errands.size == town_count * porters_per_town
  // A porter never works outside his own town, and his errand ends when he's back.
  claim every id, errand in @errands {
    if errand is some(task) {
      Int(task.town) == id / porters_per_town and 0 <= task.ticks < carry_ticks + return_ticks
    }
  }

pub Porters is Json

// A porter has one crate on his way out, and none at any other time.
pub spec fn Porters.account_for(self, cargo: Cargo) -> Bool {
  every id: Int {
    is_laden = @errands.get(id) is some(some(errand)) and errand.ticks < carry_ticks
    cargo.at(:porter(id)).size == if is_laden { 1 } else { 0 }
  }
}

// The crate is in this platform's heap, or a porter is bringing it there.
pub spec fn Porters.have_at(self, platform: Platform, crate: Crate, cargo: Cargo) -> Bool {
  cargo.at(:heap(platform)).has(crate) or any id in 0..@errands.size {
    @errands[id] is some(errand)
      and errand.destination() == platform
      and cargo.at(:porter(id)).has(crate)
  }
}

// A crate is only put down where its porter was taking it, and is only picked up to be taken where
// its signpost points. Porters leave the wagons alone.
pub spec fn carry_by_signposts(
  before: Porters,
  was: Cargo,
  after: Porters,
  now: Cargo,
  routes: Routes,
) -> Bool {
  (every id: Int { now.at(:train(id)) == was.at(:train(id)) })
    and (every platform: Platform {
      every crate in now.at(:heap(platform)) { before.have_at(platform, crate, was) }
    })
    and every id in 0..after.errands.size {
      every crate in now.at(:porter(id)) {
        after.errands[id] is some(errand)
          and (before.have_at(errand.destination(), crate, was)
            or (before.have_at(errand.origin(), crate, was)
              and routes.next(errand.origin(), crate.to) == some(:by_porters(errand.to))))
      }
    }
}

pub fn Porters.new() -> Porters {
  claim every errand in result.errands { errand is none }

  Porters { errands: List.filled(town_count * porters_per_town, none) }
}

// The errands that are under way in a town.
pub fn Porters.in_town(self, town: Town) -> List<Errand> {
  first = Int(town) * porters_per_town
  @errands[first..first + porters_per_town].filter_map(errand => errand)
}

// Whether these porters could be the ones who have this cargo's loads.
pub fn Porters.agree_with(self, cargo: Cargo) -> Bool {
  claim result == @account_for(cargo)

  (every id, errand in @errands {
    cargo.at(:porter(id)).size == if errand is some(task) and task.is_carrying() { 1 } else { 0 }
  })
    and cargo.holds.all((hold, crates) => {
      if hold is :porter(id) { 0 <= id < @errands.size or crates.is_empty() } else { true }
    })
}

// A crate that's waiting for a porter, and its place in its heap.
data Job { errand: Errand, index: Size, crate_id: Int }

spec fn Job.is_due(self, town: Town, cargo: Cargo, routes: Routes) -> Bool {
  @errand.town == town
    and @errand.ticks == 0
    and cargo.at(:heap(@errand.origin())).get(@index) is some(crate)
    and routes.next(@errand.origin(), crate.to) == some(:by_porters(@errand.to))
}

fn jobs(town: Town, cargo: Cargo, routes: Routes) -> List<Job> {
  claim every job in result { job.is_due(town, cargo, routes) }

  var found = List<Job>()
  for from in Gauge.all {
    platform = Platform { town, gauge: from }
    for index, crate in cargo.at(:heap(platform)) {
      if routes.next(platform, crate.to) is some(:by_porters(to)) {
        found.push(Job { errand: Errand { town, from, to }, index, crate_id: crate.id })
      }
    }
  }

  found
}

// How many crates are waiting for a porter in this town.
pub fn porter_backlog(town: Town, cargo: Cargo, routes: Routes) -> Int {
  jobs(town, cargo, routes).size
}

pub fn Porters.tick(edit self, edit cargo: Cargo, routes: Routes, now: Int) {
  proved require @account_for(cargo)
  claim @account_for(cargo)
  claim cargo.under_way() == (old cargo).under_way() and cargo.shipped == (old cargo).shipped
  claim carry_by_signposts(old self, old cargo, self, cargo, routes)

  for id in 0..@errands.size {
    invariant every later in id..@errands.size {
      @errands[later] == (old @errands)[later]
        and cargo.at(:porter(later)) == (old cargo).at(:porter(later))
    }

    invariant carry_by_signposts(old self, old cargo, self, cargo, routes)

    @walk(id, edit cargo)
  }

  // Porters set out one after another, and not in a bunch.
  if now % 15 != 0 { return }
  for town in Town.all {
    invariant carry_by_signposts(old self, old cargo, self, cargo, routes)

    @call_out(town, edit cargo, routes)
  }
}

spec fn changes_only_porter(
  id: Int,
  before: Porters,
  was: Cargo,
  after: Porters,
  now: Cargo,
) -> Bool {
  (now.shipped, now.delivered) == (was.shipped, was.delivered)
    and (every train: Int { now.at(:train(train)) == was.at(:train(train)) })
    and every other in 0..after.errands.size {
      other == id
        or (after.errands[other] == before.errands[other]
          and now.at(:porter(other)) == was.at(:porter(other)))
    }
}

fn Porters.walk(edit self, id: Size, edit cargo: Cargo) {
  proved require id < @errands.size and @account_for(cargo)
  spec load = (old cargo).at(:porter(id))
  claim @account_for(cargo) and changes_only_porter(id, old self, old cargo, self, cargo)
  claim match (old @errands)[id] {
    none => identical(cargo, old cargo) and @errands[id] is none
    some(errand) if errand.ticks + 1 == carry_ticks => {
      heap = Hold.heap(errand.destination())
      cargo.at(heap) == (old cargo).at(heap) + load
        and cargo.at(:porter(id)).is_empty()
        and changes_only([heap, :porter(id)], old cargo, cargo)
    }
    some(_) => identical(cargo, old cargo)
  }

  claim if @errands[id] is some(next) {
    (old @errands)[id] is some(errand)
      and next.destination() == errand.destination()
      and next.ticks == errand.ticks + 1
  }

  errand = @errands[id] else return
  ticks = errand.ticks + 1
  if ticks == carry_ticks {
    cargo.transfer(:porter(id), 0, :heap(Platform { town: errand.town, gauge: errand.to }))
  }

  @errands[id] = if ticks < carry_ticks + return_ticks { Errand { ..errand, ticks } } else { none }
}

// Sends a free porter for the oldest crate, if the heap calls for another.
fn Porters.call_out(edit self, town: Town, edit cargo: Cargo, routes: Routes) {
  proved require @account_for(cargo)
  claim @account_for(cargo)
  claim (cargo.shipped, cargo.delivered) == ((old cargo).shipped, (old cargo).delivered)
  claim every id: Int { cargo.at(:train(id)) == (old cargo).at(:train(id)) }
  claim every platform: Platform {
    every crate in cargo.at(:heap(platform)) { (old cargo).at(:heap(platform)).has(crate) }
  }

  claim every id in 0..@errands.size {
    every crate in cargo.at(:porter(id)) {
      (@errands[id] == (old @errands)[id] and (old cargo).at(:porter(id)).has(crate))
        or (@errands[id] is some(errand)
          and (old cargo).at(:heap(errand.origin())).has(crate)
          and routes.next(errand.origin(), crate.to) == some(:by_porters(errand.to)))
    }
  }

  waiting = jobs(town, cargo, routes)
  job = waiting.min_by(job => job.crate_id) else return
  first = Int(town) * porters_per_town
  hands = min(1 + waiting.size / crates_per_porter, porters_per_town)
  id = first + (@errands[first..first + hands].find_where(errand => errand is none) else return)
  cargo.transfer(:heap(Platform { town, gauge: job.errand.from }), job.index, :porter(id))
  @errands[id] = job.errand
}
