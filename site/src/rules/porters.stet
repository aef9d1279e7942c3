// The porters, who carry crates from one gauge's platform to another's, one at a time.
import ./cargo { Cargo }
import ./country { Platform, Town, town_count }
import ./gauge { Gauge }
import ./routes { Routes }

pub const porters_per_town = 8
pub const carry_ticks = 70
pub const return_ticks = 50

// A town calls out one more porter for each this many crates that are waiting. So a heap grows
// until there are enough hands to keep up, and its size shows how busy its border is.
const crates_per_porter = 10

// A porter has the crate for the first `carry_ticks`, and then walks back.
pub data Errand { town: Town, from: Gauge, to: Gauge, ticks: Int = 0 }

pub fn Errand.is_carrying(self) -> Bool { @ticks < carry_ticks }

// A porter's id is his place in `errands`.
pub type Porters { pub readonly errands: List<Errand?> }

pub fn Porters.new() -> Porters {
  Porters { errands: List.filled(town_count * porters_per_town, none) }
}

// The errands that are under way in a town.
pub fn Porters.in_town(self, town: Town) -> List<Errand> {
  first = Int(town) * porters_per_town
  @errands[first..first + porters_per_town].filter_map(errand => errand)
}

// A crate that's waiting for a porter, and its place in its heap.
data Job { errand: Errand, index: Size, crate_id: Int }

fn jobs(town: Town, cargo: Cargo, routes: Routes) -> List<Job> {
  var found = List<Job>()
  for from in Gauge.all {
    platform = Platform { town, gauge: from }
    for index, crate in cargo.at(:heap(platform)) {
      if routes.next(platform, crate.to) is some(:by_porters(to)) {
        found.push(Job { errand: Errand { town, from, to }, index, crate_id: crate.id })
      }
    }
  }

  found
}

// How many crates are waiting for a porter in this town.
pub fn backlog(town: Town, cargo: Cargo, routes: Routes) -> Int { jobs(town, cargo, routes).size }

pub fn Porters.tick(edit self, edit cargo: Cargo, routes: Routes, now: Int) {
  claim cargo.under_way() == (old cargo).under_way()

  for id in 0..@errands.size { @walk(id, edit cargo) }

  // Porters set out one after another, and not in a bunch.
  if now % 15 != 0 { return }
  for town in Town.all { @call_out(town, edit cargo, routes) }
}

fn Porters.walk(edit self, id: Size, edit cargo: Cargo) {
  errand = @errands[id] else return
  ticks = errand.ticks + 1
  if ticks == carry_ticks {
    cargo.transfer(:porter(id), 0, :heap(Platform { town: errand.town, gauge: errand.to }))
  }

  @errands[id] = if ticks < carry_ticks + return_ticks { Errand { ..errand, ticks } } else { none }
}

// Sends a free porter for the oldest crate, if the heap calls for another.
fn Porters.call_out(edit self, town: Town, edit cargo: Cargo, routes: Routes) {
  waiting = jobs(town, cargo, routes)
  job = waiting.min_by(job => job.crate_id) else return
  first = Int(town) * porters_per_town
  hands = min(1 + waiting.size / crates_per_porter, porters_per_town)
  id = first + (@errands[first..first + hands].find_where(errand => errand is none) else return)
  cargo.transfer(:heap(Platform { town, gauge: job.errand.from }), job.index, :porter(id))
  @errands[id] = job.errand
}
