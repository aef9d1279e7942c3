// The merchants, who send each town's goods all over the country.
import json { Json }
import random
import ./calendar
import ./cargo { Cargo, Crate, Hold }
import ./country { Platform, Town, town_count }
import ./routes { Routes }

const crates_per_lot = 3

// `unpaid` counts the crates that each town has sent, and that haven't yet arrived.
pub type Trade { rng: random.Rng, unpaid: List<Int> }

pub Trade is Json

pub fn Trade.new(seed: Int) -> Trade {
  Trade { rng: random.new(seed), unpaid: List.filled(town_count, 0) }
}

// A town stops sending once it has this many crates under way. So the heaps can't grow for ever,
// and a quicker railway gets more trade.
pub fn credit(town: Town) -> Int { 18 * town.size }

// Whether each town is owed for just the crates that it has under way, and is within its credit.
pub fn Trade.agrees_with(self, cargo: Cargo) -> Bool {
  var sent = List.filled(town_count, 0)
  for _, crates in cargo.holds {
    for crate in crates { sent[Int(crate.from)] += 1 }
  }

  @unpaid == sent and Town.all.all(town => sent[Int(town)] <= credit(town))
}

// The crate hasn't yet been shipped, and this is the best platform of the town that sends it.
pub spec fn is_new_at(platform: Platform, crate: Crate, cargo: Cargo, routes: Routes) -> Bool {
  crate.id >= cargo.shipped and routes.best_start(crate.from, crate.to) == some(platform)
}

pub fn Trade.tick(edit self, edit cargo: Cargo, routes: Routes, now: Int) {
  claim every hold: Hold { hold is :heap(_) or cargo.at(hold) == (old cargo).at(hold) }
  claim cargo.shipped >= (old cargo).shipped and cargo.delivered == (old cargo).delivered
  claim every platform: Platform {
    every crate in cargo.at(:heap(platform)) {
      (old cargo).at(:heap(platform)).has(crate) or is_new_at(platform, crate, old cargo, routes)
    }
  }

  for from in Town.all {
    eagerness = if calendar.season(now) == from.busy_season { 2 } else { 1 }
    if @rng.below(500) >= from.size * eagerness { continue }
    if @unpaid[Int(from)] + crates_per_lot > credit(from) { continue }

    to = @pick_customer(from)
    start = routes.best_start(from, to) else continue
    for _ in 0..crates_per_lot { cargo.ship(start, to, now) }
    @unpaid[Int(from)] += crates_per_lot
  }
}

fn Trade.pick_customer(edit self, seller: Town) -> Town {
  weights = Town.all.map(town => if town == seller { 0.0 } else { F64(town.size) })
  Town.all[@rng.weighted(weights) else panic("every town has a size")]
}

// Each crate that has arrived leaves its town room to send another.
pub fn Trade.note_arrivals(edit self, delivered: [Crate]) {
  for crate in delivered { @unpaid[Int(crate.from)] -= 1 }
}
