// Every crate in the country, and what holds it. Other modules can only ship a crate, move one or
// deliver one, so they can't lose or copy any.
import json { Json }
import ./country { Platform, Town }

// `id` counts the crates that were shipped before this one. `shipped_at` is a tick, and is none in
// a crate from a game that was kept before journeys were timed.
pub data Crate is Json { id: Int, from: Town, to: Town, shipped_at: Int? = none }

pub type Hold = heap(Platform) | train(Int) | porter(Int)

pub Hold is Json

pub type Cargo {
  pub readonly holds: Map<Hold, List<Crate>> = Map(),
  pub readonly shipped: Int = 0,
  pub readonly delivered: Int = 0,
}
  // Each crate that was shipped has been delivered, or is in a heap, in a wagon or on a shoulder.
  claim @shipped == @delivered + count(@holds)
  // No crate is in two places, so the count can't hide a copy behind a loss.
  claim every one: Hold, other: Hold {
    every i, a in @at(one) {
      every j, b in @at(other) { a.id != b.id or (one == other and i == j) }
    }
  }
  claim every hold: Hold {
    every crate in @at(hold) { 0 <= crate.id < @shipped }
  }
  claim @delivered >= 0
  // Only `deliver` lets a crate go, whatever methods are added.
  claim every pub method except [deliver] {
    @delivered == old @delivered and @shipped >= old @shipped
  }

spec fn count(holds: Map<Hold, List<Crate>>) -> Int { holds.values().sum(crates => crates.size) }

pub spec fn changes_only(holds: [Hold], before: Cargo, after: Cargo) -> Bool {
  every other: Hold { holds.has(other) or after.at(other) == before.at(other) }
}

pub fn Cargo.new() -> Cargo { Cargo {} }

// The crates are in the order in which they came.
pub fn Cargo.at(self, hold: Hold) -> [Crate] {
  if @holds.get(hold) is some(crates) { crates } else { [] }
}

pub fn Cargo.under_way(self) -> Int {
  claim result == count(@holds)

  @shipped - @delivered
}

pub fn Cargo.ship(edit self, from: Platform, to: Town, now: Int) {
  spec crate = Crate { id: old @shipped, from: from.town, to, shipped_at: now }
  claim @at(:heap(from)) == (old self).at(:heap(from)) + [crate]
  claim @shipped == old @shipped + 1 and @delivered == old @delivered
  claim changes_only([:heap(from)], old self, self)

  @holds.get_or_insert(:heap(from), [])
    .push(Crate { id: @shipped, from: from.town, to, shipped_at: now })
  @shipped += 1
}

// Every transfer goes through here, whether it's loading, unloading or a porter's carry.
pub fn Cargo.transfer(edit self, from: Hold, index: Size, to: Hold) {
  require index < @at(from).size and from != to

  // A transfer never changes the number of crates.
  claim count(@holds) == count(old @holds)
  claim @shipped == old @shipped and @delivered == old @delivered

  // The crate that's put down is the one that was picked up, and no other moves.
  claim @at(from) == (old self).at(from).without(index)
  claim @at(to) == (old self).at(to) + [(old self).at(from)[index]]
  claim changes_only([from, to], old self, self)

  crate = @holds.get_or_insert(from, []).remove(index)
  @holds.get_or_insert(to, []).push(crate)
}

// Hands over the crates in a heap that are addressed to its town, and returns them.
pub fn Cargo.deliver(edit self, platform: Platform) -> List<Crate> {
  spec heap = (old self).at(:heap(platform))
  claim result == heap.filter(crate => crate.to == platform.town)
  claim @at(:heap(platform)) == heap.filter(crate => crate.to != platform.town)
  claim @delivered == old @delivered + result.size and @shipped == old @shipped
  claim changes_only([:heap(platform)], old self, self)

  edit crates = @holds.get_or_insert(:heap(platform), [])
  arrived = crates.filter(crate => crate.to == platform.town)
  crates.retain(crate => crate.to != platform.town)
  @delivered += arrived.size
  arrived
}

// Moves up to `most` of the crates that are wanted, starting with those that came first.
pub fn Cargo.transfer_where(
  edit self,
  from: Hold,
  to: Hold,
  most: Int,
  is_wanted: fn(Crate) -> Bool,
) {
  require from != to
  spec source = (old self).at(from)
  spec target = (old self).at(to)
  claim count(@holds) == count(old @holds)
  claim @shipped == old @shipped and @delivered == old @delivered
  claim changes_only([from, to], old self, self)

  // Only wanted crates move, and one is only left behind for lack of room.
  claim every crate in @at(from) { source.has(crate) }
  claim every crate in @at(to) {
    target.has(crate) or (source.has(crate) and is_wanted(crate))
  }

  claim @at(from).size <= source.size and @at(to).size <= target.size + max(most, 0)
  claim @at(from).size + most <= source.size or every crate in @at(from) { not is_wanted(crate) }

  var index: Size = 0, moved = 0
  while index < @at(from).size and moved < most {
    invariant index <= @at(from).size and @at(from).size + moved == source.size
    invariant every passed in 0..index { not is_wanted(@at(from)[passed]) }

    if is_wanted(@at(from)[index]) {
      @transfer(from, index, to)
      moved += 1
    } else {
      index += 1
    }
  }
}

pub fn Cargo.transfer_all(edit self, from: Hold, to: Hold) {
  require from != to
  claim @at(from).is_empty() and @at(to) == (old self).at(to) + (old self).at(from)
  claim @shipped == old @shipped and @delivered == old @delivered
  claim changes_only([from, to], old self, self)

  while not @at(from).is_empty() {
    invariant @at(to) + @at(from) == (old self).at(to) + (old self).at(from)

    @transfer(from, 0, to)
  }
}

// ## Saving

pub fn Cargo.was_shipped_by(self, now: Int) -> Bool {
  @holds.all((_, crates) => crates.all(crate => {
    tick = crate.shipped_at else return true
    0 <= tick <= now
  }))
}

// The cargo as it's written down, which could have been edited to say anything.
pub data Manifest is Json { holds: Map<Hold, List<Crate>>, shipped: Int, delivered: Int }

pub Cargo is StandIn {
  fn stand_in(self) -> Manifest {
    Manifest { holds: @holds, shipped: @shipped, delivered: @delivered }
  }

  fn from_stand_in(take manifest: Manifest) -> Cargo? {
    Manifest { holds, shipped, delivered } = take manifest
    if not (0 <= delivered <= shipped) { return none }
    if holds.values().sum(crates => crates.size) != shipped - delivered { return none }

    if not holds.all((_, crates) => crates.all(crate => 0 <= crate.id < shipped)) { return none }
    if not is_each_in_its_place(holds, places_by_id(holds)) { return none }
    Cargo { holds, shipped, delivered }
  }
}

// An id has only one place, so a crate that's in two fails this at the other.
fn is_each_in_its_place(holds: Map<Hold, List<Crate>>, places: Map<Int, (Hold, Int)>) -> Bool {
  claim if result {
    every one, ones in holds {
      every other, others in holds {
        every i, a in ones {
          every j, b in others { a.id != b.id or (one == other and i == j) }
        }
      }
    }
  }

  holds.all((hold, crates) => are_placed_in(hold, crates, places))
}

fn are_placed_in(hold: Hold, crates: [Crate], places: Map<Int, (Hold, Int)>) -> Bool {
  claim if result {
    every index, crate in crates {
      places.get(crate.id) is some(place) and place.0 == hold and place.1 == index
    }
  }

  for index, crate in crates {
    if places.get(crate.id) != some((hold, index)) { return false }
  }

  true
}

fn places_by_id(holds: Map<Hold, List<Crate>>) -> Map<Int, (Hold, Int)> {
  var places = Map<Int, (Hold, Int)>()
  for hold, crates in holds {
    for index, crate in crates { places[crate.id] = (hold, index) }
  }

  places
}
