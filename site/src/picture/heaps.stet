// Where each crate lies in its heap.
import shading { Vec2, vec2 }
import ../rules/cargo { Crate }
import ../rules/country { Town }
import ../rules/trade

pub const crate_size: F32 = 8

// The places in a pyramid, from its middle outward, for all the crates that can ever be under way.
// They're measured from the middle of the platform's top.
pub const places: List<Vec2> = pyramid(Town.all.sum(trade.credit))

fn pyramid(count: Int) -> List<Vec2> {
  reach = 2 * F64(count).sqrt().to_int_clamped()
  var found = List<Vec2>()
  for row in 0..reach {
    for column in -reach..reach {
      found.push(vec2(F32(column) + F32(row % 2) / 2, -F32(row) - 0.5))
    }
  }

  // A place sorts after the two that hold it up.
  found.sort_with((a, b) => a.x.abs() - a.y * 0.6 < b.x.abs() - b.y * 0.6)
  found[..count].map(place => place * crate_size)
}

// The ids of a heap's crates, in the order of their places.
pub type Pile { pub readonly ids: List<Int> = [] }

pub fn Pile.new() -> Pile { Pile {} }

// The outermost crate tumbles into any gap, and the rest stay where they are.
pub fn Pile.update(edit self, crates: [Crate]) {
  var unplaced = Set.of(crates.map(crate => crate.id))
  for place in reverse 0..@ids.size {
    if unplaced.has(@ids[place]) {
      _ = unplaced.swap_remove(@ids[place])
    } else {
      _ = @ids.swap_remove(place)
    }
  }

  for id in unplaced { @ids.push(id) }
}

test "every crate in a heap rests on the platform or on two others" {
  for k, place in places {
    below = [place + vec2(-4, 8), place + vec2(4, 8)]
    expect place.y == -4 or below.all(support => places[..k].has(support))
  }
}

test "taking a crate from the bottom moves only one other" {
  crates = List.filled_by(5, id => Crate { id, from: :skarn, to: :pippin })
  var heap = Pile()
  heap.update(crates)
  heap.update(crates[1..] + [Crate { id: 9, from: :skarn, to: :pippin }])
  expect heap.ids == [4, 1, 2, 3, 9]
}
