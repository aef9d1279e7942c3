// The places near each town where a train can stand. None touches a line, where a train would seem
// to be on the wrong track.
import shading { Vec2, vec2 }
import ../rules/country { Line, Town }
import ./atlas
import ./land
import ./stations

pub const size = vec2(76, 21)

// Each town's, with the nearest to its yard first.
const by_town: List<List<Vec2>> = lay_out()

// Once a town's berths are full, more trains are stacked on the same ones, slightly askew.
pub fn center(town: Town, number: Size) -> Vec2 {
  spots = by_town[Int(town)]
  spots[number % spots.size] + vec2(4, -4) * F32(number / spots.size)
}

// The towns take turns to choose, so that each gets some.
fn lay_out() -> List<List<Vec2>> {
  var untried = Town.all.map(town => candidates(town))
  var chosen = List.filled(Town.all.size, List<Vec2>()), taken = List<Vec2>()
  for _ in 0..8 {
    for k in 0..untried.size {
      while untried[k].pop() is some(spot) {
        if taken.any(other => overlaps(spot, other, size - 1)) or not is_clear(spot) { continue }
        chosen[k].push(spot)
        taken.push(spot)
        break
      }
    }
  }

  chosen
}

// The nearest to the yard is last.
fn candidates(town: Town) -> List<Vec2> {
  first = atlas.site(town).yard + vec2(0, 39)
  var spots = List<Vec2>()
  for row in -7..=5 {
    for column in -3..=3 { spots.push(first + vec2(F32(column) / 2, F32(row)) * size) }
  }

  spots.sort_with((a, b) => (a - first).length_squared() > (b - first).length_squared())
  spots
}

fn overlaps(a: Vec2, b: Vec2, reach: Vec2) -> Bool {
  (a.x - b.x).abs() < reach.x and (a.y - b.y).abs() < reach.y
}

fn is_clear(spot: Vec2) -> Bool {
  Town.all.all(town => {
    site = atlas.site(town)
    not overlaps(spot, site.station, size / 2 + stations.radius)
      and not overlaps(spot, site.yard - vec2(0, 6), size / 2 + vec2(68, 34))
      and not overlaps(spot, site.label, size / 2 + vec2(40, 8))
  })
    and [F32(-34), 0, 34].all(x => {
      point = spot + vec2(x, 0)
      land.inland(point) > 8 and Line.all.all(line => atlas.course(line).distance_to(point) > 23)
    })
}

test "every town has berths, and they're nearer to its yard than 230 units" {
  for town in Town.all {
    expect by_town[Int(town)].size >= 3
    expect by_town[Int(town)].all(spot => (spot - atlas.site(town).yard).length() < 230)
  }
}
