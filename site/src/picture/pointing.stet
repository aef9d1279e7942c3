// What a person can point at on the map, and how it's marked when they do.
import shading { Vec2, srgb, vec2, white }
import ../rules/country { Line, Town }
import ./atlas
import ./sketch { Sketch }
import ./stations

pub const gold = srgb(0xffd23f)

pub type Subject = line(Line) | town(Town)

// A station comes first, then a line that's within `reach`, and then a goods yard.
pub fn subject_at(point: Vec2, reach: F32) -> Subject? {
  station =
    Town.all.first_where(town => (atlas.site(town).station - point).length() < stations.radius + 6)
  if station is some(town) { return :town(town) }

  var nearest: Subject? = none, least = reach
  for line in Line.all {
    distance = atlas.course(line).distance_to(point)
    if distance < least { (nearest, least) = (Subject.line(line), distance) }
  }

  if nearest is not none { return nearest }
  :town(
    try Town.all.first_where(town => ((atlas.site(town).yard - point) / vec2(90, 40)).length() < 1)
  )
}

const halo_pieces = 12

// The halo goes underneath the track or the station.
pub fn draw_halo(edit sketch: Sketch, subject: Subject, is_chosen: Bool) {
  color = if is_chosen { gold } else { white }
  match subject {
    :town(town) => sketch.disc(atlas.site(town).station, stations.radius + 8, color, outline: 0)
    :line(line) => {
      course = atlas.course(line)
      for k in 0..halo_pieces {
        (from, to) = (F32(k) / F32(halo_pieces), F32(k + 1) / F32(halo_pieces))
        sketch.stroke(course.point(from), course.point(to), 29, color)
      }
    }
  }
}

test "a point picks the station, the line or the yard that it's on, and nothing in open country" {
  for line in Line.all {
    expect subject_at(atlas.course(line).point(0.5) + 9, 20) == some(:line(line))
  }

  for town in Town.all {
    expect subject_at(atlas.site(town).station + 9, 20) == some(:town(town))
    expect subject_at(atlas.site(town).yard, 20) == some(:town(town))
  }

  expect subject_at(vec2(360, 250), 20) is none
}
