// The mountains, woods and houses, which are scattered wherever the railways leave room.
import shading { Rgb, Vec2, noise, random, srgb, vec2 }
import ../rules/country { Line, Town }
import ./atlas
import ./berths
import ./land
import ./look { ink }
import ./sketch { Shape, Sketch }

const rock = srgb(0xc4bda4)
const pine_green = srgb(0x3f7a55)
const leaf_green = srgb(0x7fae58)
const plaster = srgb(0xfaf1dc)
const roof_tiles: [Rgb; _] = [srgb(0xb9603f), srgb(0x77798a), srgb(0xc98a4b)]

const spacing: F32 = 15

pub fn shapes() -> List<Shape> {
  columns = (atlas.size.x / spacing).to_int_clamped()
  rows = (atlas.size.y / spacing).to_int_clamped()
  var spots = List.filled_by(columns * rows, k => {
    (vec2(F32(k % columns), F32(k / columns)) + vec2(random(3 * k), random(3 * k + 1)) * 0.7)
      * spacing
  })

  // What's lower on the page is nearer, and is drawn in front.
  spots.sort_with((a, b) => a.y < b.y)
  var sketch = Sketch {}, peaks = List<Vec2>()
  for k, spot in spots { plant(edit sketch, edit peaks, spot, random(3 * k + 2)) }
  sketch.shapes
}

fn plant(edit sketch: Sketch, edit peaks: List<Vec2>, foot: Vec2, luck: F32) {
  room = room_at(foot - vec2(0, 7))
  if room < 9 { return }

  highland = land.highland(foot)
  nearest_peak = peaks.map(peak => (peak - foot).length()).min() else 999
  if is_in_town(foot) {
    if luck < 0.8 { house(edit sketch, foot, luck / 0.8) }
  } else if highland > 0.55 and nearest_peak > 30 and room_at(foot - vec2(0, 14)) > 27 {
    sketch.stand(:peak, foot, vec2(58, 44) * (0.75 + luck * 0.55), rock)
    peaks.push(foot)
  } else if nearest_peak > 20 and luck < woodedness(foot) {
    size = 0.8 + noise(foot) * 0.5
    if noise(foot / 9) < highland + 0.1 {
      pine(edit sketch, foot, size)
    } else {
      oak(edit sketch, foot, size)
    }
  }
}

fn woodedness(point: Vec2) -> F32 {
  if noise(point / 75 + 11) - max(land.farmland(point), 0.3) > 0.16 { 0.8 } else { 0.035 }
}

fn is_in_town(point: Vec2) -> Bool {
  Town.all.any(town => (point - atlas.site(town).station).length() < 44 + 11 * F32(town.size))
}

// How far it is to the nearest water, track, station, yard, siding or name.
fn room_at(point: Vec2) -> F32 {
  var room = min(land.inland(point), land.river_distance(point))
  if room < 0 { return room }
  for line in Line.all { room = min(room, atlas.course(line).distance_to(point) - 9) }
  for town in Town.all {
    site = atlas.site(town)
    room = min(room, (point - site.station).length() - 25)
    room = min(room, distance_to_box(point - site.yard - vec2(0, 12), vec2(54, 42)))
    for number in 0..2 {
      room = min(room, distance_to_box(point - berths.center(town, number), berths.size / 2))
    }

    room = min(room, land.distance_to_segment(point, site.station, site.yard))
    room = min(room, distance_to_box(point - site.label, vec2(36, 4)))
  }

  room
}

fn distance_to_box(from_middle: Vec2, half: Vec2) -> F32 {
  (from_middle.abs() - half).max(Vec2.zero()).length()
}

fn shadow(edit sketch: Sketch, foot: Vec2, width: F32) {
  sketch.puff(foot + vec2(2.5, 0), vec2(width, 6), ink, 0.3)
}

fn pine(edit sketch: Sketch, foot: Vec2, size: F32) {
  shadow(edit sketch, foot, 13)
  sketch.stand(:gable, foot - vec2(0, 1), vec2(11, 11) * size, pine_green, outline: 0.6)
  sketch.stand(:gable, foot - vec2(0, 7) * size, vec2(8, 10) * size, pine_green, outline: 0.6)
}

fn oak(edit sketch: Sketch, foot: Vec2, size: F32) {
  shadow(edit sketch, foot, 15)
  sketch.stroke(foot, foot - vec2(0, 5), 1.4, ink)
  sketch.stand(
    :crown,
    foot - vec2(0, 2),
    vec2(13, 13) * size,
    leaf_green * (1.9 - size),
    outline: 0.6,
  )
}

fn house(edit sketch: Sketch, foot: Vec2, luck: F32) {
  (width, height) = (9 + luck * 3, 6 + noise(foot) * 5)
  shadow(edit sketch, foot, 18)
  sketch.stand(:block, foot, vec2(width, height), plaster, outline: 0.8)
  sketch.stand(:block, foot + vec2(-2, 0), vec2(1.4, 3), ink, outline: 0)
  sketch.stand(:block, foot + vec2(2, -3), vec2(1.4, 1.4), ink, outline: 0)
  tiles = roof_tiles[(luck * 3).to_int_clamped(0, 2)]
  sketch.stand(:gable, foot - vec2(0, height), vec2(width + 3, 6), tiles, outline: 0.8)
}
