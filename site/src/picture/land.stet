// The island and the sea, drawn as a hand-colored plate from an atlas.
import graphics { Fragment, Sampler, Texture }
import shading {
  Rgb, Rgba, Vec2, direction, exp, floor, fract, noise, rgba, saturate, smoothstep, srgb,
  transparent, vec2,
}
import ../rules/country
import ./atlas
import ./look { Look, ink, paper, snow }

const shallows = srgb(0xb5d6d2)
const deep_sea = srgb(0x7cabb8)

const coast: [Vec2; _] = [
  vec2(95, 120), vec2(180, 55), vec2(320, 65), vec2(430, 35), vec2(590, 35), vec2(690, 95),
  vec2(775, 135), vec2(880, 100), vec2(990, 65), vec2(1090, 40), vec2(1240, 60), vec2(1250, 180),
  vec2(1320, 250), vec2(1345, 340), vec2(1335, 460), vec2(1310, 520), vec2(1325, 620),
  vec2(1270, 730), vec2(1260, 800), vec2(1335, 890), vec2(1310, 1010), vec2(1160, 1000),
  vec2(1050, 975), vec2(970, 1070), vec2(810, 1080), vec2(690, 1010), vec2(570, 1010),
  vec2(460, 1030), vec2(340, 975), vec2(220, 940), vec2(110, 865), vec2(145, 770), vec2(225, 690),
  vec2(205, 610), vec2(70, 570), vec2(35, 450), vec2(95, 340), vec2(150, 280), vec2(85, 230),
]

// Each river runs from its source to the sea.
const rivers: [[Vec2; 5]; _] = [
  [vec2(660, 390), vec2(560, 490), vec2(430, 520), vec2(290, 540), vec2(170, 680)],
  [vec2(900, 400), vec2(930, 540), vec2(1040, 590), vec2(1130, 740), vec2(1300, 770)],
  [vec2(810, 780), vec2(790, 850), vec2(720, 910), vec2(640, 920), vec2(610, 1050)],
]

pub fn distance_to_segment(point: Vec2, from: Vec2, to: Vec2) -> F32 {
  (
    point - from.mix(to, saturate((point - from).dot(to - from) / (to - from).length_squared()))
  ).length()
}

// Pushes a point about, so that straight edges come out ragged.
fn roughened(point: Vec2) -> Vec2 {
  broad = vec2(noise(point / 55), noise(point / 55 + 17)) - 0.5
  fine = vec2(noise(point / 17 + 5), noise(point / 17 + 31)) - 0.5
  point + broad * 42 + fine * 11
}

// How far a point is from the coast. It's negative at sea.
pub fn inland(point: Vec2) -> F32 {
  at = roughened(point)
  var nearest: F32 = 9999, is_inside = false, from = coast[coast.size - 1]
  for to in coast {
    nearest = min(nearest, distance_to_segment(at, from, to))
    if (from.y > at.y) != (to.y > at.y) and ((to - from).cross(at - from) > 0) == (to.y > from.y) {
      is_inside = not is_inside
    }

    from = to
  }

  if is_inside { nearest } else { -nearest }
}

// How far a point is from the bank of the nearest river. It's negative in the water.
pub fn river_distance(point: Vec2) -> F32 {
  at = roughened(point)
  var nearest: F32 = 9999
  for river in rivers {
    for k in 1..5 {
      width = 1.4 + min((at - river[0]).length() / 80, 5)
      nearest = min(nearest, distance_to_segment(at, river[k - 1], river[k]) - width)
    }
  }

  nearest
}

// From 0 in the southern plains to 1 in the mountains of the northwest.
pub fn highland(point: Vec2) -> F32 {
  smoothstep(620, 200, (roughened(point) - vec2(330, 220)).length())
}

fn height(point: Vec2) -> F32 {
  (noise(point / 110) + noise(point / 45 + 9) * 0.4 + noise(point / 19 + 3) * 0.12)
    * (0.4 + highland(point))
}

// The chart reaches this far beyond the map, so that the sea is deep at its edge.
const margin: F32 = 120

// What never changes is worked out once. The channels are the distance from water, the light on the
// slopes, how much is farmed, and the distance from the coast.
pub fn draw_chart() -> Texture {
  graphics.create_texture_by_drawing(
    820,
    675,
    transparent,
    (edit pass) => {
      pass.fill_with_alpha(
        :replace,
        pixel => chart_at(pixel.uv * (atlas.size + 2 * margin) - margin),
      )
    },
    sampler: Sampler { repeats: false, mipmaps: false },
  )
}

fn chart_at(point: Vec2) -> Rgba {
  shore = inland(point)
  light = height(point + 3) - height(point - 3)
  rgba(min(shore, river_distance(point)), light, farmland(point), shore)
}

pub fn farmland(point: Vec2) -> F32 { noise(point / 130 + 40) - highland(point) * 0.8 }

// `wash` is the color of the territory here, which is laid over the land.
pub fn color_at(pixel: Fragment, chart: Texture, wash: Rgba, look: Look) -> Rgb {
  point = pixel.position_2d()
  Rgba { r: dry, g: light, b: farmed, a: shore } =
    chart.sample((point + margin) / (atlas.size + 2 * margin))

  // A colorist goes over the edge of a country a second time.
  tinted =
    fields(point, farmed, look).mix(wash.rgb(), min(wash.a + exp(-max(shore, 0) / 9) * 0.4, 0.95))
  drifts = smoothstep(0.75, 0.45, wash.a) * (0.25 + noise(point / 40) * 0.45)
  ground = tinted.mix(snow, look.winter * drifts) * (1 + light * 0.9)
  color = ground.mix(sea(point, -shore, look), look.cover(dry))
  outlined = color.mix(ink, look.stroke(dry, 1.1) * if shore < 3 { 0.75 } else { 0.3 })
  outlined * (0.975 + noise(point * 0.6) * 0.05)
}

const green_crop = srgb(0xc5d48c)
const ripe_crop = srgb(0xecc76a)

// A patchwork, whose crops ripen in the autumn and lie under snow in the winter.
fn fields(point: Vec2, farmed: F32, look: Look) -> Rgb {
  grid = point.rotate(direction(0.4)) / vec2(34, 22)
  staggered = vec2(grid.x + noise(vec2(floor(grid.y) * 3, 0)) * 3, grid.y)
  chance = noise(staggered.map(floor) * 7)
  inset = (vec2(0.5, 0.5) - (staggered.map(fract) - 0.5).abs()) * vec2(34, 22)
  sown = look.cover(1 - min(inset.x, inset.y)) * smoothstep(0.42, 0.6, farmed)
  across_furrows = (grid * vec2(34, 22)).component(if chance > 0.5 { 0 } else { 1 })
  furrows = look.stroke((fract(across_furrows / 3) - 0.5) * 3, 0.6)
  crop = green_crop.mix(ripe_crop, saturate(look.autumn + fract(chance * 9) - 0.6))
    * (1 - furrows * 0.14)
  paper.mix(crop, sown * (0.25 + chance * 0.6)).mix(snow, look.winter * 0.8)
}

// Engraved lines follow the coast, and roll slowly in toward it.
fn sea(point: Vec2, offshore: F32, look: Look) -> Rgb {
  depth = max(offshore, 0)
  water = shallows.mix(deep_sea, smoothstep(0, 95, depth) + smoothstep(0, -40, offshore) * 0.8)
  spacing = 2 * (depth + 1).sqrt()
  wave = (fract((depth + 1).sqrt() + look.seconds * 0.12) - 0.5) * spacing
  lines = look.stroke(wave, 0.9) * smoothstep(62, 5, depth) * smoothstep(0, 2, depth)
  swell = fract(point.y / 13 + (point.x / 7 + look.seconds * 0.8).sin() * 0.09) - 0.5
  patches = smoothstep(0.62, 0.85, noise(point / vec2(60, 24) + vec2(look.seconds * 0.04, 0)))
  ripples = look.stroke(swell * 13, 0.9) * patches * smoothstep(40, 80, depth)
  water.mix(deep_sea * 0.45, lines * 0.5).mix(paper, ripples * 0.6)
}

test "every station and goods yard is on dry land" {
  for town in country.Town.all {
    site = atlas.site(town)
    for point in [
      site.station,
      site.yard - vec2(60, 0),
      site.yard + vec2(60, 0),
      site.yard + vec2(0, 36),
    ] {
      expect inland(point) > 5 and river_distance(point) > 5
    }
  }
}
