// The stations, which stand over the ends of the lines. Trains run in underneath them.
import math { pi }
import shading { Vec2, direction, fract, srgb, vec2, white }
import ../rules/country { Town }
import ../rules/gauge { Gauge }
import ./atlas
import ./look { Look, brass, ink, livery, rail_spacing, tint }
import ./sketch { Sketch }

pub const radius: F32 = 23
const cobbles = srgb(0xeadfc4)
const brick = srgb(0xc98d62)
const soot = srgb(0x54433c)
const slate = srgb(0x5f6673)

pub fn draw(edit sketch: Sketch, town: Town, has_shed: Bool, look: Look) {
  center = atlas.site(town).station
  sketch.disc(center, radius, cobbles)
  foot = center + vec2(0, 11)
  sketch.puff(foot + vec2(3, 0), vec2(44, 9), ink, 0.35)
  if has_shed {
    draw_shed(edit sketch, foot + vec2(0, 3), look)
  } else {
    draw_hall(edit sketch, foot, look)
  }
}

fn draw_hall(edit sketch: Sketch, foot: Vec2, look: Look) {
  sketch.stand(:block, foot, vec2(34, 12), brick)
  sketch.stand(:gable, foot - vec2(0, 12), vec2(40, 8), slate)
  for x in [F32(-12), -7.5, 7.5, 12] { arch(edit sketch, foot + vec2(x, -5.5), vec2(2, 5)) }

  sketch.stand(:block, foot, vec2(10, 26), brick * 1.2)
  sketch.stand(:gable, foot - vec2(0, 26), vec2(13, 10), slate)
  arch(edit sketch, foot - vec2(0, 4), vec2(4, 7.5))
  clock = foot - vec2(0, 20)
  sketch.disc(clock, 3.2, white)
  sketch.stroke(clock, clock + direction(look.seconds * 0.5) * 2, 0.3, ink)
}

// A wheel-changing shed has a door for each gauge, a chimney, and a wheel that turns on its gable.
fn draw_shed(edit sketch: Sketch, foot: Vec2, look: Look) {
  for k in 0..4 {
    age = fract(look.seconds * 0.4 + F32(k) / 4)
    sketch.puff(
      foot + vec2(17 + age * 14, -43 - age * 22),
      vec2(1, 1) * (6 + age * 16),
      slate,
      0.7 * (1 - age),
    )
  }

  sketch.stand(:block, foot + vec2(17, 0), vec2(5, 41), brick * 0.7)
  sketch.stand(:block, foot, vec2(48, 19), soot)
  sketch.stand(:gable, foot - vec2(0, 19), vec2(56, 17), slate)
  for gauge in Gauge.all {
    door = vec2(rail_spacing(gauge) + 2, 12)
    sketch.stand(
      :block,
      foot + vec2(F32(Int(gauge)) * 14.5 - 16, 0),
      door,
      tint(gauge).mix(livery(gauge), 0.6),
    )
  }

  hub = foot - vec2(0, 25)
  sketch.disc(hub, 9.5, brass)
  sketch.disc(hub, 7, cobbles)
  for k in 0..3 {
    spoke = direction(look.seconds * 1.5 + F32(k) * pi / 3) * 6.5
    sketch.stroke(hub - spoke, hub + spoke, 0.9, ink)
  }
}

fn arch(edit sketch: Sketch, center: Vec2, size: Vec2) {
  sketch.block(center, size, ink, rounding: size.x / 2, outline: 0)
}
