// The stations, which stand over the ends of the lines. Trains run in underneath them.
import shading { Vec2, direction, srgb, vec2, white }
import ../rules/country { Town }
import ./atlas
import ./look { Look, ink }
import ./sketch { Sketch }

pub const radius: F32 = 23
pub const cobbles = srgb(0xeadfc4)
const brick = srgb(0xc98d62)
const slate = srgb(0x5f6673)

pub fn draw(edit sketch: Sketch, town: Town, look: Look) {
  center = atlas.site(town).station
  sketch.disc(center, radius, cobbles)
  foot = center + vec2(0, 11)
  sketch.puff(foot + vec2(3, 0), vec2(44, 9), ink, 0.35)
  sketch.stand(:block, foot, vec2(34, 12), brick)
  sketch.stand(:gable, foot - vec2(0, 12), vec2(40, 8), slate)
  for x in [F32(-12), -7.5, 7.5, 12] { arch(edit sketch, foot + vec2(x, -5.5), vec2(2, 5)) }

  sketch.stand(:block, foot, vec2(10, 26), brick * 1.2)
  sketch.stand(:gable, foot - vec2(0, 26), vec2(13, 10), slate)
  arch(edit sketch, foot - vec2(0, 4), vec2(4, 7.5))
  clock = foot - vec2(0, 20)
  sketch.disc(clock, 3.2, white)
  sketch.stroke(clock, clock + direction(look.seconds * 0.5) * 2, 0.3, ink)
}

fn arch(edit sketch: Sketch, center: Vec2, size: Vec2) {
  sketch.block(center, size, ink, rounding: size.x / 2, outline: 0)
}
