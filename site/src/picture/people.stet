// The porters, who are seen from the side.
import shading { Rgb, Vec2, cos, sign, sin, smoothstep, srgb, vec2, white }
import ../rules/country { Platform }
import ../rules/porters { Errand, carry_ticks, return_ticks }
import ./look { ink }
import ./sketch { Sketch }
import ./yards { Yards }

const skin = srgb(0xe8b088)
const jacket = srgb(0x2f3d52)

// `facing` is 1 or -1, and `stride` is the angle that the legs have reached in their swing.
pub data Figure { foot: Vec2, facing: F32, stride: F32 }

// Porters walk along the front of the platforms, in one lane to the right and another to the left.
pub fn Figure.porter(errand: Errand, yards: Yards, between: F32) -> Figure {
  from = yards.top_of(Platform { town: errand.town, gauge: errand.from })
  to = yards.top_of(Platform { town: errand.town, gauge: errand.to })
  ticks = F32(errand.ticks) + between
  out = ticks / F32(carry_ticks)
  back = (ticks - F32(carry_ticks)) / F32(return_ticks)
  share = if errand.is_carrying() { out } else { 1 - back }
  facing = sign(to.x - from.x) * if errand.is_carrying() { 1 } else { -1 }
  depth = 22 - facing * 3 * min(min(share, 1 - share) * 8, 1)
  Figure { foot: from.mix(to, share) + vec2(0, depth), facing, stride: ticks * 0.55 }
}

pub fn Figure.neck(self) -> Vec2 { @foot + vec2(@facing, -10.5 - cos(@stride).abs() * 0.8) }

// Where the middle of a crate is, when it's on this figure's back.
pub fn Figure.load(self) -> Vec2 { @neck() + vec2(-4 * @facing, -4) }

// The hand is measured forward and down from the neck.
pub fn Figure.draw(self, edit sketch: Sketch, coat: Rgb, hand: Vec2) {
  (hip, neck) = (@foot - vec2(0, 5.5), @neck())
  for side in [F32(-1), 1] {
    sketch.stroke(hip, @foot + vec2(sin(@stride) * 2.8 * side, -0.6), 1.7, ink)
  }

  sketch.stroke(hip, neck + vec2(0, 1), 4, coat)
  sketch.disc(neck + vec2(@facing * 0.9, -2.4), 2.1, skin, outline: 0.6)
  sketch.stroke(neck + vec2(-@facing * 0.4, -4.2), neck + vec2(@facing * 3, -3.9), 1.3, ink)
  sketch.stroke(neck + vec2(0, 1), neck + hand * vec2(@facing, 1), 1.2, white)
}

pub fn draw_porter(edit sketch: Sketch, errand: Errand, figure: Figure) {
  sketch.opacity = smoothstep(
    F32(carry_ticks + return_ticks),
    F32(carry_ticks + return_ticks - 8),
    F32(errand.ticks),
  )
  figure.draw(
    edit sketch,
    jacket,
    if errand.is_carrying() { vec2(-3.5, 0) } else { vec2(sin(figure.stride) * 2, 5) },
  )
  sketch.opacity = 1
}
