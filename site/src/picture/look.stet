// The colors and the light that all of the picture shares.
import math { tau }
import shading { Rgb, cos, saturate, smoothstep, srgb }
import ../rules/calendar
import ../rules/gauge { Gauge }

pub const ink = srgb(0x33271f)
pub const paper = srgb(0xf4ebd2)
pub const brass = srgb(0xf2c14e)
pub const gravel = srgb(0xe9d9b3)
pub const snow = srgb(0xfbfbf7)

// style.css has the same three.
const narrow_green = srgb(0x1d8a5f)
const standard_red = srgb(0xcf4630)
const broad_blue = srgb(0x4558bd)

pub table livery(gauge: Gauge) -> Rgb {
  :narrow   => narrow_green
  :standard => standard_red
  :broad    => broad_blue
}

// The paler colors are for washes.
const pale_green = srgb(0x8fcf8a)
const pale_red = srgb(0xf7a088)
const pale_blue = srgb(0x98aef5)

pub table tint(gauge: Gauge) -> Rgb {
  :narrow   => pale_green
  :standard => pale_red
  :broad    => pale_blue
}

// The distance between the rails, which is much exaggerated.
pub table rail_spacing(gauge: Gauge) -> F32 {
  :narrow   => 4.5
  :standard => 8
  :broad    => 12
}

// `pixel` is the size of one on the map, and `seconds` starts again each hour to stay precise.
// `between` is the share of the next tick that has passed. `autumn` and `winter` go from 0 to 1 and
// back, once a year.
pub data Look { pixel: F32, seconds: F32, between: F32, autumn: F32, winter: F32 }

pub fn Look.at(tick: Int, between: F64, pixel: F32) -> Look {
  ticks = F64(tick) + between
  year = F32((ticks / F64(calendar.ticks_per_year)) % 1.0)
  Look {
    pixel,
    seconds: F32((ticks / F64(calendar.ticks_per_second)) % 3600.0),
    between: F32(between),
    autumn: smoothstep(0.3, 0.9, cos((year - 0.66) * tau)),
    winter: smoothstep(0.65, 0.92, cos((year - 0.87) * tau)),
  }
}

// How much of a pixel a shape covers, given the distance to its edge, which is negative inside.
pub fn Look.cover(self, distance: F32) -> F32 { saturate(0.5 - distance / @pixel) }

// The same for a pen's line, which fades when it's thinner than a pixel.
pub fn Look.stroke(self, distance: F32, width: F32) -> F32 {
  @cover(distance.abs() - max(width, @pixel) / 2) * min(width / @pixel, 1)
}
