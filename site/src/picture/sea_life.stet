// Ships, gulls and a compass rose. They have no state, since the time alone says where they are.
import math { pi, tau }
import shading { Vec2, direction, sign, sin, srgb, vec2, white }
import ./land
import ./look { Look, ink, paper }
import ./sketch { Shape, Sketch }

const hull = srgb(0x5a3a24)
const pennant = srgb(0xcf4630)

// A ship goes round and round an oval of open water.
data Cruise { center: Vec2, reach: Vec2 }

const cruises: [Cruise; _] = [
  Cruise { center: vec2(440, 1082), reach: vec2(170, 10) },
  Cruise { center: vec2(1110, 1068), reach: vec2(70, 10) },
  Cruise { center: vec2(85, 700), reach: vec2(45, 36) },
  Cruise { center: vec2(785, 52), reach: vec2(80, 12) },
  Cruise { center: vec2(1345, 130), reach: vec2(28, 44) },
]

pub fn draw(edit sketch: Sketch, look: Look) {
  draw_compass(edit sketch, vec2(105, 1020))
  for k, cruise in cruises {
    // A lap divides an hour, so nothing jumps when the seconds start again.
    angle = look.seconds * tau / 120 + F32(k) * 2
    at = cruise.center + direction(angle) * cruise.reach
    draw_ship(edit sketch, at + vec2(0, sin(look.seconds * 1.7 + F32(k))), -sign(sin(angle)))
    for gull in 0..3 {
      lag = F32(gull) * 1.9 + F32(k)
      wheeling = direction(look.seconds * tau / 12 + lag) * vec2(30, 9)
      draw_gull(edit sketch, at + wheeling - vec2(0, 34), sin(look.seconds * 6 + lag))
    }
  }
}

fn draw_ship(edit sketch: Sketch, waterline: Vec2, facing: F32) {
  sketch.puff(waterline + vec2(-8 * facing, 1), vec2(56, 7), white, 0.6)
  sketch.block(waterline - vec2(0, 2.5), vec2(30, 6), hull, rounding: 3)
  sketch.stroke(waterline + vec2(13 * facing, -4), waterline + vec2(22 * facing, -8), 1, hull)
  for (x, height) in [(F32(-6), F32(24)), (F32(7), F32(19))] {
    step = waterline + vec2(x * facing, -5)
    sketch.stroke(step, step - vec2(0, height + 4), 0.8, ink)
    sketch.stand(:sail, step - vec2(0, 2), vec2(height * 0.65, height), white, outline: 0.7)
  }

  sketch.block(waterline + vec2(-8.5 * facing, -32), vec2(5, 2), pennant, outline: 0)
}

fn draw_gull(edit sketch: Sketch, at: Vec2, flap: F32) {
  for side in [F32(-1), 1] {
    sketch.stroke(at, at + vec2(side * 4, -1.5 - flap * 1.5), 1, white)
  }
}

fn draw_compass(edit sketch: Sketch, center: Vec2) {
  sketch.opacity = 0.5
  sketch.disc(center, 36, paper)
  sketch.disc(center, 31, paper)
  sketch.opacity = 1
  for eighth in [1, 3, 5, 7, 2, 4, 6, 0] {
    heading = direction(F32(eighth) * pi / 4)
    half = if eighth % 2 == 0 { vec2(7, 26) } else { vec2(6, 17) }
    fill = (if eighth == 0 { pennant } else { paper }).opaque()
    sketch.shapes.push(Shape {
      form: :sail,
      center: center - heading.perpendicular() * half.y,
      half,
      fill,
      heading,
    })
  }

  sketch.disc(center, 4, paper)
}

test "the ships keep to the sea" {
  for cruise in cruises {
    for k in 0..24 {
      expect land.inland(cruise.center + direction(F32(k) * tau / 24) * cruise.reach) < -22
    }
  }
}
