// The signs of work on a line: barriers while it's closed, and a gang where the rails are moving.
import shading { Vec2, direction, fract, sin, srgb, vec2, white }
import ../rules/country { Line }
import ../rules/railway { Section }
import ./atlas
import ./look { Look, ink }
import ./people { Figure }
import ./sketch { Sketch }
import ./tracks

const barrier_red = srgb(0xd92b1c)
const navvy_coat = srgb(0x9a5b22)
const dust = srgb(0xd8c39a)

pub fn draw(edit sketch: Sketch, line: Line, section: Section, look: Look) {
  course = atlas.course(line)
  if section.is_closed() {
    for share in [38 / course.length(), 1 - 38 / course.length()] {
      draw_barrier(edit sketch, course.point(share), course.heading(share).perpendicular())
    }
  }

  if section.work is some(:relaying(_, _) | :adding_rail(_, _)) {
    share = tracks.share_done(section)
    draw_gang(edit sketch, course.point(share), course.heading(share), 17, look)
  }
}

fn draw_barrier(edit sketch: Sketch, center: Vec2, across: Vec2) {
  sketch.block(center, vec2(32, 6), white, heading: across)
  for k in -1..=1 {
    sketch.block(
      center + across * F32(k) * 12,
      vec2(6, 4.6),
      barrier_red,
      heading: across,
      outline: 0,
    )
  }
}

// `aside` is how far the men stand from the middle of the track.
pub fn draw_gang(edit sketch: Sketch, front: Vec2, along: Vec2, aside: F32, look: Look) {
  for k in 0..6 {
    side: F32 = if k % 2 == 0 { 1 } else { -1 }
    rail = front + along * (F32(k) * 9 - 6)
    foot = rail + along.perpendicular() * side * aside + vec2(0, 5)
    beat = look.seconds * 1.6 + F32(k) * 0.37
    sketch.puff(
      rail - vec2(0, fract(beat) * 12),
      vec2(1, 1) * (8 + fract(beat) * 16),
      dust,
      1 - fract(beat),
    )

    // The pick swings from overhead down to the ground.
    figure = Figure { foot, facing: if foot.x < rail.x { 1 } else { -1 }, stride: 0.9 }
    swing = direction(sin(beat * 6.283) * 1.2 - 0.4)
    figure.draw(edit sketch, navvy_coat, swing * 4)
    handle = swing * vec2(figure.facing, 1)
    head = figure.neck() + handle * 10
    sketch.stroke(figure.neck() + handle * 3, head, 0.8, ink)
    sketch.stroke(head + handle.perpendicular() * 3, head - handle.perpendicular() * 3, 1, ink)
  }
}
