// A route that's being followed, marked by beads that run along it.
import shading { fract, sin, vec2 }
import ../rules/layout { Step }
import ./atlas
import ./look { Look, livery }
import ./pointing { gold }
import ./sketch { Sketch }

const beads_per_line = 9

pub fn draw(edit sketch: Sketch, steps: [Step], look: Look) {
  for step in steps {
    :ride(line) = step.move else {
      draw_change(edit sketch, step, look)
      continue
    }

    course = atlas.course(line)
    for k in 0..beads_per_line {
      progress = (F32(k) + fract(look.seconds * 1.5)) / F32(beads_per_line)
      if not (0.1 < progress < 0.9) { continue }
      sketch.disc(
        course.point(if step.from.town == line.start { progress } else { 1 - progress }),
        4.2,
        gold,
      )
    }
  }
}

// Where the crate changes gauge, a badge has the old color and the new.
fn draw_change(edit sketch: Sketch, step: Step, look: Look) {
  center = atlas.site(step.from.town).station
  sketch.disc(center, 19 + sin(look.seconds * 5) * 1.5, gold)
  sketch.disc(center - vec2(7, 0), 8, livery(step.from.gauge))
  sketch.disc(center + vec2(7, 0), 8, livery(step.to().gauge))
}
