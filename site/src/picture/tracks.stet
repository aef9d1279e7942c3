// The lines, with their ballast, sleepers and rails.
import shading { Quad, Rgb, Rgba, Vec2, fract, noise, srgb }
import ../rules/country { Line }
import ../rules/gauge { Gauge, Track }
import ../rules/layout { Layout }
import ../rules/railway { Railway, Section, work_ticks }
import ./atlas { Course }
import ./look { Look, ink, livery, rail_spacing, tint }

const bare_earth = srgb(0xb99a6b)

fn ballast_of(gauge: Gauge) -> Rgb { livery(gauge).mix(tint(gauge), 0.7) }

// One kind of track. With only two rails, the wide and the slim halves are alike.
pub data Rails { wide: F32, slim: F32, wide_color: Rgb, slim_color: Rgb }

pub fn Rails.of(track: Track) -> Rails {
  other = track.third_rail else track.gauge
  (slim, wide) = if Int(other) < Int(track.gauge) {
    (other, track.gauge)
  } else {
    (track.gauge, other)
  }

  Rails {
    wide: rail_spacing(wide),
    slim: rail_spacing(slim),
    wide_color: ballast_of(wide),
    slim_color: ballast_of(slim),
  }
}

// A line has its `new` rails from the start as far as the share that's `done`, and then its `old`.
pub data Stretch { course: Course, old_rails: Rails, new_rails: Rails, done: F32, is_torn_up: Bool }

pub fn stretches(railway: Railway, plan: Layout) -> List<Stretch> {
  Line.all.map(line => {
    section = railway.section(line)
    Stretch {
      course: atlas.course(line),
      old_rails: Rails.of(section.track),
      new_rails: Rails.of(plan.track(line) else section.track),
      done: share_done(section),
      is_torn_up: section.is_torn_up(),
    }
  })
}

pub fn share_done(section: Section) -> F32 {
  match section.work {
    some(:relaying(_, ticks) | :adding_rail(_, ticks)) => F32(ticks) / F32(work_ticks)
    else => 0
  }
}

// The rails at this distance from the line's start.
pub fn Stretch.rails_at(self, distance: F32) -> Rails {
  if distance < @done * @course.length() { @new_rails } else { @old_rails }
}

pub fn Stretch.quad(self) -> Quad { Quad.stroke(@course.start, @course.end, 42) }

pub fn Stretch.color_at(self, point: Vec2, look: Look) -> Rgba? {
  place = @course.locate(point)
  if place.x < 0 or place.x > @course.length() or place.y.abs() > 14 { return none }

  // The gang lifts the old rails a little way ahead of the new ones.
  ahead = place.x - @done * @course.length()
  if @is_torn_up and 0 < ahead < 34 {
    edge = place.y.abs() - 6 - noise(point / 3) * 3
    return (bare_earth * (0.7 + noise(point) * 0.5)).with_alpha(look.cover(edge))
  }

  @rails_at(place.x).color_at(place, look)
}

// `place` is measured along the track and from its middle. Mixed track is banded in both colors.
pub fn Rails.color_at(self, place: Vec2, look: Look) -> Rgba {
  half = @wide / 2
  ballast = if fract(place.x / 30) < 0.5 { @wide_color } else { @slim_color }
  sleeper =
    look.stroke((fract(place.x / 5) - 0.5) * 5, 1.8) * look.cover(place.y.abs() - half - 1.8)
  from_rail = min((place.y.abs() - half).abs(), (place.y + half - @slim).abs())
  color = ballast.mix(ballast * 0.35, sleeper * 0.7).mix(ink, look.stroke(from_rail, 1.3))
  edge = place.y.abs() - half - 2.8
  color.with_alpha(look.cover(edge))
}
