// Each gauge colors the country that's nearest to its lines.
import graphics { Fragment, Texture }
import shading { Quad, Rgb, Rgba, Vec2, exp, fract, rgba, saturate, smoothstep, white }
import ../rules/country { Line }
import ../rules/gauge { Gauge, Track }
import ../rules/layout { Layout }
import ../rules/railway { Railway }
import ./atlas
import ./look { Look, tint }
import ./tracks

const posts_per_line = 5
const reach: F32 = 290

// A point on a line that claims the land around it. `sway` has a channel for each gauge, and its
// alpha is for mixed track.
pub data Post { at: Vec2, sway: Rgba }

fn sway_of(track: Track) -> Rgba {
  share = Gauge.all.map(gauge => if track.fits(gauge) { F32(1) } else { F32(0) })
  rgba(share[0], share[1], share[2], if track.third_rail is none { 0 } else { 1 })
}

// The posts change sides as the gang passes them, so a border creeps along with the work.
pub fn posts(railway: Railway, plan: Layout) -> List<Post> {
  Line.all.flat_map(line => {
    section = railway.section(line)
    (before, after) = (sway_of(section.track), sway_of(plan.track(line) else section.track))
    List.filled_by(posts_per_line, k => {
      changed = saturate(tracks.share_done(section) * F32(posts_per_line) - F32(k))
      Post {
        at: atlas.course(line).point((F32(k) + 0.5) / F32(posts_per_line)),
        sway: before.mix(after, changed),
      }
    })
  })
}

pub fn Post.quad(self) -> Quad { Quad.square(@at, reach) }

// It's scaled up so that a far post's sway still fits in a 16-bit float.
pub fn Post.sway_at(self, point: Vec2) -> Rgba {
  distance = (point - @at).length()
  @sway * (4000 * exp(-distance / 19) * smoothstep(reach, reach - 60, distance))
}

// The color to lay over the land, given a texture that adds up the posts' sway.
pub fn wash_at(pixel: Fragment, sways: Texture, look: Look) -> Rgba {
  point = pixel.position_2d()
  sway = sways.sample(point / atlas.size)
  var first = (sway.r, Gauge.narrow)
  var second = (sway.g, Gauge.standard)
  var third = (sway.b, Gauge.broad)
  if third.0 > second.0 { swap(edit second, edit third) }
  if second.0 > first.0 { swap(edit first, edit second) }
  if third.0 > second.0 { swap(edit second, edit third) }

  // Land that's served by mixed track is striped in both of its colors.
  if sway.a > first.0 * 0.5 {
    is_odd = fract((point.x + point.y) / 30) < 0.5
    return tint(if is_odd == (Int(first.1) < Int(second.1)) { first.1 } else { second.1 })
      .with_alpha(0.55)
  }

  // This is roughly the distance to the border, where the color is strongest.
  inside = ((first.0 + 0.00001) / (second.0 + 0.00001)).ln() * 14
  strength = 0.5 + smoothstep(30, 0, inside) * 0.45
  tint(first.1).mix(white, look.stroke(inside, 2.2)).with_alpha(strength)
}
