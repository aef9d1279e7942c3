// Each town's goods yard, which has a platform for each gauge that's in use there.
import shading { Vec2, mix, sin, srgb, vec2 }
import ../rules/country { Platform, Town, platform_count }
import ../rules/gauge { Gauge }
import ../rules/world { World }
import ./atlas
import ./look { Look, gravel, ink, livery }
import ./sketch { Sketch }

const platform_pitch: F32 = 66
const timber = srgb(0x6b4a2e)

// A platform's presence goes from 0 to 1 as it comes into use, and its neighbors slide over to make
// room.
pub type Yards { presence: List<F32> = List.filled(platform_count, F32(0)) }

pub fn Yards.new() -> Yards { Yards {} }

// `ease` is the share of the way that things move toward their places in this frame.
pub fn Yards.update(edit self, world: World, ease: F32) {
  for platform in Platform.all() {
    edit presence = @presence[platform.index()]
    presence = mix(presence, if is_in_use(platform, world) { 1 } else { 0 }, ease)
  }
}

fn is_in_use(platform: Platform, world: World) -> Bool {
  Platform { town, gauge } = platform
  town.lines().any(line => world.railway.section(line).track.fits(gauge))
    or not world.cargo.at(:heap(platform)).is_empty()
    or world.porters.in_town(town).any(errand => errand.from == gauge or errand.to == gauge)
}

fn Yards.width_of(self, town: Town, gauges: [Gauge]) -> F32 {
  var width: F32 = 0
  for gauge in gauges {
    width += @presence[Platform { town, gauge }.index()] * platform_pitch
  }

  width
}

// The middle of a platform's top, where its heap stands.
pub fn Yards.top_of(self, platform: Platform) -> Vec2 {
  Platform { town, gauge } = platform
  left = @width_of(town, Gauge.all[..Int(gauge)])
  right = @width_of(town, Gauge.all[Int(gauge) + 1..])
  atlas.site(town).yard + vec2((left - right) / 2, 0)
}

pub fn Yards.draw(self, edit sketch: Sketch, town: Town, look: Look) {
  site = atlas.site(town)
  ground = site.yard + vec2(0, 11)
  sketch.stroke(site.station, ground, 6, gravel, outline: 0.2)
  whole_width = @width_of(town, Gauge.all)
  sketch.block(ground, vec2(whole_width + 4, 34), gravel, rounding: 5, outline: 0.2)
  draw_crane(edit sketch, site.yard + vec2(whole_width / 2 - 3, 3), look.seconds + F32(Int(town)))
  for gauge in Gauge.all {
    platform = Platform { town, gauge }
    width = @presence[platform.index()] * (platform_pitch - 8)
    if width > 1 {
      sketch.block(@top_of(platform) + vec2(0, 2.5), vec2(width, 5), livery(gauge), rounding: 1)
    }
  }
}

fn draw_crane(edit sketch: Sketch, foot: Vec2, seconds: F32) {
  top = foot - vec2(0, 20)
  tip = foot + vec2(-13 + sin(seconds * 0.7) * 4, -27)
  hook = tip + vec2(0, 9 + sin(seconds) * 3)
  sketch.stroke(foot, top, 2.2, timber)
  sketch.stroke(foot - vec2(0, 5), tip, 1.5, timber)
  sketch.stroke(top, tip, 0.4, ink)
  sketch.stroke(tip, hook, 0.4, ink)
  sketch.disc(hook, 0.9, ink)
}
