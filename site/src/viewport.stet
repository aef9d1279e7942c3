// Which part of the map is on the screen.
import shading { Camera2d, Vec2, vec2 }
import extra/gestures { Motion }
import extra/zoomable/zoom { Extent, Zoom }
import ./picture/atlas

const most_scale = 6.0

// The zoom buttons' corner, in the page's pixels. It's wider than they are by half of a label.
const buttons_corner = vec2(140, 41)

var lens = Zoom.new()

// The size of the canvas, in the page's pixels.
var width = 980.0
var height = 800.0

live fit = min(@width / F64(atlas.size.x), @height / F64(atlas.size.y))
live across = Extent.new(@width, F64(atlas.size.x) * @fit)
live down = Extent.new(@height, F64(atlas.size.y) * @fit)

// How many of the page's pixels there are to one of the map's units.
pub live scale = @fit * @lens.scale
pub live can_zoom_in = @lens.scale < most_scale
pub live can_zoom_out = @lens.scale > 1.0

pub live camera = Camera2d {
  top_left: to_map(0.0, 0.0),
  size: to_map(@width, @height) - to_map(0.0, 0.0),
}

pub fn resize(new_width: F64, new_height: F64) {
  if (new_width, new_height) != (@width, @height) { (@width, @height) = (new_width, new_height) }
}

pub fn follow(motion: Motion) { @lens.follow(motion, @across, @down, most_scale) }

pub fn zoom_by(factor: F64) {
  follow(Motion { x: @width / 2.0, y: @height / 2.0, scale: factor })
}

pub fn to_map(x: F64, y: F64) -> Vec2 {
  share = vec2(
    F32(zoom.point_at(x, @lens.x, @lens.scale, @across)),
    F32(zoom.point_at(y, @lens.y, @lens.scale, @down)),
  )
  share * atlas.size
}

pub fn to_screen(point: Vec2) -> Vec2 { (point - @camera.top_left) * F32(@scale) }

// How far a label can reach from its place on the screen, each way.
pub data Room { left: F32, right: F32, above: F32, below: F32 }

// Once the map is zoomed past the frame, the edge is the map's, so labels go out of sight with
// their towns.
pub fn room_around(at: Vec2) -> Room {
  before = at - to_screen(Vec2.zero()).min(Vec2.zero())
  after = to_screen(atlas.size).max(vec2(F32(@width), F32(@height))) - at
  below = if after.x < buttons_corner.x { after.y - buttons_corner.y } else { after.y }
  Room { left: before.x, right: after.x, above: before.y, below }
}

pub fn motion_for(key: KeyEvent) -> Motion? { gestures.key(key, @width, @height) }
