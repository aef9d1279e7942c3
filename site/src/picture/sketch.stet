// Everything that stands on the land is put together from a few inked shapes, so that one shader
// draws it all.
import shading { Quad, Rgb, Rgba, Vec2, noise, smoothstep, srgb, vec2 }
import ./look { Look, ink, snow }

const autumn_leaves = srgb(0xd9822b)

// A `gable` is a triangle, a `sail` is one that sheds its snow, and a `peak` is a ragged one. A
// `crown` is a tree's, and a `puff` has no edge.
pub type Form = block | crate | gable | sail | peak | crown | puff

// `half` is half of the size, before it's turned to `heading`. `outline` is how dark its edge is.
pub data Shape {
  form: Form,
  center: Vec2,
  half: Vec2,
  fill: Rgba,
  heading: Vec2 = vec2(1, 0),
  rounding: F32 = 0,
  outline: F32 = 1,
}

// Later shapes cover earlier ones. `opacity` applies to those that are added while it's set.
pub data Sketch { shapes: List<Shape> = [], opacity: F32 = 1 }

pub fn Sketch.block(
  edit self,
  center: Vec2,
  size: Vec2,
  color: Rgb,
  heading: Vec2 = vec2(1, 0),
  rounding: F32 = 0,
  outline: F32 = 1,
) {
  fill = color.with_alpha(@opacity)
  @shapes.push(Shape { form: :block, center, half: size / 2, fill, heading, rounding, outline })
}

pub fn Sketch.disc(edit self, center: Vec2, radius: F32, color: Rgb, outline: F32 = 1) {
  @block(center, vec2(2, 2) * radius, color, rounding: radius, outline: outline)
}

pub fn Sketch.stroke(edit self, from: Vec2, to: Vec2, width: F32, color: Rgb, outline: F32 = 0) {
  heading = (to - from).normalize() else vec2(1, 0)
  size = vec2((to - from).length() + width, width)
  @block(from.mix(to, 0.5), size, color, heading: heading, rounding: width / 2, outline: outline)
}

// Adds a shape that's seen from the side, and stands on `foot`.
pub fn Sketch.stand(edit self, form: Form, foot: Vec2, size: Vec2, color: Rgb, outline: F32 = 1) {
  fill = color.with_alpha(@opacity)
  @shapes.push(Shape { form, center: foot - vec2(0, size.y / 2), half: size / 2, fill, outline })
}

pub fn Sketch.puff(
  edit self,
  center: Vec2,
  size: Vec2,
  color: Rgb,
  density: F32,
  heading: Vec2 = vec2(1, 0),
) {
  fill = color.with_alpha(density * @opacity)
  @shapes.push(Shape { form: :puff, center, half: size / 2, fill, heading, outline: 0 })
}

// ## The shader

pub fn Shape.quad(self, look: Look) -> Quad {
  reach = @half + look.pixel + if @form == :peak { 4 } else { 0.6 }
  Quad { center: @center, across: @heading * reach.x, down: @heading.perpendicular() * reach.y }
}

pub fn Shape.color_at(self, point: Vec2, look: Look) -> Rgba {
  at = vec2((point - @center).dot(@heading), (point - @center).dot(@heading.perpendicular()))
  if @form == :puff {
    return @fill.rgb().with_alpha(@fill.a * smoothstep(1, 0.45, (at / @half).length()))
  }

  distance = @distance_to_edge(at)
  color =
    @paint(at, look).mix(ink, look.cover(-distance - 0.45) * @outline * min(1.1 / look.pixel, 1))

  // A mountain's foot fades into the land.
  fade = if @form == :peak { smoothstep(1, 0.45, at.y / @half.y) } else { 1 }
  color.with_alpha(@fill.a * fade * look.cover(distance - 0.3))
}

fn Shape.distance_to_edge(self, at: Vec2) -> F32 {
  match @form {
    :gable | :sail => @distance_to_triangle(at)
    :peak => @distance_to_triangle(at) + (noise((at + @center) / 7) - 0.5) * 5
    :crown => at.length() - @half.x + noise((at + @center) / 2.2) * 1.5
    else => {
      corner = at.abs() - @half + @rounding
      corner.max(Vec2.zero()).length() + min(max(corner.x, corner.y), 0) - @rounding
    }
  }
}

fn Shape.distance_to_triangle(self, at: Vec2) -> F32 {
  outward = vec2(2 * @half.y, -@half.x).normalize_or_zero()
  max(vec2(at.x.abs(), at.y + @half.y).dot(outward), at.y - @half.y)
}

// The light comes from the left, and snow lies on whatever is pointed or leafy.
fn Shape.paint(self, at: Vec2, look: Look) -> Rgb {
  color = @fill.rgb()
  height = -at.y / @half.y
  match @form {
    :crate => color.mix(color * 0.4, look.stroke(at.x + at.y, 0.9)) * (1 + height * 0.2)
    :gable =>
      color.mix(snow, look.winter * smoothstep(-0.7, -0.3, height)) * (1 - look.cover(-at.x) * 0.3)
    :sail => color * (1 - look.cover(-at.x) * 0.3)
    :crown => {
      turned = look.autumn * (0.3 + noise(@center) * 0.9)
      leaves = color
        .mix(autumn_leaves, min(turned, 1))
        .mix(snow, look.winter * smoothstep(-0.6, 0.4, height) * 0.85)
      leaves * (1 - smoothstep(0, 0.8, (at.x + at.y) / @half.x) * 0.4)
    }
    :peak => {
      ragged = noise((at + @center) / 5) - 0.5
      snow_line = 0.42 - look.winter * 0.9 + ragged * 0.5
      rock = color.mix(snow, look.cover((snow_line - height) * @half.y))
      rock * (1 - look.cover(ragged * 9 - at.x) * 0.48)
    }
    else => color
  }
}
