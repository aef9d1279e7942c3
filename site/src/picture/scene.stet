// Draws the world, from the ground up.
import browser
import gpu
import graphics { Frame, RenderPass, Texture }
import shading { Camera2d, Vec2, transparent }
import ../rules/world { World }
import ./atlas
import ./land
import ./look { Look, paper }
import ./scenery
import ./sketch { Shape }
import ./territory
import ./tracks

// What's kept on the GPU from frame to frame. It's made again if the GPU is lost.
pub type Scene { chart: Texture, scenery: gpu.Buffer<Shape> }

pub fn Scene.new() -> Scene {
  Scene { chart: land.draw_chart(), scenery: gpu.Buffer.of(scenery.shapes()) }
}

pub fn Scene.draw(
  self,
  canvas: HTMLCanvasElement,
  camera: Camera2d,
  world: World,
  look: Look,
  halos: [Shape],
  shapes: [Shape],
) {
  var frame = Frame.new(canvas)
  sways = frame.render_to_texture(175, 139, transparent, (edit pass) => {
    pass.camera = Camera2d { top_left: Vec2.zero(), size: atlas.size }
    pass.draw_quads(
      gpu.Buffer.of(territory.posts(world.railway, world.plan)),
      :sum,
      post => post.quad(),
      (pixel, post) => post.sway_at(pixel.position_2d()),
    )
  })

  frame.render_to_screen(paper, (edit pass) => {
    pass.camera = camera
    pass.fill(pixel => land.color_at(pixel, @chart, territory.wash_at(pixel, sways, look), look))
    draw_shapes(edit pass, gpu.Buffer.of(halos), look)
    pass.draw_quads(
      gpu.Buffer.of(tracks.stretches(world.railway, world.plan)),
      :alpha,
      stretch => stretch.quad(),
      (pixel, stretch) => stretch.color_at(pixel.position_2d(), look),
    )
    draw_shapes(edit pass, @scenery, look)
    draw_shapes(edit pass, gpu.Buffer.of(shapes), look)
  })
}

fn draw_shapes(edit pass: RenderPass, shapes: gpu.Buffer<Shape>, look: Look) {
  pass.draw_quads(
    shapes,
    :alpha,
    shape => shape.quad(look),
    (pixel, shape) => shape.color_at(pixel.position_2d(), look),
  )
}
