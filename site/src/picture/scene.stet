// Draws the world, from the ground up.
import browser
import gpu
import graphics { Frame, RenderPass, Texture }
import shading { Camera2d, Vec2, transparent }
import ../rules/country { Town }
import ../rules/world { World }
import ./atlas
import ./land
import ./look { Look, paper }
import ./scenery
import ./sketch { Shape, Sketch }
import ./stations
import ./territory
import ./tracks
import ./trains { Consist }

// What's kept on the GPU from frame to frame. It's made again if the GPU is lost.
pub type Scene { chart: Texture, scenery: gpu.Buffer<Shape> }

pub fn Scene.new() -> Scene {
  Scene { chart: land.draw_chart(), scenery: gpu.Buffer.of(scenery.shapes()) }
}

// `between` is the share of the next tick that has passed.
pub fn Scene.draw(
  edit self,
  canvas: HTMLCanvasElement,
  camera: Camera2d,
  world: World,
  between: F64,
) {
  var frame = Frame.new(canvas)
  look = Look.at(F64(world.now) + between, camera.size.y / F32(frame.height))
  sways = frame.render_to_texture(175, 139, transparent, (edit pass) => {
    pass.camera = Camera2d { top_left: Vec2.zero(), size: atlas.size }
    pass.draw_quads(
      gpu.Buffer.of(territory.posts(world.railway, world.plan)),
      :sum,
      post => post.quad(),
      (pixel, post) => post.sway_at(pixel.position_2d()),
    )
  })

  var sketch = Sketch {}
  for train in world.railway.trains {
    run = train.run else continue
    track = world.railway.section(run.line).track
    trains.draw_smoke(edit sketch, train, run, track, F32(between))
    Consist.running(train, run, track, F32(between)).draw(edit sketch)
  }

  for town in Town.all { stations.draw(edit sketch, town, look) }

  frame.render_to_screen(paper, (edit pass) => {
    pass.camera = camera
    pass.fill(pixel => land.color_at(pixel, @chart, territory.wash_at(pixel, sways, look), look))
    pass.draw_quads(
      gpu.Buffer.of(tracks.stretches(world.railway, world.plan)),
      :alpha,
      stretch => stretch.quad(),
      (pixel, stretch) => stretch.color_at(pixel.position_2d(), look),
    )
    draw_shapes(edit pass, @scenery, look)
    draw_shapes(edit pass, gpu.Buffer.of(sketch.shapes), look)
  })
}

fn draw_shapes(edit pass: RenderPass, shapes: gpu.Buffer<Shape>, look: Look) {
  pass.draw_quads(
    shapes,
    :alpha,
    shape => shape.quad(look),
    (pixel, shape) => shape.color_at(pixel.position_2d(), look),
  )
}
