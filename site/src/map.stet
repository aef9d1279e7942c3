// The map on the page: its canvas, and the gestures that move it.
import browser
import gpu
import graphics
import extra/gestures
import extra/zoomable/buttons
import ./game
import ./picture/atlas
import ./picture/bustle { Bustle }
import ./picture/look { Look }
import ./picture/pointing { Subject }
import ./picture/scene { Scene }
import ./picture/sketch { Sketch }
import ./picture/trace
import ./rules/country { Town }
import ./viewport

var screen: HTMLCanvasElement? = none
var has_gpu: Bool? = none
var pointers = gestures.Pointers.new()

// Choosing can scroll a card under the finger, so it waits for the tap's click, which would
// otherwise land on an order.
var was_tap = false

// A browser may take its GPU away, as after a long sleep, and then have none for a while.
task find_gpu {
  loop {
    @has_gpu = await gpu.start()
    if @has_gpu == true {
      await gpu.lost()
      @has_gpu = none
    }

    await sleep(2s)
  }
}

task keep_time {
  var last_frame = await Window.next_frame()
  loop {
    now = await Window.next_frame()

    // A hidden tab gets no frames, so the gap is limited.
    game.pass(min(now - last_frame, 250.0) / 1000.0)
    last_frame = now
    if @screen is some(canvas) {
      viewport.resize(F64(max(canvas.client_width, 1)), F64(max(canvas.client_height, 1)))
    }
  }
}

task draw {
  run while @has_gpu == true and @screen is some(canvas)
  restart on game.world_number

  scene = Scene()
  var bustle = Bustle(), last_frame = -1e9
  loop {
    now = await Window.next_frame()
    graphics.resize_to_display(canvas)
    look =
      Look.at(game.world.now, game.between, viewport.camera.size.y / F32(max(canvas.height, 1)))
    bustle.update(game.world, look, F32((now - last_frame) / 1000.0 * max(game.speed.rate, 1.0)))
    last_frame = now
    var sketch = bustle.sketch(game.world, look)
    if game.waybill is some(waybill) { trace.draw(edit sketch, waybill.steps, look) }
    scene.draw(canvas, viewport.camera, game.world, look, halos().shapes, sketch.shapes)
  }
}

fn halos() -> Sketch {
  var sketch = Sketch {}
  if game.hovered is some(subject) { pointing.draw_halo(edit sketch, subject, false) }
  if game.chosen is some(subject) { pointing.draw_halo(edit sketch, subject, true) }
  for step in game.waybill?.steps else [] {
    if step.move is :ride(line) { pointing.draw_halo(edit sketch, :line(line), true) }
    pointing.draw_halo(edit sketch, :town(step.to().town), true)
  }

  sketch
}

// On a small map, a line can be hit from farther away.
fn subject_under(event: PointerEvent) -> Subject? {
  pointing.subject_at(viewport.to_map(event.x, event.y), F32(max(18.0, 14.0 / viewport.scale)))
}

fn move_pointer(event: PointerEvent) {
  if @pointers.move(event) is some(motion) {
    viewport.follow(motion)
  } else {
    game.hover(subject_under(event))
  }
}

// style.css decides this, by the size of the window.
fn page_scrolls() -> Bool {
  canvas = @screen else return false
  window.get_computed_style(canvas).get_property_value("--page-scrolls") == "yes"
}

// In a window so small that the page scrolls, the wheel does that, and only zooms with Ctrl.
fn turn_wheel(event: PointerEvent) {
  if not event.ctrl and page_scrolls() { return }
  event.prevent_default()
  viewport.follow(gestures.wheel(event, always_zooms: true))
}

// The arrows move a map that's zoomed in, and otherwise may scroll the page.
fn press_key(event: KeyEvent) {
  motion = viewport.motion_for(event) else return
  if viewport.can_zoom_out { event.prevent_default() }
  viewport.follow(motion)
}

pub view MapView() {
  <div class="map" on.wheel={turn_wheel(event)}>
    // allow(a11y): the keyboard chooses by the towns' names, which are buttons.
    <canvas
      role="img"
      aria-label="A map of Trevalia, whose railways have three widths of track."
      tabindex="0"
      on.mount={@screen = element}
      on.pointerdown={@pointers.press(event)}
      on.pointermove={move_pointer(event)}
      on.pointerleave={game.hover(none)}
      class.pointing={game.hovered is not none}
      class.zoomed={viewport.can_zoom_out}
      on.pointerup={@was_tap = @pointers.lift(event)}
      on.click={if @was_tap { game.choose(subject_under(event)) }}
      on.pointercancel={@pointers.cancel(event)}
      on.keydown={press_key(event)}
    ></canvas>
    for town in Town.all { <TownName town={town}/> }
    <buttons.Buttons
      can_zoom_in={viewport.can_zoom_in}
      can_zoom_out={viewport.can_zoom_out}
      on.zoom={viewport.zoom_by(value)}
    />
    if @has_gpu == false {
      <p class="alert warning">"The map needs a browser that has WebGPU."</p>
    }
  </div>
}

// In pixels. Names stop shrinking with the map at 9, until they would run into each other.
fn name_size(scale: F64) -> F64 { min((scale * 19.0).clamp(9.0, 24.0), scale * 45.0) }

view TownName(town: Town) {
  live at = viewport.to_screen(atlas.site(town).label)
  live room = viewport.room_around(@at)
  live waiting = game.world.porter_backlog(town)
  live stranded = game.world.stranded_in(town)

  <div
    class="label"
    style.left="{@at.x}px"
    style.top="{@at.y}px"
    style.--left="{@room.left}px"
    style.--right="{@room.right}px"
    style.--above="{@room.above}px"
    style.--below="{@room.below}px"
    style.font-size="{name_size(viewport.scale)}px"
  >
    <button
      class="name plain"
      on.click={game.choose(:town(town))}
      on.pointerenter={game.hover(:town(town))}
      on.pointerleave={game.hover(none)}
    >
      {town.title}
    </button>
    <div class="notes">
      if @waiting > 0 { <span class="waiting">"{@waiting} waiting"</span> }
      if @stranded > 0 { <span class="stranded">"{@stranded} stranded"</span> }
    </div>
  </div>
}
