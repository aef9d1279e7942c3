// A train that stands for long is put in a siding, near its town's yard. That's where it has its
// wheels changed or is rebuilt, and where it rusts if it's stranded.
import shading { Rgb, Vec2, direction, fract, mix, random, sin, srgb, vec2, white }
import ../rules/country { Town }
import ../rules/gauge { Gauge }
import ../rules/world { World }
import ./berths
import ./look { Look, gravel, ink, livery, rail_spacing }
import ./sketch { Sketch }
import ./trains { Consist }
import ./works

const short_stop_ticks = 30
const rust = srgb(0x96857a)
const weeds = srgb(0x4f9a3c)
const spark = srgb(0xffd23f)
const scaffold = srgb(0xf08a1d)
const warning = srgb(0xd92b1c)

// `presence` goes from 0 to 1 as the train appears. Its color and its width follow its wheels
// slowly, so that a change can be seen.
data Berth { town: Town, number: Size, presence: F32 = 0, color: Rgb, rail_spacing: F32 }

fn Berth.center(self) -> Vec2 { berths.center(@town, @number) }

// The key is the train's id.
pub type Sidings { occupied: Map<Int, Berth> = Map(), stories_read: Size = 0 }

pub fn Sidings.new() -> Sidings { Sidings {} }

pub fn Sidings.update(edit self, world: World, ease: F32) {
  for story in world.news[@stories_read..] {
    if story.event is :scrapped(_, id) { @close_up(id) }
  }

  @stories_read = world.news.size
  @occupied.retain(
    (id, berth) => world.railway.trains[id].run is none
      and world.railway.trains[id].town == berth.town
  )
  for id, train in world.railway.trains {
    driver = world.traffic.drivers[id]
    is_waiting = train.run is none
      and (driver.stood > short_stop_ticks or driver.old_wheels is not none or driver.is_new())
    if is_waiting and not @occupied.has(id) {
      @occupied[id] = @free_berth(train.town, driver.old_wheels else train.wheels)
    }

    if edit @occupied.get(id) is some(berth) {
      color = livery(train.wheels).mix(rust, if world.is_stranded(train) { 0.7 } else { 0 })
      berth.presence = mix(berth.presence, 1, ease)
      berth.color = berth.color.mix(color, ease / 5)
      berth.rail_spacing = mix(berth.rail_spacing, rail_spacing(train.wheels), ease / 5)
    }
  }
}

// The trains after one that's scrapped have new ids, and keep their berths.
fn Sidings.close_up(edit self, scrapped: Int) {
  for id, berth in replace(edit @occupied, Map()) {
    if id != scrapped {
      @occupied[if id > scrapped { id - 1 } else { id }] = berth
    }
  }
}

fn Sidings.free_berth(self, town: Town, wheels: Gauge) -> Berth {
  var number: Size = 0
  while @occupied.any((_, berth) => berth.town == town and berth.number == number) { number += 1 }
  Berth { town, number, color: livery(wheels), rail_spacing: rail_spacing(wheels) }
}

pub fn Sidings.consist(self, id: Int) -> Consist? {
  berth = try @occupied.get(id)
  Consist.standing(berth.center(), berth.color, berth.rail_spacing)
}

pub fn Sidings.draw(self, edit sketch: Sketch, world: World, look: Look) {
  for id, berth in @occupied {
    sketch.opacity = berth.presence
    draw_rails(edit sketch, berth)
    Consist.standing(berth.center(), berth.color, berth.rail_spacing).draw(edit sketch)
    if world.traffic.drivers[id].old_wheels is not none {
      draw_sparks(edit sketch, berth.center(), look)
    }

    if world.is_stranded(world.railway.trains[id]) {
      draw_neglect(edit sketch, berth.center(), Int(berth.town) * 8 + berth.number, look)
    }
  }

  // The fitters stand in front of the trains in the next berths.
  for id, berth in @occupied {
    if world.railway.trains[id].rebuild is none { continue }
    sketch.opacity = berth.presence
    draw_rebuild(edit sketch, berth.center(), look)
  }

  sketch.opacity = 1
}

fn draw_rails(edit sketch: Sketch, berth: Berth) {
  sketch.block(berth.center(), berths.size + 1, gravel, rounding: 4, outline: 0.2)
  for side in [F32(-0.5), 0.5] {
    sketch.block(
      berth.center() + vec2(0, side * berth.rail_spacing),
      vec2(72, 0.7),
      ink,
      outline: 0,
    )
  }
}

fn draw_sparks(edit sketch: Sketch, center: Vec2, look: Look) {
  for k in 0..16 {
    age = fract(look.seconds * 2.2 + random(k))
    wheel = center + vec2(F32(k % 4) * 16 - 24, if k < 8 { -8 } else { 8 })
    flight = direction((random(k + 16) * 2 + 0.6) * if k < 8 { -1 } else { 1 })
    sketch.stroke(wheel + flight * age * 9, wheel + flight * (age * 9 + 3), 1.8 * (1 - age), spark)
  }
}

// A scaffold goes round a train that's being rebuilt, and a gang works on it.
fn draw_rebuild(edit sketch: Sketch, center: Vec2, look: Look) {
  for side in [F32(-1), 1] {
    sketch.block(center + vec2(0, side * 10.5), vec2(78, 3), scaffold)
    sketch.block(center + vec2(side * 36.5, 0), vec2(4, 26), scaffold)
  }

  works.draw_gang(edit sketch, center - vec2(20, 0), vec2(1, 0), 7, look)
  draw_sparks(edit sketch, center, look)
}

// Weeds grow up round a stranded train, and a warning hangs over its engine.
fn draw_neglect(edit sketch: Sketch, center: Vec2, seed: Int, look: Look) {
  for k in 0..6 {
    foot = center + vec2(F32(k) * 11 - 32 + random(seed * 6 + k) * 7, 9.5)
    sketch.stand(:gable, foot, vec2(4, 6), weeds, outline: 0.3)
  }

  sign = center + vec2(31, -4 + sin(look.seconds * 3 + F32(seed)) * 1.5)
  sketch.disc(sign, 6, warning)
  sketch.stroke(sign - vec2(0, 3), sign + vec2(0, 0.4), 1.4, white)
  sketch.disc(sign + vec2(0, 3.2), 0.8, white, outline: 0)
}
