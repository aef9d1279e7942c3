// Trains are seen from above. Each is painted for its gauge, and is as wide as its wheels.
import shading { Rgb, Vec2, floor, random, srgb, vec2, white }
import ../rules/railway { Run, Train, run_ticks }
import ./atlas
import ./look { brass, ink, livery, rail_spacing }
import ./sketch { Sketch }
import ./tracks { Stretch }

const wagon_count = 3
const car_pitch: F32 = 16
const iron = srgb(0x23232a)
const cab_roof = srgb(0xf3e6c8)

pub data Car { center: Vec2, heading: Vec2 }

// A train as it's drawn. The first car is the engine.
pub data Consist { cars: List<Car>, color: Rgb, rail_spacing: F32 }

// How far the train's front has come from the middle of the station that it left.
fn distance_run(run: Run, between: F32) -> F32 {
  whole_way = atlas.course(run.line).length() + car_pitch * F32(wagon_count + 1)
  (F32(run.ticks) + between) / F32(run_ticks(run.line)) * whole_way
}

// What hasn't come out of one station, or has gone into the other, is hidden under its roof.
fn car_at(distance: F32, train: Train, run: Run, stretch: Stretch) -> Car {
  course = stretch.course
  is_forward = train.town == run.line.end
  progress = (distance / course.length()).clamp(0, 1)
  share = if is_forward { progress } else { 1 - progress }
  along = course.heading(share)

  // On mixed track, the slimmer wagons keep to the side with the shared rail.
  aside = (rail_spacing(train.wheels) - stretch.rails_at(share * course.length()).wide) / 2
  Car {
    center: course.point(share) + along.perpendicular() * aside,
    heading: along * if is_forward { 1 } else { -1 },
  }
}

pub fn Consist.running(train: Train, run: Run, stretch: Stretch, between: F32) -> Consist {
  front = distance_run(run, between)
  cars = List.filled_by(
    wagon_count + 1,
    k => car_at(front - (F32(k) + 0.5) * car_pitch, train, run, stretch),
  )
  Consist { cars, color: livery(train.wheels), rail_spacing: rail_spacing(train.wheels) }
}

pub fn Consist.standing(center: Vec2, color: Rgb, spacing: F32) -> Consist {
  cars = List.filled_by(wagon_count + 1, k => Car {
    center: center + vec2(1.5 - F32(k), 0) * car_pitch,
    heading: vec2(1, 0),
  })

  Consist { cars, color, rail_spacing: spacing }
}

pub fn Consist.draw(self, edit sketch: Sketch) {
  size = vec2(car_pitch - 1.6, @rail_spacing + 7)
  for car in @cars {
    sketch.puff(car.center + vec2(2, 3), size * 1.6, ink, 0.55, heading: car.heading)
  }

  for car in @cars[1..] {
    sketch.block(car.center, size, @color, heading: car.heading, rounding: 1)
    sketch.block(car.center, size - 4.4, @color * 0.3, heading: car.heading, outline: 0)
  }

  Car { center, heading } = @cars[0]
  sketch.block(center, size + vec2(1, 0), @color, heading: heading, rounding: 3)
  sketch.block(center + heading * 2.5, vec2(12, size.y * 0.55), iron, heading: heading, rounding: 3)
  sketch.block(center - heading * 5, vec2(5, size.y - 1), cab_roof, heading: heading, rounding: 1)
  sketch.disc(center + heading * 0.6, 1.7, brass, outline: 0)
  sketch.disc(center + heading * 5.6, 2, brass, outline: 0)
  sketch.disc(center + heading * 5.6, 1, iron, outline: 0)
}

const puff_spacing: F32 = 11
const puff_count = 8

// Each puff stays where the chimney was, and rises and spreads as the train draws away.
pub fn draw_smoke(edit sketch: Sketch, train: Train, run: Run, stretch: Stretch, between: F32) {
  chimney = distance_run(run, between) - 3
  for k in 0..puff_count {
    left_at = (floor(chimney / puff_spacing) - F32(k)) * puff_spacing
    if not (20 < left_at < atlas.course(run.line).length() - 24) { continue }

    age = (chimney - left_at) / (puff_spacing * F32(puff_count))
    luck = random(left_at.to_int_clamped())
    drift = vec2(10 + luck * 10, -26) * age.sqrt()
    size = vec2(1, 1) * (4 + age.sqrt() * (12 + luck * 8))
    sketch.puff(car_at(left_at, train, run, stretch).center + drift, size, white, 0.9 * (1 - age))
  }
}
