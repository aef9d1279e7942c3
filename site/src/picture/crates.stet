// Every crate in the world is drawn, and is seen to go from one place to the next.
import shading { Rgb, Vec2, random, smoothstep, srgb, vec2 }
import ../rules/country { Platform, platform_count }
import ../rules/world { World }
import ./atlas
import ./heaps { Pile, crate_size }
import ./people { Figure }
import ./sketch { Shape, Sketch }
import ./trains { Consist }
import ./yards { Yards }

const pale_wood = srgb(0xf7c355)
const dark_wood = srgb(0xe09434)

pub data Spot { center: Vec2, heading: Vec2 = vec2(1, 0), size: F32 = crate_size }

// `spots` has the place where each crate was last drawn, by its id.
pub type Crates { piles: List<Pile>, spots: Map<Int, Spot> = Map() }

pub fn Crates.new() -> Crates { Crates { piles: List.filled(platform_count, Pile()) } }

// `consists` has each train as it's drawn, or none if it's inside a station.
pub fn Crates.update(
  edit self,
  world: World,
  yards: Yards,
  consists: [Consist?],
  between: F32,
  ease: F32,
) {
  before = replace(edit @spots, Map())
  for platform in Platform.all() {
    edit pile = @piles[platform.index()]
    pile.update(world.cargo.at(:heap(platform)))
    for place, id in pile.ids {
      @spots[id] =
        toward(before.get(id), Spot { center: yards.top_of(platform) + heaps.places[place] }, ease)
    }
  }

  for id, train in world.railway.trains {
    for place, crate in world.cargo.at(:train(id)) {
      goal = if consists[id] is some(consist) {
        on_wagon(consist, place)
      } else {
        Spot { center: atlas.site(train.town).station }
      }

      // A crate that's been loaded catches up with a train that's leaving, and then rides with it.
      is_riding = train.run is some(run) and run.ticks > 14
      @spots[crate.id] = if is_riding { goal } else { toward(before.get(crate.id), goal, ease) }
    }
  }

  for id, errand in world.porters.errands {
    some(errand_now) = errand else continue
    goal = Spot { center: Figure.porter(errand_now, yards, between).load() }
    for crate in world.cargo.at(:porter(id)) {
      @spots[crate.id] = if errand_now.ticks > 10 {
        goal
      } else {
        toward(before.get(crate.id), goal, ease)
      }
    }
  }
}

pub fn Crates.has(self, id: Int) -> Bool { @spots.has(id) }

// A crate that's new drops in from above.
fn toward(last: Spot?, goal: Spot, ease: F32) -> Spot {
  from = last else Spot { center: goal.center - vec2(0, 26), size: 0 }
  Spot {
    ..goal,
    center: from.center.mix(goal.center, ease),
    size: from.size + (goal.size - from.size) * ease,
  }
}

// Each wagon takes four crates, two by two.
fn on_wagon(consist: Consist, place: Size) -> Spot {
  car = consist.cars[1 + place / 4]
  corner = vec2(F32(place % 4 / 2) * -2 + 1, F32(place % 2) * 2 - 1) * 2.7
  Spot { center: car.center + corner.rotate(car.heading), heading: car.heading, size: 5.2 }
}

pub fn Crates.draw(self, edit sketch: Sketch) {
  for id, spot in @spots {
    sketch.shapes.push(Shape {
      form: :crate,
      center: spot.center,
      half: vec2(1, 1) * (spot.size / 2 - 0.2),
      heading: spot.heading,
      fill: pale_wood.mix(dark_wood, random(id)).opaque(),
      outline: 0.75,
    })
  }
}
