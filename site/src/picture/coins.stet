// A coin jumps from a station for each crate that's delivered there.
import shading { Vec2, cos, random, smoothstep, vec2 }
import ../rules/country { Town }
import ./atlas
import ./look { brass }
import ./sketch { Sketch }

const lifetime: F32 = 1.1

data Coin { from: Vec2, luck: F32, age: F32 = 0 }

pub type Coins { flying: List<Coin> = [] }

pub fn Coins.new() -> Coins { Coins {} }

pub fn Coins.toss(edit self, town: Town, crate_id: Int) {
  @flying.push(Coin { from: atlas.site(town).station - vec2(0, 12), luck: random(crate_id) })
}

pub fn Coins.update(edit self, seconds: F32) {
  for edit coin in @flying { coin.age += seconds }
  @flying.retain(coin => coin.age < lifetime)
}

pub fn Coins.draw(self, edit sketch: Sketch) {
  for Coin { from, luck, age } in @flying {
    at = from + vec2((luck - 0.5) * 60, -75 + age * 55) * age
    width = 2 + cos(age * 9 + luck * 6).abs() * 6
    sketch.opacity = smoothstep(lifetime, lifetime - 0.3, age)
    sketch.block(at, vec2(width, 8), brass * 1.2, rounding: width / 2)
  }

  sketch.opacity = 1
}
