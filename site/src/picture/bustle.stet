// All that moves on the map. It remembers only where things were drawn, so that they glide from
// place to place, and nothing here can change the world.
import shading { exp }
import ../rules/cargo { Crate }
import ../rules/country { Line, Town }
import ../rules/world { World }
import ./coins { Coins }
import ./crates { Crates }
import ./look { Look }
import ./people { Figure }
import ./sea_life
import ./sidings { Sidings }
import ./sketch { Sketch }
import ./stations
import ./tracks
import ./trains { Consist }
import ./works
import ./yards { Yards }

pub type Bustle {
  yards: Yards = Yards(),
  sidings: Sidings = Sidings(),
  crates: Crates = Crates(),
  coins: Coins = Coins(),
  under_way: List<Crate> = [],
  consists: List<Consist?> = [],
}

pub fn Bustle.new() -> Bustle { Bustle {} }

pub fn Bustle.update(edit self, world: World, look: Look, seconds: F32) {
  ease = 1 - exp(-7 * seconds)
  @yards.update(world, ease)
  @sidings.update(world, ease)
  stretches = tracks.stretches(world.railway, world.plan)
  @consists = List.filled_by(world.railway.trains.size, id => {
    train = world.railway.trains[id]
    run = train.run else return @sidings.consist(id)
    some(Consist.running(train, run, stretches[Int(run.line)], look.between))
  })

  @crates.update(world, @yards, @consists, look.between, ease)
  @coins.update(seconds)

  // The only way for a crate to go is to be delivered.
  for crate in @under_way {
    if not @crates.has(crate.id) { @coins.toss(crate.to, crate.id) }
  }

  @under_way.clear()
  for _, held in world.cargo.holds { @under_way.extend(held) }
}

pub fn Bustle.sketch(self, world: World, look: Look) -> Sketch {
  var sketch = Sketch {}
  sea_life.draw(edit sketch, look)
  for town in Town.all { @yards.draw(edit sketch, town, look) }
  @sidings.draw(edit sketch, world, look)
  for line in Line.all {
    works.draw(edit sketch, line, world.railway.section(line), look)
  }

  stretches = tracks.stretches(world.railway, world.plan)
  for id, train in world.railway.trains {
    run = train.run else continue
    trains.draw_smoke(edit sketch, train, run, stretches[Int(run.line)], look.between)
    if @consists[id] is some(consist) { consist.draw(edit sketch) }
  }

  @crates.draw(edit sketch)
  for errand in world.porters.errands.filter_map(errand => errand) {
    people.draw_porter(edit sketch, errand, Figure.porter(errand, @yards, look.between))
  }

  for town in Town.all {
    stations.draw(edit sketch, town, world.railway.has_shed(town), look)
  }

  @coins.draw(edit sketch)
  sketch
}
