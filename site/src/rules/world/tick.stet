// What happens in one tick: freight moves, and then the rebuilds and the gangs go on.
part of world

pub fn World.tick(edit self) {
  claim keeps_to_the_plan(old @railway, @railway)
  claim every id, was in old @railway.trains {
    was.run is none or has_rolled(was, @railway.trains[id])
  }

  // Nothing interrupts a rebuild, or hurries it.
  claim every id, was in old @railway.trains {
    was.rebuild is none or has_been_worked_on(was, @railway.trains[id])
  }

  // Only drivers and porters handle crates, so none is taken off a train that's between towns.
  claim never uses Cargo.transfer except [Traffic.tick, Porters.tick]

  // A delivery earns £1, and nothing else does.
  claim @treasury.pounds - old @treasury.pounds == @cargo.delivered - old @cargo.delivered

  @now += 1
  @move_freight()
  @work_on_trains()
  @work_on_lines()
  if @now % calendar.ticks_per_month == 0 {
    @monthly_backlogs.push(@whole_porter_backlog())
    if @monthly_backlogs.size > months_remembered { _ = @monthly_backlogs.remove(0) }
    @journeys.begin_month()
  }
}

fn World.move_freight(edit self) {
  claim follows_signposts(old self, self) and have_had_turns(old @railway, @railway)
  claim @cargo.shipped >= old @cargo.shipped and @cargo.delivered >= old @cargo.delivered
  claim @treasury.pounds - old @treasury.pounds == @cargo.delivered - old @cargo.delivered

  @trade.tick(edit @cargo, @routes, @now)
  @carry_freight()
  @deliver()
}

fn World.carry_freight(edit self) {
  // Whatever the trains and the porters do, there are as many crates afterward as before.
  claim @cargo.under_way() == (old @cargo).under_way() and @cargo.shipped == old @cargo.shipped
  claim have_had_turns(old @railway, @railway)
  claim every platform: Platform, crate: Crate {
    if @has_at(platform, crate) {
      (old self).has_at(platform, crate) or (old self).sends_to(platform, crate)
    }
  }

  @traffic.tick(edit @railway, edit @cargo, @routes)
  @porters.tick(edit @cargo, @routes, @now)

  prove every id, train in @railway.trains {
    every crate in @cargo.at(:train(id)) {
      (old self).has_at(train.platform(), crate) or (old self).sends_to(train.platform(), crate)
    }
  } by {
    // A crate's step is the move that its train has just begun.
    was = (old @railway).trains[id]
    if traffic.move_begun(was, train) is some(move) {
      step_sends(old self, Step { from: was.platform(), move }, crate)
    }
  }

  prove every id in 0..@porters.errands.size {
    every crate in @cargo.at(:porter(id)) {
      @porters.errands[id] is some(errand)
        and ((old self).has_at(errand.destination(), crate)
          or (old self).sends_to(errand.destination(), crate))
    }
  } by {
    if @porters.errands[id] is some(errand) {
      step_sends(old self, Step { from: errand.origin(), move: :by_porters(errand.to) }, crate)
    }
  }
}

// Crates only come to a town by train, so there's no need to look at the other platforms.
fn World.deliver(edit self) {
  claim every hold: Hold {
    every crate in @cargo.at(hold) { (old @cargo).at(hold).has(crate) }
  }

  claim @cargo.shipped == old @cargo.shipped and @cargo.delivered >= old @cargo.delivered
  claim @treasury.pounds - old @treasury.pounds == @cargo.delivered - old @cargo.delivered

  for train in @railway.trains {
    if train.run is not none { continue }
    arrived = @cargo.deliver(train.platform())
    @trade.note_arrivals(arrived)
    @journeys.record(arrived, @now)
    @treasury.earn(arrived.size)
  }
}

fn World.work_on_trains(edit self) {
  claim have_been_worked_on(old @railway, @railway, @railway.trains.size)

  for id in 0..@railway.trains.size {
    invariant have_been_worked_on(old @railway, @railway, id)

    if @railway.work_on_train(id) { @announce(:rebuilt(@railway.trains[id].platform())) }
  }
}
