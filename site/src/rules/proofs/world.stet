// What each part of a tick tells the next. The rules that these add up to are in world.stet
// and world/tick.stet.
part of world

// Each train has had one turn, and the track is as it was.
spec fn have_had_turns(before: Railway, after: Railway) -> Bool {
  after.sections == before.sections
    and after.sheds == before.sheds
    and after.trains.size == before.trains.size
    and every id in 0..before.trains.size {
      traffic.has_had_turn(before.trains[id], after.trains[id], before)
    }
}

// Each rebuild among the first `done` trains has had its tick, and nothing else has changed.
spec fn have_been_worked_on(before: Railway, after: Railway, done: Int) -> Bool {
  after.sections == before.sections
    and after.sheds == before.sheds
    and after.trains.size == before.trains.size
    and every id in 0..before.trains.size {
      (was, now) = (before.trains[id], after.trains[id])
      if id < done and was.rebuild is not none { has_been_worked_on(was, now) } else { now == was }
    }
}

// No train has moved, though there may be new ones, and the gangs have kept to their orders.
spec fn has_only_built(before: Railway, after: Railway) -> Bool {
  keeps_to_the_plan(before, after)
    and spares_lines_in_use(before, after)
    and after.trains.size >= before.trains.size
    and every id in 0..after.trains.size {
      if before.trains.get(id) is some(was) {
        after.trains[id] == was
      } else {
        after.trains[id].is_at_hand()
      }
    }
}

// Any new train is empty, and the old ones have the drivers that they had.
spec fn has_only_added_trains(before: World, after: World) -> Bool {
  (every id, driver in before.traffic.drivers { after.traffic.drivers.get(id) == some(driver) })
    and every platform: Platform, crate: Crate {
      if after.has_at(platform, crate) { before.has_at(platform, crate) }
    }
}

// The crate is one signposted step short of this platform.
spec fn World.sends_to(self, platform: Platform, crate: Crate) -> Bool {
  any step: Step {
    @has_at(step.from, crate)
      and @routes.next(step.from, crate.to) == some(step.move)
      and step.to() == platform
  }
}

// This tells the prover which step to try.
proof fn step_sends(world: World, step: Step, crate: Crate) {
  claim if world.has_at(step.from, crate)
      and world.routes.next(step.from, crate.to) == some(step.move) {
    world.sends_to(step.to(), crate)
  }
}
