// Ordering a project on the track, and seeing it through.
part of world

pub fn World.can_order(self, project: Project) -> Bool {
  // The last pound may be spent, and no more.
  claim result == (@railway.allows(project) and @treasury.pounds >= treasury.price(project))

  @railway.allows(project) and @treasury.can_pay(treasury.price(project))
}

// No driver has longer to wait, and a train of any other gauge may set out just where it could.
spec fn holds_up_only(gauge: Gauge, before: World, after: World) -> Bool {
  (every id, driver in before.traffic.drivers { after.traffic.drivers.get(id) == some(driver) })
    and every train: Train, line: Line {
      train.wheels == gauge
        or after.railway.can_depart(train, line) == before.railway.can_depart(train, line)
    }
}

// Returns whether the project was begun.
pub fn World.order(edit self, project: Project) -> Bool {
  claim result == (old self).can_order(project)
  claim @treasury.pounds == old @treasury.pounds - if result { treasury.price(project) } else { 0 }
  claim identical(@cargo, old @cargo)
  claim if not result { identical(self, old self) }
  claim if result and project is not :take_up(_, _) { has_begun(project, old @railway, @railway) }
  claim if result and project is :take_up(line, gauge) {
    has_taken_up(line, gauge, old @railway, @railway) and holds_up_only(gauge, old self, self)
  }

  // The same iron is never sold twice, and nor is the line's last track.
  claim if result and project is :take_up(line, _) {
    every gauge: Gauge { not @can_order(:take_up(line, gauge)) }
  }

  // The layout that a card's forecast was made from is the one that the class gets.
  claim if result { @plan == (old @plan).after(project) }

  if not @treasury.can_pay(treasury.price(project)) or not @railway.begin(project) { return false }
  @treasury.pay(treasury.price(project))
  (@routes, @plan) = (Routes(Layout.open(@railway)), Layout.planned(@railway))
  proof layout.plan_is_as_forecast(project, old @railway, @railway, old @plan, @plan)

  // A shed goes up at once, and a rail comes up at once unless a train is running on it.
  match project {
    :shed(_) => @announce(:finished(project))
    :take_up(line, gauge) if @railway.trains_on_rail(line, gauge) == 0 => @work_on(line)
    else => @announce(:begun(project))
  }

  true
}

fn World.work_on_lines(edit self) {
  claim has_only_built(old @railway, @railway)

  for done, line in Line.all {
    invariant has_only_built(old @railway, @railway)
    invariant every later: Line {
      Int(later) < done or @railway.section(later) == (old @railway).section(later)
    }

    @work_on(line)
  }
}

// The plan already has whatever a gang finishes, so only the routes change.
fn World.work_on(edit self, line: Line) {
  spec was = (old @railway).section(line)
  claim has_only_built(old @railway, @railway) and has_only_added_trains(old self, self)
  claim every other: Line {
    other == line or @railway.section(other) == (old @railway).section(other)
  }

  claim if was.work is some(:taking_up(gauge)) and (old @railway).trains_on_rail(line, gauge) == 0 {
    @railway.section(line) == Section { track: was.intended() }
  }

  project = @railway.work_on(line) else return
  @routes = Routes(Layout.open(@railway))
  @announce(:finished(project))
  @serve_all_track()
}

// Freight would wait for ever on track that no wagon can reach, so such track is given a train.
fn World.serve_all_track(edit self) {
  claim has_only_built(old @railway, @railway) and has_only_added_trains(old self, self)
  claim @railway.sections == old @railway.sections

  for platform in survey.unserved(@plan, @railway.trains) {
    @traffic.add_train(edit @railway, platform)
    @news.push(News { tick: @now, event: :train_delivered(platform) })
  }
}
