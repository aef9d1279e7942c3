// Buying, rebuilding and scrapping trains.
part of world

// One of the town's lines will have this gauge once the gangs have finished.
spec fn World.will_have(self, at: Platform) -> Bool {
  any line: Line {
    track = @railway.section(line).intended()
    (line.start == at.town or line.end == at.town)
      and (track.gauge == at.gauge or track.third_rail == some(at.gauge))
  }
}

spec fn World.has_stranded(self, id: Int, at: Platform) -> Bool {
  @railway.trains.get(id) == some(Train { wheels: at.gauge, town: at.town })
    and not @railway.has_shed(at.town)
    and not @will_have(at)
}

pub fn World.can_order_fleet(self, order: FleetOrder) -> Bool {
  spec ids = @railway.trains.size
  claim result == match order {
    :rebuild(at, to) => @treasury.pounds >= 60
      and @will_have(Platform { town: at.town, gauge: to })
      and any id in 0..ids { @has_stranded(id, at) }
    :scrap(at) => any id in 0..ids { @has_stranded(id, at) }
    :buy(at) => @treasury.pounds >= 150 and @will_have(at) and ids < 40
  }

  prove every at: Platform { @plan.reaches(at) == @will_have(at) }

  fleet.allows(order, @railway.trains, @plan) and @treasury.can_pay(treasury.fleet_price(order))
}

// One stranded train has been emptied and has begun its rebuild, for £60. No other has changed.
spec fn has_rebuilt(id: Int, at: Platform, to: Gauge, before: World, after: World) -> Bool {
  before.has_stranded(id, at)
    and after.treasury.pounds == before.treasury.pounds - 60
    and changes_only_train(id, before.railway, after.railway)
    and after.railway.trains[id] == Train { wheels: to, town: at.town, rebuild: 0 }
    and traffic.has_emptied(id, at, before.cargo, after.cargo)
}

// One stranded train has been emptied and has gone, for £20. No other has changed.
spec fn has_scrapped(id: Int, at: Platform, before: World, after: World) -> Bool {
  before.has_stranded(id, at)
    and after.treasury.pounds == before.treasury.pounds + 20
    and after.railway.trains == before.railway.trains.without(id)
    and traffic.has_closed_up(id, before.railway.trains, before.cargo, after.cargo)
}

spec fn has_bought(at: Platform, before: World, after: World) -> Bool {
  after.treasury.pounds == before.treasury.pounds - 150
    and after.railway.trains == before.railway.trains + [Train { wheels: at.gauge, town: at.town }]
    and identical(after.cargo, before.cargo)
}

// Returns whether the order was taken.
pub fn World.order_fleet(edit self, order: FleetOrder) -> Bool {
  spec ids = old @railway.trains.size
  claim result == (old self).can_order_fleet(order)
  claim if not result { identical(self, old self) }
  claim if result {
    match order {
      :rebuild(at, to) => any id in 0..ids { has_rebuilt(id, at, to, old self, self) }
      :scrap(at) => any id in 0..ids { has_scrapped(id, at, old self, self) }
      :buy(at) => has_bought(at, old self, self)
    }
  }

  // No order loses a crate or takes one to another platform, and none touches the track.
  claim leaves_all_in_place(old self, self)

  if not @can_order_fleet(order) { return false }
  match order {
    :rebuild(at, to) => @rebuild(@stranded_at(at), at, to)
    :scrap(at) => @scrap(@stranded_at(at), at)
    :buy(at) => @buy(at)
  }

  true
}

spec fn leaves_all_in_place(before: World, after: World) -> Bool {
  (after.cargo.shipped, after.cargo.delivered) == (before.cargo.shipped, before.cargo.delivered)
    and after.railway.sections == before.railway.sections
    and after.railway.sheds == before.railway.sheds
    and every platform: Platform, crate: Crate {
      if after.has_at(platform, crate) { before.has_at(platform, crate) }
    }
}

fn World.stranded_at(self, at: Platform) -> Size {
  claim @has_stranded(result, at)

  fleet.first_stranded(at, @railway.trains, @plan) else panic("the order was allowed")
}

fn World.rebuild(edit self, id: Size, at: Platform, to: Gauge) {
  proved require @has_stranded(id, at) and @treasury.can_pay(treasury.fleet_price(:rebuild(at, to)))
  claim has_rebuilt(id, at, to, old self, self) and leaves_all_in_place(old self, self)

  @treasury.pay(treasury.fleet_price(:rebuild(at, to)))
  @traffic.begin_rebuild(id, to, edit @railway, edit @cargo)
  @news.push(News { tick: @now, event: :rebuild_begun(at, to) })
}

fn World.scrap(edit self, id: Size, at: Platform) {
  proved require @has_stranded(id, at)
  claim has_scrapped(id, at, old self, self) and leaves_all_in_place(old self, self)

  @treasury.pay(treasury.fleet_price(:scrap(at)))
  @traffic.scrap(id, edit @railway, edit @cargo)
  @news.push(News { tick: @now, event: :scrapped(at, id) })
}

fn World.buy(edit self, at: Platform) {
  proved require @treasury.can_pay(treasury.fleet_price(:buy(at)))
  claim has_bought(at, old self, self) and leaves_all_in_place(old self, self)

  @treasury.pay(treasury.fleet_price(:buy(at)))
  @traffic.add_train(edit @railway, at)
  @news.push(News { tick: @now, event: :bought(at) })
}
