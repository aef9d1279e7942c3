// A World as it's saved, and the checks that one has to pass to be opened again.
part of world

// All of a World but its routes and its plan, which are worked out again from its railway.
pub data Snapshot is Json {
  now: Int,
  railway: Railway,
  cargo: Cargo,
  traffic: Traffic,
  porters: Porters,
  treasury: Treasury,
  news: List<News>,
  monthly_backlogs: List<Int>,
  journeys: Journeys = Journeys(),
  trade: Trade,
}

pub fn World.snapshot(self) -> Snapshot {
  Snapshot {
    now: @now,
    railway: @railway,
    cargo: @cargo,
    traffic: @traffic,
    porters: @porters,
    treasury: @treasury,
    news: @news,
    monthly_backlogs: @monthly_backlogs,
    journeys: @journeys,
    trade: @trade,
  }
}

// Centuries of play wouldn't count this high, and the game's sums can't overflow below it.
const highest_count = 1_000_000_000_000

fn fleet_size_after(news: [News]) -> Int {
  country.line_count + news.sum(story => match story.event {
    :bought(_) | :train_delivered(_) => 1
    :scrapped(_, _) => -1
    else => 0
  })
}

// It's none if the rules forbid this snapshot. Each part has passed its own claims as it was read,
// so what's left is whether they fit together.
pub fn World.restored(take snapshot: Snapshot) -> World? {
  Snapshot {
    now,
    railway,
    cargo,
    traffic,
    porters,
    treasury,
    news,
    monthly_backlogs,
    journeys,
    trade,
  } = take snapshot

  counts = monthly_backlogs + journeys.counts() + [now, cargo.shipped, treasury.pounds]
  is_lawful = counts.all(count => 0 <= count <= highest_count)
    and monthly_backlogs.size <= months_remembered
    and news.all(story => 0 <= story.tick <= now)
    and railway.trains.size == fleet_size_after(news)
    and cargo.was_shipped_by(now)
    and railway.is_spaced_out()
    and traffic.agrees_with(railway.trains, cargo, now)
    and porters.agree_with(cargo)
    and trade.agrees_with(cargo)
  if not is_lawful { return none }

  (routes, plan) = (Routes(Layout.open(railway)), Layout.planned(railway))
  World {
    now,
    railway,
    cargo,
    routes,
    traffic,
    porters,
    treasury,
    plan,
    news,
    monthly_backlogs,
    journeys,
    trade,
  }
}

// A world that's reopened is the very one that was kept. A tick or an order depends on nothing
// else, so it goes on just as it would have.
pub proof fn reopening_changes_nothing(world: World) {
  claim if World.restored(world.snapshot()) is some(reopened) { identical(reopened, world) }
}
