// What the class can order for one train. A town's gauges are those of the plan.
import ./country { Platform }
import ./gauge { Gauge }
import ./layout { Layout }
import ./railway { Train }
import ./survey

// The makers sell no train to an island that has this many.
pub const full_size = 40

pub type FleetOrder = rebuild(Platform, to: Gauge) | scrap(Platform) | buy(Platform)

pub fn is_full(trains: [Train]) -> Bool { trains.size >= full_size }

// A stranded train stands in a town with no way out. One that's on its way in, or is being rebuilt,
// isn't stranded yet.
pub fn is_stranded(train: Train, plan: Layout) -> Bool {
  train.is_at_hand() and survey.has_no_way_out(train, plan)
}

// The id of the train that an order at this platform would take.
pub fn first_stranded(at: Platform, trains: [Train], plan: Layout) -> Size? {
  trains.find_where(train => train.platform() == at and is_stranded(train, plan))
}

// Whether the order could be given, if there were the money.
pub fn allows(order: FleetOrder, trains: [Train], plan: Layout) -> Bool {
  match order {
    :rebuild(at, to) =>
      first_stranded(at, trains, plan) is not none and plan.reaches(Platform { ..at, gauge: to })
    :scrap(at) => first_stranded(at, trains, plan) is not none
    :buy(at) => plan.reaches(at) and not is_full(trains)
  }
}
