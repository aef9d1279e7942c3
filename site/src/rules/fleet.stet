// What the class can order for one train. A town's gauges are those of the plan.
import ./country { Platform }
import ./layout { Layout }
import ./railway { Train }

// The makers sell no train to an island that has this many.
pub const full_size = 40

pub type FleetOrder = buy(Platform)

pub fn is_full(trains: [Train]) -> Bool { trains.size >= full_size }

// Whether the order could be given, if there were the money.
pub fn allows(order: FleetOrder, trains: [Train], plan: Layout) -> Bool {
  match order {
    :buy(at) => plan.reaches(at) and not is_full(trains)
  }
}
