// The money, in pounds. Deliveries earn it, and projects and trains spend it.
import json { Json }
import ./fleet { FleetOrder }
import ./railway { Project }

const inheritance = 600
const fare = 1

// It's negative for a rail that's taken up, whose iron is sold.
pub fn price(project: Project) -> Int {
  // An order is only as right as these prices, which are README.md's.
  claim if project is :convert(line, _) { result == 2 * line.miles }
  claim if project is :third_rail(line, _) { result == 4 * line.miles }
  claim if project is :shed(_) { result == 400 }
  claim if project is :take_up(line, _) { result == -line.miles }

  match project {
    :convert(line, _) => 2 * line.miles
    :third_rail(line, _) => 4 * line.miles
    :shed(_) => 400
    :take_up(line, _) => -line.miles
  }
}

// It's negative for an order that earns money.
pub fn fleet_price(order: FleetOrder) -> Int {
  match order {
    :rebuild(_, _) => 60
    :scrap(_) => -20
    :buy(_) => 150
  }
}

pub type Treasury { pub readonly pounds: Size = inheritance }

pub Treasury is Json

pub fn Treasury.new() -> Treasury { Treasury {} }

pub fn Treasury.earn(edit self, crates: Size) { @pounds += crates * fare }

pub fn Treasury.can_pay(self, cost: Int) -> Bool { @pounds >= cost }

// A negative cost is money earned.
pub fn Treasury.pay(edit self, cost: Int) {
  proved require @can_pay(cost)

  @pounds -= cost
}
