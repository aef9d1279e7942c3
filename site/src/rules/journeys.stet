// How long the crates have been taking, from shipping to delivery.
import json { Json }
import ./calendar { ticks_per_month }
import ./cargo { Crate }

const months_counted = 12

// Every class inherits the same country, so this needn't be kept. A test works it out.
pub const inherited_average = 58

// The crates that were delivered in one month, and the ticks that they took in all.
pub data Tally is Json { crates: Size = 0, ticks: Int = 0 }

pub type Journeys { this_month: Tally = Tally {}, pub readonly whole_months: List<Tally> = [] }
  where whole_months.size <= months_counted

pub Journeys is Json

pub fn Journeys.new() -> Journeys { Journeys {} }

pub fn Journeys.record(edit self, delivered: [Crate], now: Int) {
  // The average only changes as a month begins.
  claim @whole_months == old @whole_months

  for crate in delivered {
    shipped_at = crate.shipped_at else continue
    @this_month.crates += 1
    @this_month.ticks += now - shipped_at
  }
}

pub fn Journeys.begin_month(edit self) {
  if @whole_months.size == months_counted { _ = @whole_months.remove(0) }
  @whole_months.push(replace(edit @this_month, Tally {}))
}

// It's in tenths of a month, and is none if there's no crate to count.
pub fn Journeys.average(self) -> Int? {
  crates = @whole_months.sum(month => Int(month.crates))
  ticks = @whole_months.sum(month => month.ticks)
  if crates == 0 { return none }
  (10 * ticks + crates * ticks_per_month / 2) / (crates * ticks_per_month)
}

// The numbers that a kept game could have had edited.
pub fn Journeys.counts(self) -> List<Int> {
  (@whole_months + [@this_month]).flat_map(month => [Int(month.crates), month.ticks])
}
