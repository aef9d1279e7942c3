// The world moves in ticks, which are counted from the start of March 1844.

pub const ticks_per_second = 20
pub const ticks_per_month = 8 * ticks_per_second
pub const ticks_per_year = 12 * ticks_per_month

pub type Season = spring | summer | autumn | winter

const month_names: List<Text> = [
  "January", "February", "March", "April", "May", "June", "July", "August", "September", "October",
  "November", "December",
]

pub fn season(tick: Int) -> Season {
  Season.all[tick.floor_mod(ticks_per_year) / (3 * ticks_per_month)]
}

pub fn date(tick: Int) -> Text {
  months = tick.floor_div(ticks_per_month) + 2
  "{month_names[months.floor_mod(12)]} {1844 + months.floor_div(12)}"
}

expect date(0) == "March 1844" and season(0) == :spring
expect date(10 * ticks_per_month - 1) == "December 1844" and season(9 * ticks_per_month) == :winter
expect date(10 * ticks_per_month) == "January 1845"
