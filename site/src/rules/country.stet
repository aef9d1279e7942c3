// Trevalia as the class inherits it. Nothing here ever changes.
import json { Json }
import ./calendar { Season }
import ./gauge { Gauge }

pub const town_count = 17
pub const line_count = 26

// A town's size sets how much it sends and receives.
pub table Town | title: Str    | goods: Str  | size: Int | busy_season: Season {
  skarn        | "Skarn"       | "iron ore"  | 1         | :summer
  highfell     | "Highfell"    | "slate"     | 2         | :summer
  tarnwick     | "Tarnwick"    | "timber"    | 2         | :spring
  greyscar     | "Greyscar"    | "coal"      | 3         | :winter
  northgate    | "Northgate"   | "wool"      | 1         | :spring
  threeways    | "Threeways"   | "books"     | 2         | :winter
  wendle       | "Wendle"      | "cheese"    | 1         | :summer
  saltby       | "Saltby"      | "salt"      | 2         | :summer
  aldmoor      | "Aldmoor"     | "cloth"     | 2         | :autumn
  eastport     | "Eastport"    | "tea"       | 3         | :spring
  kingsferry   | "Kingsferry"  | "herring"   | 2         | :autumn
  marlow       | "Marlow"      | "pottery"   | 1         | :winter
  westhaven    | "Westhaven"   | "rope"      | 2         | :spring
  barleigh     | "Barleigh"    | "grain"     | 2         | :autumn
  port_regent  | "Port Regent" | "machinery" | 3         | :summer
  pippin       | "Pippin"      | "cider"     | 2         | :autumn
  lowmouth     | "Lowmouth"    | "oysters"   | 3         | :winter
}

pub Town is Json

pub type Miles = Int where 1 <= it <= 100

pub table Line          | start: Town  | end: Town    | miles: Miles | first_gauge: Gauge {
  skarn_highfell        | :skarn       | :highfell    | 56           | :narrow
  skarn_tarnwick        | :skarn       | :tarnwick    | 52           | :narrow
  highfell_greyscar     | :highfell    | :greyscar    | 52           | :narrow
  tarnwick_greyscar     | :tarnwick    | :greyscar    | 54           | :narrow
  highfell_northgate    | :highfell    | :northgate   | 53           | :narrow
  greyscar_threeways    | :greyscar    | :threeways   | 61           | :narrow
  tarnwick_wendle       | :tarnwick    | :wendle      | 57           | :narrow
  greyscar_wendle       | :greyscar    | :wendle      | 58           | :narrow
  northgate_saltby      | :northgate   | :saltby      | 56           | :standard
  northgate_threeways   | :northgate   | :threeways   | 61           | :standard
  threeways_aldmoor     | :threeways   | :aldmoor     | 63           | :standard
  saltby_aldmoor        | :saltby      | :aldmoor     | 53           | :standard
  saltby_eastport       | :saltby      | :eastport    | 60           | :standard
  eastport_kingsferry   | :eastport    | :kingsferry  | 55           | :standard
  aldmoor_marlow        | :aldmoor     | :marlow      | 57           | :standard
  aldmoor_eastport      | :aldmoor     | :eastport    | 54           | :standard
  wendle_westhaven      | :wendle      | :westhaven   | 53           | :broad
  wendle_barleigh       | :wendle      | :barleigh    | 59           | :broad
  threeways_barleigh    | :threeways   | :barleigh    | 55           | :broad
  westhaven_port_regent | :westhaven   | :port_regent | 60           | :broad
  barleigh_port_regent  | :barleigh    | :port_regent | 49           | :broad
  barleigh_marlow       | :barleigh    | :marlow      | 60           | :broad
  port_regent_pippin    | :port_regent | :pippin      | 66           | :broad
  marlow_pippin         | :marlow      | :pippin      | 52           | :broad
  pippin_lowmouth       | :pippin      | :lowmouth    | 66           | :broad
  kingsferry_lowmouth   | :kingsferry  | :lowmouth    | 60           | :broad
}

pub Line is Json

pub fn Line.title(self) -> Text { "{@start.title} to {@end.title}" }

pub fn Line.touches(self, town: Town) -> Bool { @start == town or @end == town }

pub fn Line.other_end(self, town: Town) -> Town {
  if town == @start { @end } else { @start }
}

pub fn Town.lines(self) -> List<Line> { Line.all.filter(line => line.touches(self)) }

// Each town has a platform for each gauge. A crate or a train in a town is at one of them.
pub data Platform is Json { town: Town, gauge: Gauge }

pub const platform_count = town_count * 3

pub type PlatformIndex = Int where 0 <= it < platform_count

pub fn Platform.index(self) -> PlatformIndex {
  claim Platform.at(result) == self

  Int(@town) * 3 + Int(@gauge)
}

pub fn Platform.at(index: PlatformIndex) -> Platform {
  Platform { town: Town.all[index / 3], gauge: Gauge.all[index % 3] }
}

pub fn Platform.all() -> List<Platform> {
  List.filled_by(platform_count, index => Platform.at(index))
}

expect Town.all.size == town_count and Line.all.size == line_count
expect Line.all.all(line => line.name == "{line.start.name}_{line.end.name}")
