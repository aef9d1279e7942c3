// The three widths of track, and what a line can be laid with.
import json { Json }

pub table Gauge | title: Str | width: Str   | company: Str {
  narrow        | "Narrow"   | "3 ft"       | "Highland Mineral"
  standard      | "Standard" | "4 ft 8½ in" | "Eastern Counties"
  broad         | "Broad"    | "7 ft"       | "Great Southern"
}

pub Gauge is Json

// A third rail shares one of the first two, so that wagons of a second width can use the line.
pub data Track is Json { gauge: Gauge, third_rail: Gauge? = none }

pub fn Track.fits(self, wheels: Gauge) -> Bool { @gauge == wheels or @third_rail == some(wheels) }

// Whether this gauge's rail could be taken up, and still leave a track.
pub fn Track.can_spare(self, gauge: Gauge) -> Bool { @third_rail is not none and @fits(gauge) }

// What's left when this gauge's rail is taken up, whichever was laid first.
pub fn Track.without(self, gauge: Gauge) -> Track {
  claim if @third_rail is some(third) and third != @gauge {
    every wheels: Gauge { result.fits(wheels) == (@fits(wheels) and wheels != gauge) }
  }

  match @third_rail {
    some(third) if gauge == @gauge => Track { gauge: third }
    some(third) if gauge == third => Track { gauge: @gauge }
    else => self
  }
}
