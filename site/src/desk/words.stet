// How the page speaks of things.
import ../rules/gauge { Track }
import ../rules/railway { Project }

pub fn pounds(amount: Int) -> Text { "£{amount.with_commas()}" }

pub fn track(track: Track) -> Text {
  third = track.third_rail else return "{track.gauge.name} gauge, {track.gauge.width}"
  "{track.gauge.name} gauge, with a third rail for {third.name}"
}

pub fn proposal(project: Project) -> Text {
  match project {
    :convert(_, gauge) => "Convert to {gauge.name}"
    :third_rail(_, gauge) => "Third rail for {gauge.name}"
    :shed(_) => "Build a wheel-changing shed"
  }
}

// What a project would do to the carries in a hundred crates, and to the trains.
pub fn forecast(carries_before: Int, carries_after: Int, strands: Int) -> Text {
  change = carries_after - carries_before
  way = if change < 0 { "fewer" } else { "more" }
  handling = if change == 0 {
    "No change in carries"
  } else {
    change.abs().with_noun("{way} carry", "{way} carries")
  }

  if strands == 0 { return handling }
  "{handling}, and {if strands > 0 { "strands" } else { "frees" }} {strands.abs().with_noun("train", "trains")}"
}

expect forecast(90, 90, 0) == "No change in carries"
expect forecast(90, 89, 2) == "1 fewer carry, and strands 2 trains"
expect forecast(90, 95, -1) == "5 more carries, and frees 1 train"
