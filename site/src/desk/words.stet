// How the page speaks of things.
import ../rules/gauge { Track }
import ../rules/railway { Project }

pub fn pounds(amount: Int) -> Text { "£{amount.with_commas()}" }

pub fn track(track: Track) -> Text {
  third = track.third_rail else return "{track.gauge.name} gauge, {track.gauge.width}"
  "{track.gauge.name} gauge, with a third rail for {third.name}"
}

pub fn proposal(project: Project) -> Text {
  match project {
    :convert(_, gauge) => "Convert to {gauge.name}"
    :third_rail(_, gauge) => "Third rail for {gauge.name}"
    :shed(_) => "Build a wheel-changing shed"
  }
}

// What a project would do to the carries in a hundred crates, and to the trains.
pub fn forecast(carries_before: Int, carries_after: Int, strands: Int, frees: Int) -> Text {
  change = carries_after - carries_before
  way = if change < 0 { "fewer" } else { "more" }
  handling = if change == 0 {
    "No change in carries"
  } else {
    change.abs().with_noun("{way} carry", "{way} carries")
  }

  match (strands, frees) {
    (0, 0) => handling
    (_, 0) => "{handling}, and strands {strands.with_noun("train", "trains")}"
    (0, _) => "{handling}, and frees {frees.with_noun("train", "trains")}"
    else => "{handling}, strands {strands.with_noun("train", "trains")} and frees {frees}"
  }
}

expect forecast(90, 90, 0, 0) == "No change in carries"
expect forecast(90, 89, 2, 0) == "1 fewer carry, and strands 2 trains"
expect forecast(90, 95, 0, 1) == "5 more carries, and frees 1 train"
expect forecast(90, 95, 1, 3) == "5 more carries, strands 1 train and frees 3"
