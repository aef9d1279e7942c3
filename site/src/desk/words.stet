// How the page speaks of things.
import ../rules/fleet { FleetOrder }
import ../rules/gauge { Gauge, Track }
import ../rules/railway { Project }

pub fn pounds(amount: Int) -> Text { "£{amount.with_commas()}" }

pub fn price(amount: Int) -> Text {
  if amount < 0 { "+{pounds(-amount)}" } else { pounds(amount) }
}

pub fn months(tenths: Int?) -> Text {
  known = tenths else return "—"
  "{known / 10}.{known % 10} months"
}

pub fn track(track: Track) -> Text {
  third = track.third_rail else return "{track.gauge.name} gauge, {track.gauge.width}"
  "{track.gauge.name} gauge, with a third rail for {third.name}"
}

pub fn proposal(project: Project) -> Text {
  match project {
    :convert(_, gauge) => "Convert to {gauge.name}"
    :third_rail(_, gauge) => "Third rail for {gauge.name}"
    :shed(_) => "Build a wheel-changing shed"
    :take_up(_, gauge) => "Take up the {gauge.name} rail"
  }
}

// What's to be done, and to which train.
pub fn fleet_order(order: FleetOrder) -> (Text, Text) {
  match order {
    :rebuild(at, to) => ("Rebuild", "a {at.gauge.name} train for {to.name}")
    :scrap(at) => ("Scrap", "a {at.gauge.name} train")
    :buy(at) => ("Buy", "a {at.gauge.name} train")
  }
}

// How many crates are waiting for a train of each of these gauges.
pub fn waiting_for_trains(counts: [(Gauge, Int)]) -> Text {
  (gauge, crates) = counts.first() else panic("every town has a gauge")
  var text = "{crates.with_noun("crate is", "crates are")} waiting for a {gauge.name} train"
  for k, (other, more) in counts[1..] {
    text.add("{if k == counts.size - 2 { " and" } else { "," }} {more} for a {other.name} one")
  }

  text + "."
}

pub type Tone = plain | good | bad

pub data Phrase { text: Text, tone: Tone = :plain }

pub fn sentence(phrases: [Phrase]) -> Text { phrases.map(phrase => phrase.text).join("") }

// What a project would do to the carries in a hundred crates, and to the trains.
pub fn forecast(carries_before: Int, carries_after: Int, strands: Int, frees: Int) -> List<Phrase> {
  handling = carries(carries_after - carries_before)
  stranding = Phrase { text: "strands {strands.with_noun("train", "trains")}", tone: :bad }
  freeing = Phrase { text: "frees {frees.with_noun("train", "trains")}", tone: :good }
  match (strands, frees) {
    (0, 0) => [handling]
    (_, 0) => [handling, Phrase { text: ", and " }, stranding]
    (0, _) => [handling, Phrase { text: ", and " }, freeing]
    else => [
      handling,
      Phrase { text: ", " },
      stranding,
      Phrase { text: " and " },
      Phrase { ..freeing, text: "frees {frees}" },
    ]
  }
}

fn carries(change: Int) -> Phrase {
  if change == 0 { return Phrase { text: "No change in carries" } }
  (way, tone) = if change < 0 { ("fewer", Tone.good) } else { ("more", Tone.bad) }
  Phrase { text: change.abs().with_noun("{way} carry", "{way} carries"), tone }
}

expect sentence(forecast(90, 90, 0, 0)) == "No change in carries"
expect sentence(forecast(90, 89, 2, 0)) == "1 fewer carry, and strands 2 trains"
expect sentence(forecast(90, 95, 0, 1)) == "5 more carries, and frees 1 train"
expect sentence(forecast(90, 95, 1, 3)) == "5 more carries, strands 1 train and frees 3"
expect waiting_for_trains([(:broad, 1)]) == "1 crate is waiting for a broad train."

expect waiting_for_trains([(:narrow, 0), (:standard, 1), (:broad, 7)])
  == "0 crates are waiting for a narrow train, 1 for a standard one and 7 for a broad one."
