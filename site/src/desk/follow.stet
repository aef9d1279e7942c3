// Following a crate from the chosen town to another.
import ../game
import ../rules/country { Town }
import ../rules/layout { Step }
import ../rules/waybill { Waybill }

pub view Follow(from: Town) {
  <label class="follow">
    "Follow a crate to"
    <select
      value={game.destination?.name else ""}
      on.change={game.follow_to(Town.from_name(value))}
    >
      <option value="">"(point at a town)"</option>
      for town in Town.all.filter(town => town != from).sorted_by(town => town.title) {
        <option value={town.name}>{town.title}</option>
      }
    </select>
  </label>
  if game.waybill is some(waybill) {
    <Itinerary waybill={waybill}/>
  } else if game.destination is not none {
    <p>"There's no way there while lines are closed."</p>
  }
}

view Itinerary(waybill: Waybill) {
  <ol class="itinerary">
    for k, step in waybill.steps key k {
      <li data-gauge={step.from.gauge.name} class.change={step.move is not :ride(_)}>
        <span>{describe(step)}</span>
        <span class="number">"{step.move.price()}"</span>
      </li>
    }
  </ol>
  <p class="total">
    "{waybill.miles} miles + {waybill.handling} for handling = "
    <b>"{waybill.miles + waybill.handling}"</b>
    if waybill.detour > 0 {
      ". The shortest open way is {waybill.detour.with_noun("mile", "miles")} less, but isn't cheaper."
    }
  </p>
}

fn describe(step: Step) -> Text {
  match step.move {
    :ride(_) => "To {step.to().town.title}"
    :by_porters(gauge) => "Carried by hand to the {gauge.name} gauge"
    :through_shed(gauge) => "Wheels changed to {gauge.name}"
  }
}
