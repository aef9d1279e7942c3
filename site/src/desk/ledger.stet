// How the country is doing.
import ../game
import ../rules/gauge { Gauge }
import ../rules/journeys
import ../rules/survey
import ../rules/world { months_remembered }
import ./words

pub view Ledger() {
  live territories = survey.territory_count(game.plan)

  <section class="ledger" aria-label="Ledger">
    <dl>
      <div><dt>"hand carries in 100 crates"</dt><dd>"{game.survey.carries}"</dd></div>
      <div>
        <dt>
          {if @territories == 1 { "territory" } else { "territories" }}
        </dt>
        <dd>"{@territories}"</dd>
      </div>
      <div><dt>"crates delivered"</dt><dd>{game.world.cargo.delivered.with_commas()}</dd></div>
    </dl>
    <p class="journey">
      "Average journey "
      <b>{words.months(game.world.journeys.average())}</b>
      " " <small>"(inherited: {words.months(journeys.inherited_average)})"</small>
    </p>
    <HeapChart/>
    <ul class="companies">
      for gauge in Gauge.all key gauge.name { <Company gauge={gauge}/> }
    </ul>
  </section>
}

view HeapChart() {
  live months = game.world.monthly_backlogs
  live now = game.world.whole_porter_backlog()
  live for_trains = game.world.whole_train_backlog()

  <figure>
    <svg
      viewBox="0 0 {months_remembered} 100"
      preserveAspectRatio="none"
      role="img"
      aria-label="The heaps, month by month"
    >
      highest = max(@months.max() else 0, 150)
      for k, crates in @months key k {
        height = 100 * crates / highest
        <rect x={k} y={100 - height} width="0.8" height={height}/>
      }
    </svg>
    <figcaption>
      <b>"{@now}"</b> " {if @now == 1 { "crate waits" } else { "crates wait" }} for porters, and "
      <b>"{@for_trains}"</b> " for trains"
    </figcaption>
  </figure>
}

view Company(gauge: Gauge) {
  live miles = game.world.railway.miles_of(gauge)
  live trains = game.world.railway.trains.filter(train => train.wheels == gauge)
  live stranded = @trains.count(train => game.world.is_stranded(train))

  <li data-gauge={gauge.name} tabindex="0" data-tip="The {gauge.company} Railway, {gauge.width}">
    <span class="rails" style.height="{5 + 4 * Int(gauge)}px"></span>
    <b>{gauge.title}</b>
    <span>"{@miles.with_commas()} miles, {@trains.size.with_noun("train", "trains")}"</span>
    if @stranded > 0 { <span class="danger">"({@stranded} stranded)"</span> }
  </li>
}
