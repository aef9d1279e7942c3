// The card for a line or a town, with the projects that can be ordered there.
import icons { Icon }
import ../game
import ../picture/pointing { Subject }
import ../rules/country { Line, Platform, Town }
import ../rules/gauge { Gauge }
import ../rules/railway { Project, Work, work_ticks }
import ../rules/survey { Survey }
import ../rules/treasury
import ./depot { Depot }
import ./follow { Follow }
import ./order_button { OrderButton }
import ./words

pub view Card(subject: Subject) {
  <section id="card" class="subject" aria-label="Your choice">
    <button class="ghost icon small close" aria-label="Close" on.click={game.choose(none)}>
      <Icon name={icons.x}/>
    </button>
    match subject {
      :line(line) => <LineCard line={line}/>
      :town(town) => <TownCard town={town}/>
    }
  </section>
}

view LineCard(line: Line) {
  live section = game.world.railway.section(line)
  live projects = game.world.railway.offers(line)

  <h2>{line.title()}</h2>
  <p class="about">"{line.miles} miles of {words.track(@section.track)}"</p>
  if @section.work is some(work) { <Progress line={line} work={work}/> }
  for project in @projects key words.proposal(project) { <Offer project={project}/> }
}

view Progress(line: Line, work: Work) {
  match work {
    :clearing(_) => {
      trains = game.world.railway.trains.count(train => train.is_on(line))
      <p class="work">
        if trains == 0 {
          "Closed. The line is clear for the gang."
        } else {
          "Closed. The gang is waiting for {trains.with_noun("train", "trains")} to leave."
        }
      </p>
    }
    :relaying(gauge, ticks) => <label class="work">
      "Closed. The gang is relaying it in {gauge.name} gauge."
      <progress max={work_ticks} value={ticks}></progress>
    </label>
    :adding_rail(gauge, ticks) => <label class="work">
      "Open. The gang is laying a third rail for {gauge.name}."
      <progress max={work_ticks} value={ticks}></progress>
    </label>
    :taking_up(gauge) => {
      trains = game.world.railway.trains_on_rail(line, gauge)
      <p class="work">
        "Open. The {gauge.name} rail is waiting for {trains.with_noun("train", "trains")} to leave it."
      </p>
    }
  }
}

view TownCard(town: Town) {
  live waiting = game.world.porter_backlog(town)
  live porters = game.world.porters.in_town(town).size
  live stranded = game.world.stranded_in(town)

  // A shed can leave crates waiting for a gauge that the town has lost.
  live for_trains = Gauge.all
    .map(gauge => (gauge, game.world.train_backlog(Platform { town, gauge })))
    .filter(((gauge, crates)) => crates > 0 or game.plan.reaches(Platform { town, gauge }))

  <h2>{town.title}</h2>
  <p class="about">"Sends {town.goods}, mostly in {town.busy_season.name}"</p>
  <p class="lines">
    "Lines to"
    for line in town.lines() key line.name {
      <button class="link" on.click={game.choose(:line(line))}>{line.other_end(town).title}</button>
    }
  </p>
  if game.world.railway.has_shed(town) {
    <p>"Its shed changes wagons' wheels, so nothing is carried by hand."</p>
  } else {
    <Offer project={:shed(town)}/>
  }
  <Depot town={town} key={town.name}/>

  // Whatever changes as the game runs is below the orders, where it can't move them.
  if @waiting > 0 {
    <p>
      "{@waiting.with_noun("crate is", "crates are")} waiting for {max(@porters, 1).with_noun("porter", "porters")}."
    </p>
  }
  <p class="for-trains">{words.waiting_for_trains(@for_trains)}</p>
  if @stranded > 0 {
    <p class="danger">"{@stranded.with_noun("train has", "trains have")} nowhere to go."</p>
  }
  <Follow from={town}/>
}

// A forecast keeps room for this many trains, which is the longest count that has two digits.
const roomy_count = 99

view Offer(project: Project) {
  live carries = Survey.of(game.plan.after(project)).carries
  live strands = game.world.would_strand(project)
  live frees = game.world.would_free(project)
  live forecast = words.forecast(game.survey.carries, @carries, @strands, @frees)

  // The trains come and go as the game runs, so there's room for the most that could be said of
  // them. A shed never strands one.
  live most_stranded = if project is :shed(_) { 0 } else { roomy_count }
  live longest = words.forecast(game.survey.carries, @carries, @most_stranded, roomy_count)

  <OrderButton
    deed={words.proposal(project)}
    label={words.proposal(project)}
    cost={treasury.price(project)}
    gauge={gauge_of(project)}
    can_order={game.world.can_order(project)}
    forecast={words.sentence(@forecast)}
    longest={words.sentence(@longest)}
    on.order={game.order(project)}
  >
    for k, phrase in @forecast key k {
      <span class.success={phrase.tone == :good} class.danger={phrase.tone == :bad}>
        {phrase.text}
      </span>
    }
  </OrderButton>
}

fn gauge_of(project: Project) -> Gauge? {
  match project {
    :convert(_, gauge) | :third_rail(_, gauge) | :take_up(_, gauge) => gauge
    :shed(_) => none
  }
}
