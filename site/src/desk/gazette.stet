// The latest news from the lines.
import ../game
import ../rules/calendar
import ../rules/headlines
import ../rules/world { Event }

pub view Gazette() {
  live count = game.world.news.size
  live latest = headlines.shown(game.world.news, game.world.now)

  if @count > 0 {
    <section class="gazette" role="log" aria-label="The Gazette">
      <h2>"The Gazette"</h2>
      for k, news in @latest key @count - k {
        <p><i>"{calendar.date(news.tick)}."</i> " {story(news.event)}"</p>
      }
    </section>
  }
}

fn story(event: Event) -> Text {
  match event {
    :begun(:convert(line, _)) => "{line.title()} closes for conversion."
    :finished(:convert(line, gauge)) => "{line.title()} reopens in {gauge.name} gauge."
    :begun(:third_rail(line, _)) => "Work starts on a third rail from {line.title()}."
    :finished(:third_rail(line, gauge)) => "{gauge.title} wagons can now run from {line.title()}."
    :begun(:shed(town)) | :finished(:shed(town)) => "A wheel-changing shed opens at {town.title}."
    :begun(:take_up(line, gauge)) =>
      "{line.title()} takes no more {gauge.name} trains, as their rail is to come up."
    :finished(:take_up(line, gauge)) =>
      "The {gauge.name} rail is taken up from {line.title()}, and its iron is sold."
    :train_delivered(at) =>
      "Horses haul a new {at.gauge.name}-gauge train to {at.town.title}, which none could reach."
    :rebuild_begun(at, to) =>
      "Work starts at {at.town.title} to rebuild a {at.gauge.name}-gauge train for {to.name}."
    :rebuilt(at) => "A train at {at.town.title} has been rebuilt for {at.gauge.name} gauge."
    :scrapped(at, _) => "A {at.gauge.name}-gauge train is scrapped at {at.town.title}."
    :bought(at) => "A new {at.gauge.name}-gauge train is bought for {at.town.title}."
  }
}
