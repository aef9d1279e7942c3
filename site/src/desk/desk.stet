// The class's desk, beside the map.
import icons { Icon }
import widgets/dialog
import ../game { Speed }
import ../rules/calendar
import ./cards { Card }
import ./gazette { Gazette }
import ./ledger { Ledger }
import ./notices { Notices, UnsavedWarning }
import ./steady { SteadyPane }
import ./syllabus { Syllabus }
import ./words

pub view Desk() {
  <SteadyPane has_card={game.chosen is not none}>
    <header><h1>"Where the Gauges Meet"</h1><UnsavedWarning/></header>
    <div class="clock">
      <span class="date">{calendar.date(game.world.now)}</span>
      <b class="purse number" tabindex="0" data-tip="Each crate that's delivered earns £1">
        {words.pounds(game.world.treasury.pounds)}
      </b>
      <div class="segmented" role="group" aria-label="Speed">
        <SpeedButton speed={:paused}><Icon name={icons.pause}/></SpeedButton>
        <SpeedButton speed={:steady}><Icon name={icons.play}/></SpeedButton>
        <SpeedButton speed={:fast}><Icon name={icons.fast_forward}/></SpeedButton>
      </div>
    </div>
    <Notices/>
    if game.chosen is some(subject) {
      <Card subject={subject}/>
    } else {
      <p class="welcome">
        "Your class has inherited Trevalia, whose three companies couldn't agree on the width of a track. "
        "Wherever two colors meet, porters carry every crate across. "
        <b>"Choose a line or a town, and change that."</b>
      </p>
    }
    <label>
      <input
        type="checkbox"
        role="switch"
        checked={game.class_decides}
        on.change={game.let_class_decide(checked)}
      />
      "Let the class decide, and watch"
    </label>
    <Ledger/>
    <Syllabus/>
    <Gazette/>
    <button class="link again" on.click={await ask_to_start_again()}>
      "Start again from 1846"
    </button>
  </SteadyPane>
}

fn ask_to_start_again() {
  detail = "The three gauges go back to how you found them. Your lessons stay ticked."
  if await dialog.confirm("Start again?", detail: detail, accept: "Start again") {
    game.start_again()
  }
}

view SpeedButton(speed: Speed, children: view()) {
  <button
    class="icon small"
    aria-label={speed.label}
    aria-pressed={game.speed == speed}
    on.click={game.set_speed(speed)}
  >
    children()
  </button>
}
