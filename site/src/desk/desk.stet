// The class's desk, beside the map.
import browser
import icons { Icon }
import widgets/dialog
import ../game { Speed }
import ../rules/calendar
import ./cards { Card }
import ./gazette { Gazette }
import ./ledger { Ledger }
import ./notices { Notices, UnsavedWarning }
import ./syllabus { Syllabus }
import ./words

// desk.css needs to know how far the desk is scrolled. It's a port so that a test can do without
// Chromium.
pub port Scrolling {
  wait_for_scroll(element: HTMLElement) within forever -> scrolled(top: F64)
}

pub data ScrollEvents {}

pub ScrollEvents is Scrolling {
  fn wait_for_scroll(self, element: HTMLElement) -> Scrolling.wait_for_scroll {
    _ = await element.next_scroll()
    :scrolled(element.scroll_top)
  }
}

pub view Desk() {
  var desk: HTMLElement? = none
  var scrolled = 0.0

  task follow_scrolling {
    run while @desk is some(desk)

    while await Scrolling.wait_for_scroll(desk) is :scrolled(top) { @scrolled = top }
  }

  <aside
    class.with-card={game.chosen is not none}
    style.--scrolled="{@scrolled}px"
    on.mount={@desk = element}
  >
    <header><h1>"Where the Gauges Meet"</h1><UnsavedWarning/></header>
    <div class="clock">
      <span class="date">{calendar.date(game.world.now)}</span>
      <b class="purse number" tabindex="0" data-tip="Each crate that's delivered earns £1">
        {words.pounds(game.world.treasury.pounds)}
      </b>
      <div class="segmented" role="group" aria-label="Speed">
        <SpeedButton speed={:paused}><Icon name={icons.pause}/></SpeedButton>
        <SpeedButton speed={:steady}><Icon name={icons.play}/></SpeedButton>
        <SpeedButton speed={:fast}><Icon name={icons.fast_forward}/></SpeedButton>
      </div>
    </div>
    <Notices/>
    if game.chosen is some(subject) {
      <Card subject={subject}/>
    } else {
      <p class="welcome">
        "Your class has inherited Trevalia, whose three companies couldn't agree on the width of a track. "
        "Wherever two colors meet, porters carry every crate across. "
        <b>"Choose a line or a town, and change that."</b>
      </p>
    }
    <label>
      <input
        type="checkbox"
        role="switch"
        checked={game.class_decides}
        on.change={game.let_class_decide(checked)}
      />
      "Let the class decide, and watch"
    </label>
    <Ledger/>
    <Syllabus/>
    <Gazette/>
    <button class="link again" on.click={await ask_to_start_again()}>
      "Start again from 1846"
    </button>
  </aside>
}

fn ask_to_start_again() {
  detail = "The three gauges go back to how you found them. Your lessons stay ticked."
  if await dialog.confirm("Start again?", detail: detail, accept: "Start again") {
    game.start_again()
  }
}

view SpeedButton(speed: Speed, children: view()) {
  <button
    class="icon small"
    aria-label={speed.label}
    aria-pressed={game.speed == speed}
    on.click={game.set_speed(speed)}
  >
    children()
  </button>
}
