// What the class is told about the game that's kept for it.
import widgets/dialog
import widgets/toasts
import ../autosave
import ../game
import ../rules/calendar
import ../tabs

task tell_of_lost_game {
  if autosave.was_unreadable {
    text = "The old game couldn't be opened, so a new one has begun."
    toasts.show(text, kind: :warning, duration: 0s)
  }
}

// It lies over the title, so that it moves nothing as it comes and goes.
pub view UnsavedWarning() {
  if not autosave.is_saved and not tabs.has_moved {
    <p class="alert warning" role="alert">
      "This game isn't being saved. The browser's storage is full, or is turned off."
    </p>
  }
}

pub view Notices() {
  if tabs.has_moved {
    // There's no closing this, since nothing that's done in this tab would be kept.
    <dialog.AlertDialog aria-labelledby="moved" on.close={}>
      <h2 id="moved">"The game has moved to another tab"</h2>
      <p>"Play on there, or reload this page to bring it back."</p>
      if not autosave.is_saved {
        <p>
          "This tab's game wasn't being saved, so reloading loses it. "
          "You can play on here, but that gives up anything done in the other tab."
        </p>
      }
      <footer>
        <button class.primary={autosave.is_saved} on.click={Nav.reload()}>"Reload"</button>
        if not autosave.is_saved {
          <button on.click={autosave.play_on_here()}>"Play on here"</button>
        }
      </footer>
    </dialog.AlertDialog>
  }
  if game.is_resuming {
    <section class="resume" role="status">
      <p>"Your class's game was kept, and is paused in {calendar.date(game.world.now)}."</p>
      <button class="primary" on.click={game.set_speed(:steady)}>"Carry on"</button>
      <button on.click={await ask_for_new_class()}>"New class"</button>
    </section>
  }
}

fn ask_for_new_class() {
  detail = "This game is lost, and a new one begins in 1846 with no lessons ticked."
  accept = "Start a new class"
  if await dialog.confirm("New class?", detail: detail, accept: accept, is_destructive: true) {
    game.start_new_class()
  }
}
