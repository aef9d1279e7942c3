// When the game is opened and saved, and what the tab does if it can't be saved.
import ./game
import ./keeping { Kept }
import ./tabs

var began_at = Clock.now()
var opening = keeping.open()

pub live was_unreadable = @opening.origin == :unreadable

// Once the game has moved, this stays as it was.
pub var is_saved = true

// A file's tasks start before the page is drawn, and before those of the files that import it.
task begin {
  game.open(@opening)

  // What other tabs have saved while this one was loading only reaches it once it waits.
  if Clock.now() > @began_at { await sleep(1ms) }
  keep()
}

// Room may be made while the game is paused, when nothing else would save it.
task try_again {
  run while not @is_saved and not tabs.has_moved

  loop {
    await sleep(2s)
    keep()
  }
}

task watch_storage {
  run while not tabs.has_moved

  loop {
    await Window.wait_for(["storage"])
    if keeping.has_unseen_play() { keep() }
  }
}

// It's called as each month begins, and after anything that the class does to the game.
pub fn keep() {
  // A tab that read the game too soon reads it again, unless it has something of its own to lose.
  if not has_own_play() and keeping.has_unseen_play() {
    keeping.look_again()
    @opening = keeping.open()
    game.open(@opening)
  }

  kept = Kept { world: game.world.snapshot(), between: game.between, learned: game.learned }
  match keeping.save(kept) {
    :saved => @is_saved = true
    :not_stored => @is_saved = false
    :overtaken => tabs.stop()
  }
}

// An order or a lesson has come since the game was opened, or the class has chosen this tab's game.
fn has_own_play() -> Bool {
  game.world.news != @opening.world.news
    or game.learned != @opening.learned
    or tabs.was_taken_back()
}

pub fn play_on_here() {
  tabs.take_game_back()
  game.set_speed(:paused)
}
