// The game as it's kept in the browser from one visit to the next, and whether a tab may save it.
import json { Json }
import ./rules/lessons { Lesson }
import ./rules/world { Snapshot, World }
import ./tabs

const game_key = "game"

// The share of the next tick that has passed.
pub type Between = F64 where 0.0 <= it < 1.0

pub data Kept { world: Snapshot, between: Between, learned: Set<Lesson> }

Kept is Json { is_saved = true }

pub type Origin = first_visit | reopened | unreadable

// The game that a tab begins with.
pub data Opening { origin: Origin, world: World, between: F64 = 0.0, learned: Set<Lesson> = Set() }

// The kept game, as this tab last read or wrote it.
var seen = Storage.get(:local, game_key)

pub fn look_again() { @seen = Storage.get(:local, game_key) }

// A tab can go on saving for a moment after this one has read the game, until it hears that it has
// lost it.
pub fn has_unseen_play() -> Bool {
  Storage.get(:local, game_key) is some(text) and @seen != some(text) and reopen(text) is not none
}

pub fn open() -> Opening {
  text = @seen else return afresh(:first_visit)
  reopen(text) else afresh(:unreadable)
}

fn afresh(origin: Origin) -> Opening { Opening { origin, world: World.inherited(1) } }

fn reopen(text: Str) -> Opening? {
  kept = json.decode_saved<Kept>(text) catch _ { return none }
  world = try World.restored(kept.world)
  Opening { origin: :reopened, world, between: kept.between, learned: kept.learned }
}

// A save is `not_stored` if the storage is full or turned off, and `overtaken` if the game is now
// another tab's.
pub type Outcome = saved | not_stored | overtaken

// A tab may save if it has the latest turn, and there's no play that it hasn't seen. The class can
// waive the second of those, by choosing "Play on here".
pub fn save(kept: Kept) -> Outcome {
  claim before Storage.set(_, key, _) {
    key != game_key or (tabs.has_latest_turn returned true and tabs.store_turn returned true)
  }

  claim before Storage.set(_, key, _) {
    key != game_key or tabs.was_taken_back returned true or has_unseen_play returned false
  }

  if not tabs.was_taken_back() and has_unseen_play() { return :overtaken }
  if not tabs.has_latest_turn() { return :overtaken }
  if not tabs.store_turn() { return :not_stored }

  // Another tab's last save may still be on its way, so this one mustn't write back what it read.
  text = json.encode(kept)
  is_kept = Storage.get(:local, game_key) == some(text) or Storage.set(:local, game_key, text)
  if not is_kept { return :not_stored }
  @seen = text
  :saved
}
