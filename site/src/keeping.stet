// Keeping the game in the browser, from one visit to the next.
import json { Json }
import ./rules/lessons { Lesson }
import ./rules/world { Snapshot, World }
import ./tabs

const game_key = "game"

// The share of the next tick that has passed.
pub type Between = F64 where 0.0 <= it < 1.0

pub data Kept { world: Snapshot, between: Between, learned: Set<Lesson> }

Kept is Json { is_saved = true }

pub type Origin = first_visit | reopened | unreadable

// The game that the page begins with.
pub data Opening { origin: Origin, world: World, between: F64 = 0.0, learned: Set<Lesson> = Set() }

// The kept game, as this tab last read or wrote it.
var seen = Storage.get(:local, game_key)

pub fn look_again() { @seen = Storage.get(:local, game_key) }

// A tab can go on saving for a moment after this one has read the game, until it hears that it has
// lost it.
pub fn has_unseen_play() -> Bool {
  Storage.get(:local, game_key) is some(text) and @seen != some(text) and reopen(text) is not none
}

pub fn open() -> Opening {
  text = @seen else return afresh(:first_visit)
  reopen(text) else afresh(:unreadable)
}

fn afresh(origin: Origin) -> Opening { Opening { origin, world: World.inherited(1) } }

fn reopen(text: Str) -> Opening? {
  kept = json.decode_saved<Kept>(text) catch _ { return none }
  world = try World.restored(kept.world)
  Opening { origin: :reopened, world, between: kept.between, learned: kept.learned }
}

// Returns whether the game was kept.
pub fn save(kept: Kept, was_taken_back: Bool) -> Bool {
  claim before Storage.set(_, key, _) { key != game_key or tabs.hold_game returned true }
  claim before Storage.set(_, key, _) {
    key != game_key or was_taken_back or has_unseen_play returned false
  }

  if not was_taken_back and has_unseen_play() {
    tabs.give_up_game()
    return false
  }

  if not tabs.hold_game() { return false }

  // Another tab's last save may still be on its way, so this one mustn't write back what it read.
  text = json.encode(kept)
  is_kept = Storage.get(:local, game_key) == some(text) or Storage.set(:local, game_key, text)
  if is_kept { @seen = text }
  is_kept
}
