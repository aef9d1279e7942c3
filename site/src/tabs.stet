// Which tab has the game. Each takes a turn as it opens, and the one with the latest turn has it.
import browser
import json { Json }

const turn_key = "turn"

// Only the number is stored. Two tabs can take the same one, and then the clock decides between
// them, or in a dead heat the lot.
pub data Turn is Json { number: Int, taken_at: Int, lot: Int }

pub Turn is Ordered

var turn = next_turn(none)

// The number of the turn that this tab last gave way to.
var heard: Int? = none

// A tab has the game from when it's `opened` until it's `stopped`. It's `taken_back` if the class
// has then chosen this tab's game over whatever was done in the others.
type Standing = opened | stopped | taken_back

var standing = Standing.opened

pub live has_moved = @standing == :stopped

// It's a function so that the claims of `keeping.save` can name it.
pub fn was_taken_back() -> Bool { @standing == :taken_back }

// The clock puts tabs in order if they can't save, and the turns that are known do if the clock's
// set back.
fn next_turn(after: Int?) -> Turn {
  now = Clock.now().ms()
  latest = max(stored_turn() else 0, genuine(after) else 0)
  Turn { number: max(now, latest + 1), taken_at: now, lot: Random.below(1 << 48) }
}

fn stored_turn() -> Int? { genuine(Storage.get(:local, turn_key)?.to_int()) }

// A turn that no other could follow has been tampered with, and would lock the game for good.
fn genuine(number: Int?) -> Int? {
  if number == some(Int.max_value()) { none } else { number }
}

pub port OtherTabs {
  // Tells them of this tab's turn, and waits to hear of one that's as late.
  wait_for_later(turn: Turn) within forever -> heard(Turn)
}

// This reaches them even when the storage is full.
pub data Broadcast {}

pub Broadcast is OtherTabs {
  fn wait_for_later(self, turn: Turn) -> OtherTabs.wait_for_later {
    channel = BroadcastChannel(turn_key)
    channel.post_message(json.encode(turn))
    loop {
      message = await channel.next_message()
      other = json.try_decode<Turn>(message.data?.as_text() else continue) else continue
      if other >= turn { return :heard(other) }

      // A tab with an earlier turn may not have been listening yet when this one spoke.
      channel.post_message(json.encode(turn))
    }
  }
}

task give_way {
  run while not @has_moved

  if await OtherTabs.wait_for_later(@turn) is :heard(later) {
    (@standing, @heard) = (:stopped, later.number)
  }
}

// A tab that was asleep may not have heard of a later one, so this goes by the stored turn too.
pub fn has_latest_turn() -> Bool {
  is_overtaken = stored_turn() is some(latest) and latest > @turn.number
  not is_overtaken and not @has_moved
}

// Returns whether the browser stored it.
pub fn store_turn() -> Bool { Storage.set(:local, turn_key, "{@turn.number}") }

pub fn stop() { @standing = :stopped }

pub fn take_game_back() { (@turn, @standing) = (next_turn(@heard), :taken_back) }
