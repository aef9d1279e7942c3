// Which tab has the game. Each takes a turn as it opens, and the one with the latest turn has it.
import browser

const turn_key = "turn"

// The clock puts tabs in order if they can't save, and the stored turn does if the clock's set
// back.
var turn = max(Clock.now().ms(), (stored_turn() else 0) + 1)

pub var has_moved = false

// A turn that no other could follow has been tampered with, and would lock the game for good.
fn stored_turn() -> Int? {
  stored = try Storage.get(:local, turn_key)?.to_int()
  if stored < Int.max_value() { stored } else { none }
}

pub port OtherTabs {
  // Tells them of this tab's turn, and waits to hear of one that's as late.
  wait_for_later(turn: Int) within forever
}

// This reaches them even when the storage is full.
pub data Broadcast {}

pub Broadcast is OtherTabs {
  fn wait_for_later(self, turn: Int) -> OtherTabs.wait_for_later {
    channel = BroadcastChannel(turn_key)
    channel.post_message("{turn}")
    loop {
      message = await channel.next_message()
      if message.data?.as_text()?.to_int() is some(other) and other >= turn { return :ok }
    }
  }
}

task give_way {
  if await OtherTabs.wait_for_later(@turn) is :ok { @has_moved = true }
}

// Returns whether this tab may save. A tab that was asleep may not have heard of a later one, so
// the turn is stored too.
pub fn hold_game() -> Bool {
  if stored_turn() is some(latest) and latest > @turn { @has_moved = true }
  not @has_moved and Storage.set(:local, turn_key, "{@turn}")
}
