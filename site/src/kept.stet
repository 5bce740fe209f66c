// The one unfinished game that the browser keeps, which is the last that any tab braked in.
import json { Json }
import page
import storage
import ./beaches { Beach }
import ./boardwalk { Place }
import ./day { Day, DayNumber }

const slot_name = "game"

// Only the player's choices are saved, and the rules work out the rest again. Each brake has a new
// `stamp`, which tells two tabs' games apart even if they've been played alike.
data Game { stamp: Text, beach: Beach, number: DayNumber, parkings: List<Place> }
Game is Json

// A slot whose save has failed holds on to that value, and stops hearing other tabs. So one slot
// only reads what's really stored, and the other only writes.
live stored = storage.slot<Game?>(slot_name, none)
live writer = storage.slot<Game?>(slot_name, none)

// This is the stamp of what this tab last kept or carried on.
var own_stamp: Text? = none

// The kept game at the end of its last hour, unless it can't be read or couldn't have been played.
pub fn offer() -> Day? {
  game = try @stored.value
  if game.parkings.is_empty() { return none }
  day.replay(game.beach, game.number, game.parkings)
}

// Makes the kept game this tab's own. A tab that has been asleep may not have heard of the newest.
pub fn take_up() -> Day? {
  @stored.read_again()
  @own_stamp = @stored.value?.stamp
  offer()
}

// Leaves the kept game for the menu to offer, as it is by now.
pub fn put_down() {
  @stored.read_again()
  @own_stamp = none
}

pub fn keep(today: Day) {
  stamp = page.uuid()
  @writer.set(Game { stamp, beach: today.beach, number: today.number, parkings: today.parkings() })

  // If this game's earlier hours stayed, carrying them on would take this brake back.
  if @writer.has_failed { forget() } else { @own_stamp = stamp }
}

// Forgets this tab's game, but not one that another tab has kept since. Unlike a save, this works
// when the storage is full.
pub fn forget() {
  @stored.read_again()
  if @stored.value is some(game) and game.stamp == @own_stamp {
    _ = Storage.set(:local, slot_name, none)
  }
}
