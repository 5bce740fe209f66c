// The one unfinished game that the browser keeps, which is the last that any tab braked in.
import json { Json }
import page
import storage
import ./beaches { Beach }
import ./boardwalk { Place }
import ./day { Day, DayNumber }

const slot_name = "game"

// Only the player's choices are saved, and the rules work out the rest again. Each brake has a new
// `stamp`, which tells two tabs' games apart even if they've been played alike.
data Game { stamp: Text, beach: Beach, number: DayNumber, parkings: List<Place> }
Game is Json

live saved = storage.slot<Game?>(slot_name, none)

// This is the stamp of what this tab last kept or carried on.
var own_stamp: Text? = none

// The kept game at the end of its last hour, unless it can't be read or couldn't have been played.
pub fn offer() -> Day? {
  game = try @saved.value
  if game.parkings.is_empty() { return none }
  day.replay(game.beach, game.number, game.parkings)
}

// Makes the kept game this tab's own. A tab that has been asleep may not have heard of the newest.
pub fn take_up() -> Day? {
  @saved.read_again()
  @own_stamp = @saved.value?.stamp
  offer()
}

// Leaves the kept game for the menu to offer, as it is by now.
pub fn put_down() {
  @saved.read_again()
  @own_stamp = none
}

pub fn keep(today: Day) {
  stamp = page.uuid()
  @saved.set(Game { stamp, beach: today.beach, number: today.number, parkings: today.parkings() })
  @own_stamp = stamp

  // What's still there lacks this brake, so carrying it on would take the brake back.
  if @saved.has_failed { erase() }
}

// Forgets this tab's game, but not one that another tab has kept since.
pub fn forget() {
  @saved.read_again()
  if @saved.value is some(game) and game.stamp == @own_stamp { erase() }
}

// Unlike a save, this works when the storage is full.
fn erase() { _ = Storage.set(:local, slot_name, none) }
