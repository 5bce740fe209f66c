// The one unfinished game that the browser keeps, which is the last that any tab braked in.
import json { Json }
import page
import storage
import ./beaches { Beach }
import ./boardwalk { Place }
import ./day { Day, DayNumber }
import ./stored

const slot_name = "game"

// Only the player's choices are saved, and the rules work out the rest again. Each brake has a new
// `stamp`, which tells two tabs' games apart even if they've been played alike.
data Game { stamp: Text, beach: Beach, number: DayNumber, parkings: List<Place> }
Game is Json

live reader = storage.slot<Game?>(slot_name, none)
live slot = stored.shared<Game?>(@reader, slot_name, none)

// This is the stamp of what this tab last kept or carried on.
var own_stamp: Text? = none

// The kept game at the end of its last hour, unless it can't be read or couldn't have been played.
pub fn offer() -> Day? {
  game = try @slot.value
  if game.parkings.is_empty() { return none }
  day.replay(game.beach, game.number, game.parkings)
}

// Makes the kept game this tab's own, as it is by now.
pub fn take_up() -> Day? {
  @own_stamp = @slot.read_newest()?.stamp
  offer()
}

// Leaves the kept game for the menu to offer, as it is by now.
pub fn put_down() {
  _ = @slot.read_newest()
  @own_stamp = none
}

pub fn keep(today: Day) {
  stamp = page.uuid()
  game = Game { stamp, beach: today.beach, number: today.number, parkings: today.parkings() }

  // If this game's earlier hours outlasted a failed save, carrying them on would take this brake
  // back.
  if @slot.save(game) { @own_stamp = stamp } else { forget() }
}

// Forgets this tab's game, but not one that another tab has kept since.
pub fn forget() {
  if @slot.read_newest() is some(game) and game.stamp == @own_stamp { @slot.erase() }
}
