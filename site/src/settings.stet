// The player's choices, which the browser keeps.
import json { Json }
import storage

pub table Pace | title: Str | places_a_second: F64 {
  amble        | "Amble"    | 2.0
  roll         | "Roll"     | 4.0
  runaway      | "Runaway"  | 8.0
}

Pace is Json

live saved_pace = storage.slot("pace", Pace.roll)
live saved_sound = storage.slot("sound", true)

pub live pace = @saved_pace.value
pub live has_sound = @saved_sound.value

pub fn set_pace(chosen: Pace) { @saved_pace.set(chosen) }

pub fn toggle_sound() { @saved_sound.set(not @has_sound) }
