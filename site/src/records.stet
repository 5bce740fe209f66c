// The player's best on each beach, which the browser keeps.
import storage
import ./beaches { Beach }
import ./stars { Record, ValidRecord }
import ./stored

const slot_name = "records"

live reader = storage.slot(slot_name, Map<Text, Record>())
live slot = stored.shared(@reader, slot_name, Map<Text, Record>())

// The days that this tab has closed up and couldn't save. It tries them again at each closing.
var unsaved: List<(Beach, ValidRecord)> = []

pub var is_latest_saved = true

pub fn best_on(beach: Beach) -> ValidRecord? {
  var best = stored_on(beach)
  for (closed_at, result) in @unsaved {
    if closed_at == beach { best = with_day(best, result) }
  }

  best
}

// A record that no day could have earned counts as none.
fn stored_on(beach: Beach) -> ValidRecord? { ValidRecord.of(try @slot.value.get(beach.name)) }

// The new day goes first, so that an earlier one can't take its room.
pub fn add(beach: Beach, result: ValidRecord) {
  @is_latest_saved = save(beach, result)
  retry_unsaved()
  if not @is_latest_saved { @unsaved.push((beach, result)) }
}

fn retry_unsaved() {
  var still_unsaved = List<(Beach, ValidRecord)>()
  for (beach, result) in @unsaved {
    is_saved = save(beach, result)
    if not is_saved { still_unsaved.push((beach, result)) }
  }

  @unsaved = still_unsaved
}

// Returns whether the stored record is now at least as good as this day.
fn save(beach: Beach, result: ValidRecord) -> Bool {
  var all = @slot.read_newest()
  best = with_day(stored_on(beach), result)
  if stored_on(beach) == best { return true }

  all[beach.name] = best
  @slot.save(all)
}

fn with_day(record: ValidRecord?, result: ValidRecord) -> ValidRecord {
  var best: Record = record else Record {}
  best.improve(result)
  best
}
