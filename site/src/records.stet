// The player's best on each beach, which the browser keeps.
import storage
import ./beaches { Beach }
import ./stars { Record }

live saved = storage.slot("records", Map<Text, Record>())

pub fn best_on(beach: Beach) -> Record? { @saved.value.get(beach.name) }

pub fn add(beach: Beach, result: Record) {
  @saved.change(all => all.get_or_insert(beach.name, Record {}).improve(result))
}
