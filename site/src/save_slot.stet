// The one value in the browser's storage, which has all of the player's counts.
import json
import storage
import ./rules/archive { Archive }

pub const key = "pigeon-count"

// Earlier versions saved in the local area. What they left there is carried over by the next save.
live older = storage.slot(key, Archive())
live slot = storage.slot(key, @older.value, area: :unsent, shows_notice: false)

// Whether `read_afresh` last found text that it couldn't read.
var found_damage = false

// After a write that has failed, these are the counts that it tried to save.
pub live counts: Archive = @slot.value

pub live has_failed = @slot.has_failed

pub live is_damaged =
  @slot.is_unreadable or @found_damage or (@slot.found is none and @older.is_unreadable)

// Edits the newest save, and writes it back.
pub fn change(make_change: pure fn(edit Archive) -> Bool) -> Bool { @slot.change(make_change) }

// Once a write has failed, the slot stops following other tabs, and `change` fails for good if one
// of them saves. Until a write succeeds, these two go around that.
pub fn read_afresh() -> Archive {
  text = Storage.get(:unsent, key)
  found = if text is some(saved) { json.try_decode<Archive>(saved) } else { none }
  @found_damage = text is not none and found is none
  found else @older.value
}

pub fn overwrite(newest: Archive) { @slot.set(newest) }
