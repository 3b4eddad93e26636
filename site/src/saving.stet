// Keeps the player's counts in the browser, and holds on to what can't be saved until there's room.
import json
import storage
import widgets/toasts
import ./rules/archive { Archive }
import ./rules/town { TownNumber }

const storage_key = "pigeon-count"

// Earlier versions saved in the local area. What they left there is carried over by the next save.
live older = storage.slot(storage_key, Archive())
live slot = storage.slot(storage_key, @older.value, area: :unsent, shows_notice: false)

// Once a save has failed, the slot stops following other tabs, and `change` fails for good if one
// of them saves. So until a save succeeds, this has the counts, and is kept up to date here.
var held: Archive? = none
live other_tabs = storage.watch(storage_key, on.outside_change: catch_up())

var failures = 0
var found_damage = false

// All that's saved, and all that this tab has yet to save.
pub live career: Archive = @held else @slot.value

fn catch_up() {
  if @held is some(own) { @held = joined_to_storage(own) }
}

fn joined_to_storage(own: Archive) -> Archive {
  text = Storage.get(:unsent, storage_key)
  found = if text is some(saved) { json.try_decode<Archive>(saved) } else { none }
  @found_damage = text is not none and found is none
  var newest = found else @older.value
  newest.add_unsaved(own)
  newest
}

// Saves a day or a report in one town, along with anything that couldn't be saved before.
pub fn save(number: TownNumber, add: pure fn(edit Archive)) {
  if @held is some(own) {
    var newest = joined_to_storage(own)

    // What follows from this tab's days mustn't be added to another's.
    if newest.replay(number).days == own.replay(number).days { add(edit newest) }
    @slot.set(newest)
  } else {
    @slot.change(add)
  }

  @held = if @slot.has_failed { @slot.value } else { none }
  if @slot.has_failed { @failures += 1 }
}

// A toast with a button goes when its task does, so there's one at most, and none after a save.
task warn_of_failure {
  run while @held is not none
  restart on @failures

  _ = await toasts.show_with_button(
    "Your changes couldn't be saved on this device.",
    "OK",
    kind: :error,
    duration: 0s,
  )
}

task warn_of_damage {
  run while @slot.is_unreadable or @found_damage or (@slot.found is none and @older.is_unreadable)

  toasts.show(
    "Your saved counts couldn't be read, and have been set aside.",
    kind: :error,
    duration: 0s,
  )
}
