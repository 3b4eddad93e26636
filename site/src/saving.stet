// Saves each day and report, and holds on to what can't be saved until there's room.
import storage
import ./rules/archive { Archive, Move }
import ./rules/town { TownNumber }
import ./save_notices
import ./save_slot

// While saving is failing, the tab keeps its own counts: all that it has played or heard of.
type Status = working | failing(own: Archive)

var status = Status.working

// All that's saved, and all that this tab has yet to save.
pub live career: Archive = match @status {
  :working => save_slot.counts
  :failing(own) => own
}

// Saves a move in one town, along with anything that couldn't be saved before.
pub fn save(number: TownNumber, move: Move) {
  if not write(number, move) { save_notices.warn_of_refusal(move) }
  @status = if save_slot.has_failed { :failing(save_slot.counts) } else { :working }
  save_notices.count_write(save_slot.has_failed)
}

// Returns whether the move stands, which it can even if the write fails.
fn write(number: TownNumber, move: Move) -> Bool {
  :failing(own) = @status else return save_slot.change(it => it.settle(number, move, unsaved: none))

  var newest = save_slot.read_afresh()
  stands = newest.settle(number, move, unsaved: own)
  save_slot.overwrite(newest)
  stands
}

// This listens for as long as it's declared, so it's needed although nothing reads it.
live _listener = storage.watch(save_slot.key, on.outside_change: catch_up())

// While saving is working, the slot follows other tabs by itself.
fn catch_up() {
  :failing(own) = @status else return

  var newest = save_slot.read_afresh()
  newest.add_unsaved(own)
  @status = :failing(newest)
}
