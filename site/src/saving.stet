// Saves each day and report, and holds on to what can't be saved until there's room.
import storage
import widgets/toasts
import ./rules/archive { Archive, Move }
import ./rules/town { TownNumber }
import ./save_slot

// While saving is failing, the tab keeps its own counts: all that it has played or heard of.
type Status = working | failing(own: Archive)

var status = Status.working

// All that's saved, and all that this tab has yet to save.
pub live career: Archive = match @status {
  :working => save_slot.counts
  :failing(own) => own
}

// Saves a move in one town, along with anything that couldn't be saved before.
pub fn save(number: TownNumber, move: Move) {
  if not write(number, move) { warn_of_refusal(move) }
  if save_slot.has_failed {
    @status = :failing(save_slot.counts)
    warn_of_failure()
  } else {
    @status = :working
    warn_of_failure.stop()
  }
}

// Returns whether the move stands, which it can even if the write fails.
fn write(number: TownNumber, move: Move) -> Bool {
  :failing(own) = @status else return save_slot.change(it => it.settle(number, move, unsaved: none))

  var newest = save_slot.read_afresh()
  stands = newest.settle(number, move, unsaved: own)
  save_slot.overwrite(newest)
  stands
}

// This listens for as long as it's declared, so it's needed although nothing reads it.
live _listener = storage.watch(save_slot.key, on.outside_change: catch_up())

// While saving is working, the slot follows other tabs by itself.
fn catch_up() {
  :failing(own) = @status else return

  var newest = save_slot.read_afresh()
  newest.add_unsaved(own)
  @status = :failing(newest)
}

// A toast with a button goes when its action is stopped, so there's one at most.
action warn_of_failure() {
  restart if running

  _ = await toasts.show_with_button(
    "Your changes couldn't be saved on this device.",
    "OK",
    kind: :error,
    duration: 0s,
  )
}

// This takes a tab that had missed the other's save, as a frozen one can.
fn warn_of_refusal(move: Move) {
  refused = if move is :report(_) { "report" } else { "day" }
  toasts.show(
    "That {refused} couldn't be saved, since another tab had already gone on in this town.",
    kind: :warning,
    duration: 0s,
  )
}
