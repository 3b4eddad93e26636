// What the player is told when saving goes wrong.
import widgets/toasts
import ./rules/archive { Move }
import ./save_slot

var failures_in_a_row = 0

pub fn count_write(has_failed: Bool) {
  @failures_in_a_row = if has_failed { @failures_in_a_row + 1 } else { 0 }
}

// A toast with a button goes when its task does, so there's one at most, and none after a save.
task warn_of_failure {
  run while @failures_in_a_row > 0
  restart on @failures_in_a_row

  _ = await toasts.show_with_button(
    "Your changes couldn't be saved on this device.",
    "OK",
    kind: :error,
    duration: 0s,
  )
}

task warn_of_damage {
  run while save_slot.is_damaged

  toasts.show(
    "Your saved counts couldn't be read, and have been set aside.",
    kind: :error,
    duration: 0s,
  )
}

// This takes a tab that had missed the other's save, as a frozen one can.
pub fn warn_of_refusal(move: Move) {
  refused = if move is :report(_) { "report" } else { "day" }
  toasts.show(
    "That {refused} couldn't be saved, since another tab had already gone on in this town.",
    kind: :warning,
    duration: 0s,
  )
}
