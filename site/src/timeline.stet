// Which scene is on show, and how long it has been playing. Every animation is a function of that.
import ./address
import ./art/parade
import ./draft
import ./rules/town { TownNumber }
import ./session

// Days count from 0, which is Monday.
pub type Scene = morning(day: Int) | evening(day: Int) | parade

// Last evening's catch stays on show until the player starts on the next day.
pub live scene: Scene = if session.game.report is not none {
  :parade
} else if draft.is_begun or session.game.days.is_empty() {
  :morning(session.game.days.size)
} else {
  :evening(session.game.days.size - 1)
}

// Someone who has asked for less motion sees each scene at this time, when all of it has settled.
pub const settled_time = 60.0

var is_still = prefers_stillness()
var timed_scene: (TownNumber, Scene)? = none
var elapsed = 0.0

live present_scene = (address.number, @scene)

pub live seconds = if @is_still {
  settled_time
} else if @timed_scene == @present_scene {
  @elapsed
} else {
  0.0
}

pub live is_counted = @scene == :parade and @seconds >= parade.duration
pub live is_counting = @scene == :parade and not @is_counted

fn prefers_stillness() -> Bool { Window.matches_media("(prefers-reduced-motion: reduce)") }

// Jumps to the end of the present scene.
pub fn skip() { @elapsed = settled_time }

task keep_time {
  restart on @present_scene

  @is_still = prefers_stillness()
  @timed_scene = @present_scene
  @elapsed = 0.0
  var last_frame = await Window.next_frame()
  while not @is_still {
    now = await Window.next_frame()
    @elapsed += (now - last_frame) / 1000.0
    last_frame = now
  }
}
