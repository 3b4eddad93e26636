// All that the player decides and finds in a day.
import json { Json }
import ./birds { Band, Plumage }
import ./squares { Square }

pub const trap_count = 4

// This is for a whole week.
pub const spotter_count = 6

// `baited` squares have traps, and `watched` ones have spotters, each of which takes a trap's
// place.
pub data Plan { baited: List<Square>, band: Band, watched: List<Square> = [] }
  where 1 <= baited.size <= trap_count - watched.size
    and watched.all(
      square => not baited.has(square) and watched.count(other => other == square) == 1
    )

// A save keeps the first version's name for the baited squares, and leaves out an empty `watched`.
pub Plan is Json {
  baited as "squares"
  omits_defaults = true
}

// A bird that was caught or seen. `worn` has the bands that it arrived with, and so leaves out the
// day's own.
pub data Encounter { bird: Size, square: Square, plumage: Plumage, worn: List<Band> }

pub fn Encounter.had_band(self) -> Bool { not @worn.is_empty() }

pub fn banded_among(met: [Encounter]) -> Int { met.count(encounter => encounter.had_band()) }

pub type Day {
  pub readonly plan: Plan,
  pub readonly captures: List<Encounter>,
  pub readonly sightings: List<Encounter> = [],
}
  // No bird is caught twice in one day.
  claim every later in 0..@captures.size {
    every earlier in 0..later { @captures[earlier].bird != @captures[later].bird }
  }

  // Nor is one seen twice, or both seen and caught.
  claim every later in 0..@sightings.size {
    every earlier in 0..later { @sightings[earlier].bird != @sightings[later].bird }
  }

  claim every sighting in @sightings {
    every capture in @captures { sighting.bird != capture.bird }
  }

pub fn Day.new(plan: Plan) -> Day { Day { plan, captures: [] } }

pub fn Day.record(edit self, take capture: Encounter) {
  proved require not @has_caught(capture.bird) and not @has_seen(capture.bird)

  @captures.push(capture)
}

pub fn Day.note(edit self, take sighting: Encounter) {
  proved require not @has_caught(sighting.bird) and not @has_seen(sighting.bird)

  @sightings.push(sighting)
}

pub spec fn Day.has_seen(self, bird: Int) -> Bool {
  any sighting in @sightings { sighting.bird == bird }
}

pub fn Day.has_caught(self, bird: Int) -> Bool {
  // The claims about bands rely on this.
  claim result == any capture in @captures { capture.bird == bird }

  @captures.any(capture => capture.bird == bird)
}

// The birds that were caught in a baited square, or seen in a watched one.
pub fn Day.met_in(self, square: Square) -> List<Encounter> {
  @captures.filter(capture => capture.square == square)
    + @sightings.filter(sighting => sighting.square == square)
}

pub spec fn first_catches(days: [Day]) -> Int {
  days.sum(day => day.captures.count(capture => capture.worn.size == 0))
}

// How many different birds have been caught.
pub fn banded_count(days: [Day]) -> Int {
  claim result == first_catches(days)

  days.sum(day => day.captures.count(capture => not capture.had_band()))
}

pub fn recapture_count(days: [Day]) -> Int {
  // Every other catch is a recapture.
  claim result == days.sum(day => day.captures.size) - first_catches(days)

  days.sum(day => banded_among(day.captures))
}
