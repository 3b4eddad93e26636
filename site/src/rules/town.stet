// The truth that the player can't see: every bird in a town, and where its flock is.
import random { Rng }
import ./birds { Bird, Plumage, entry_percent }
import ./catches { Day, Encounter, Plan }
import ./character { Character }
import ./squares { Square }

const fewest_birds = 120
const most_birds = 420
const flock_count = 16
const stray_percent = 25
const busy_count = 3

pub const last_number = 99_999

// A town's number seeds all of its luck, so two people who share one count the same birds.
pub type TownNumber = Int where 1 <= it <= last_number

pub type Town {
  pub readonly number: TownNumber,
  pub readonly character: Character,
  // A bird's position in this list is its id.
  pub readonly birds: List<Bird>,
  // The square that each flock is in today.
  roosts: List<Square>,
  rng: Rng,
}
  // The population stays fixed: it depends on the town's number and on nothing that happens there.
  claim @birds.size == population(@number)
  claim every bird in @birds { bird.flock < @roosts.size }

pub fn population(number: TownNumber) -> Int {
  claim 120 <= result <= 420

  var rng = random.stream(number, 0)
  fewest_birds + rng.below(most_birds - fewest_birds + 1)
}

pub fn Town.new(number: TownNumber) -> Town {
  claim result.number == number
  claim every bird in result.birds { bird.bands.is_empty() }

  var rng = random.stream(number, 1)
  character = Character.draw(edit rng)

  // Every square begins with a flock, and a few have a second.
  var squares: List<Square> = Square.all
  rng.shuffle(edit squares)
  roosts = List.filled_by(flock_count, flock => squares[flock % squares.size])

  var birds = List<Bird>()
  for _ in 0..population(number) { birds.push(hatch(character, edit rng)) }
  Town { number, character, birds, roosts, rng }
}

fn hatch(character: Character, edit rng: Rng) -> Bird {
  Bird {
    flock: rng.below(flock_count),
    temper: character.draw_temper(edit rng),
    plumage: plumage_for(rng.below(100)),
  }
}

table plumage_for(roll: Int) -> Plumage {
  0..=57  => :slate
  58..=79 => :charcoal
  80..=91 => :ginger
  else    => :white
}

// Springs the day's traps, bands every bird that's in them, and notes what the spotters saw.
pub fn Town.trap(edit self, plan: Plan) -> Day {
  claim @number == old @number and result.plan == plan

  // Each bird keeps its bands, and gains the day's band only if it was caught.
  claim every id in 0..@birds.size {
    @birds[id].bands
      == if result.has_caught(id) {
        (old @birds)[id].bands + [plan.band]
      } else {
        (old @birds)[id].bands
      }
  }

  // Nothing else about a bird changes.
  claim every id, bird in @birds { bird == Bird { ..(old @birds)[id], bands: bird.bands } }

  // What's written down is true: a real bird, in a baited square, with the looks and bands that it
  // had.
  claim every capture in result.captures {
    capture.bird < @birds.size
      and plan.baited.has(capture.square)
      and capture.plumage == @birds[capture.bird].plumage
      and capture.worn == (old @birds)[capture.bird].bands
  }

  claim every sighting in result.sightings {
    sighting.bird < @birds.size
      and plan.watched.has(sighting.square)
      and sighting.plumage == @birds[sighting.bird].plumage
      and sighting.worn == (old @birds)[sighting.bird].bands
  }

  // The town gains a banded bird for each one that arrived without a band.
  claim @birds.count(bird => bird.bands.size > 0)
    == old @birds.count(bird => bird.bands.size > 0)
      + result.captures.count(capture => capture.worn.size == 0)

  // What's caught, and the luck that's left for later days, go by the traps alone. The spotters see
  // just the birds that spend the day in their squares.
  claim foraged(old self, plan.baited) is some((spent, rng))
    and identical(@rng, rng)
    and @roosts == old @roosts
    and @character == old @character
    and result.captures == captures_of(old @birds, spent, spent.size)
    and every id, outing in spent { result.has_seen(id) == plan.watched.has(outing.square) }
    and every sighting in result.sightings { sighting.square == spent[sighting.bird].square }

  outings = forage_all(@birds, @roosts, plan.baited, edit @rng)
  var day = Day(plan)
  for id, outing in outings {
    invariant day.captures == captures_of(old @birds, outings, id)
    invariant every sighting in day.sightings {
      sighting.bird < id
        and sighting.square == outings[sighting.bird].square
        and plan.watched.has(sighting.square)
    }

    invariant every done in 0..id {
      if plan.watched.has(outings[done].square) { day.has_seen(done) }
    }

    bird = @birds[id]
    square = outing.square
    if outing.is_caught {
      day.record(Encounter { bird: id, square, plumage: bird.plumage, worn: bird.bands })
      @birds[id].bands.push(plan.band)
    } else if plan.watched.has(square) {
      day.note(Encounter { bird: id, square, plumage: bird.plumage, worn: bird.bands })
    }
  }

  day
}

// Where a bird spends its day, and whether it walks into a trap there.
data Outing { square: Square, is_caught: Bool }

// This is for claims, which can't call what edits its argument.
fn foraged(town: Town, baited: [Square]) -> (List<Outing>, Rng)? {
  var rng = copy town.rng
  outings = forage_all(town.birds, town.roosts, baited, edit rng)
  (outings, rng)
}

spec fn captures_of(birds: [Bird], outings: [Outing], done: Int) -> [Encounter] {
  range_list(0, done).filter(id => outings[id].is_caught).map(id => Encounter {
    bird: id,
    square: outings[id].square,
    plumage: birds[id].plumage,
    worn: birds[id].bands,
  })
}

// All of the day's luck is drawn here. It isn't told of the spotters, so they can't disturb a bird.
fn forage_all(birds: [Bird], roosts: [Square], baited: [Square], edit rng: Rng) -> List<Outing> {
  claim result.size == birds.size
  claim every outing in result {
    if outing.is_caught { baited.has(outing.square) }
  }

  var outings = List<Outing>()
  for bird in birds {
    outings.push(forage(bird, roosts[bird.flock], baited, edit rng))
  }

  outings
}

fn forage(bird: Bird, roost: Square, baited: [Square], edit rng: Rng) -> Outing {
  claim if result.is_caught { baited.has(result.square) }

  knows_traps = not bird.bands.is_empty()
  var place = if rng.below(100) < stray_percent { step_from(roost, edit rng) } else { roost }

  // A greedy bird that has had one free meal will cross the street for another.
  if bird.temper == :greedy and knows_traps and not baited.has(place) {
    place = rng.choice(place.neighbors().filter(next => baited.has(next))) else place
  }

  enters = baited.has(place) and rng.below(100) < entry_percent(bird.temper, knows_traps)
  Outing { square: place, is_caught: enters }
}

// Each flock either stays where it is or moves one street over.
pub fn Town.pass_night(edit self) {
  claim identical(@birds, old @birds) and @number == old @number

  for edit roost in @roosts {
    if @rng.below(100) < @character.wander_percent() { roost = step_from(roost, edit @rng) }
  }
}

fn step_from(square: Square, edit rng: Rng) -> Square {
  rng.choice(square.neighbors()) else panic("every square has a neighbor")
}

pub fn Town.busiest_squares(self) -> List<Square> {
  var ranked = Square.all.sorted_by(square => -@birds.count(bird => @roosts[bird.flock] == square))
  ranked.truncate(busy_count)
  ranked
}
