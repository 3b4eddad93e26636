// What makes one town's pigeons harder to count than another's.
import random { Rng }
import ./birds { Temper }

pub data Character { is_greedy: Bool, is_wary: Bool, is_restless: Bool }

pub fn Character.draw(edit rng: Rng) -> Character {
  Character { is_greedy: rng.chance(0.5), is_wary: rng.chance(0.5), is_restless: rng.chance(0.5) }
}

// Every town has a few birds of each temper.
pub fn Character.draw_temper(self, edit rng: Rng) -> Temper {
  greedy_percent = if @is_greedy { 16 } else { 2 }
  wary_percent = if @is_wary { 42 } else { 8 }
  roll = rng.below(100)
  if roll < greedy_percent { return :greedy }
  if roll < greedy_percent + wary_percent { :wary } else { :ordinary }
}

// The chance, in percent, that a flock moves overnight.
pub fn Character.wander_percent(self) -> Int {
  if @is_restless { 60 } else { 15 }
}
