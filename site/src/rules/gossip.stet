// What the townspeople say. It's always true, and tells the player which way the textbook will err.
import ./character { Character }

// `day` is the one on whose evening it's heard, counting from 0.
pub data Rumor { key day: Int, speaker: Text, words: Text, moral: Text }

pub fn heard(kind: Character, days_done: Int) -> List<Rumor> {
  rumors = [on_wandering(kind.is_restless), on_wariness(kind.is_wary), on_greed(kind.is_greedy)]
  rumors.filter(rumor => rumor.day < days_done)
}

fn on_wandering(is_restless: Bool) -> Rumor {
  (words, moral) = if is_restless {
    (
      "Never on the same roof twice, our lot.",
      "These flocks wander, so one day's share can mislead.",
    )
  } else {
    (
      "Same birds, same gutters, year after year.",
      "These flocks seldom move. Skip a square and you may never meet its birds.",
    )
  }

  Rumor { day: 0, speaker: "the postman", words, moral }
}

fn on_wariness(is_wary: Bool) -> Rumor {
  (words, moral) = if is_wary {
    (
      "My belfry is full of banded birds, sulking.",
      "Many won't be caught twice, which can push the textbook a quarter too high.",
    )
  } else {
    ("They are very forgiving creatures. Or dim.", "Few birds here learn to avoid a trap.")
  }

  Rumor { day: 2, speaker: "the vicar", words, moral }
}

fn on_greed(is_greedy: Bool) -> Rumor {
  (words, moral) = if is_greedy {
    (
      "The fat ones are queuing for your traps.",
      "Greedy regulars can drag the textbook a fifth too low, and tend to outweigh shy birds.",
    )
  } else {
    ("Hardly one would cross the road for a bun.", "There are few greedy regulars here.")
  }

  Rumor { day: 4, speaker: "the baker", words, moral }
}
