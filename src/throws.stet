// The throws of a game. They're kept apart from the rules, so that variants can share them.

import random

// A set of like sticks, each marked on one side. A split stick is seldom fair, so give how many
// times in a thousand it lands with the mark up, from 1 to 999. A fair one has 500.
pub data Sticks { count: Size, marked_per_thousand: Int }

// Throws that never run out. A seed gives the same ones on every machine.
pub data Seeded { sticks: Sticks, seed: Int }

// A throw is the number of marks that show. `recorded` lists real throws, one for each turn.
pub type Throws = seeded(Seeded) | recorded(List<Size>)

// Returns the throw for a turn, or none if the record ends before it. It depends on nothing but the
// turn's number, so neither the rules nor an undo can disturb it.
pub fn Throws.marks_at(self, turn: Size) -> Size? {
  claim match self {
    :seeded(seeded) => result is some(marks) and marks <= seeded.sticks.count
    :recorded(record) => if turn < record.size { result == record[turn] } else { result is none }
  }

  match self {
    :seeded(seeded) => seeded.marks_at(turn)
    :recorded(record) => record.get(turn)
  }
}

// Draws a number below `count` for a random player. Throws use the streams from 0 up and lots use
// the negative ones, so a player's choices neither use up throws nor follow them.
pub fn Throws.lot_at(self, turn: Size, count: Size) -> Size {
  require count > 0

  seed = if self is :seeded(seeded) { seeded.seed } else { 0 }
  var rng = random.stream(seed, -1 - turn)
  rng.below(count)
}

fn Seeded.marks_at(self, turn: Size) -> Size {
  claim result <= @sticks.count

  var rng = random.stream(@seed, turn), marks: Size = 0
  for thrown in 0..@sticks.count {
    invariant marks <= thrown

    if rng.below(1000) < @sticks.marked_per_thousand { marks += 1 }
  }

  marks
}
