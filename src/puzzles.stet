// A hidden row with clues that only work together. Only `Puzzle.of` can make one.
import ./beans { Kind, Row }
import ./clues { Clue, fits, fitting }
import ./levels { Level }

pub type Puzzle {
  pub readonly level: Level,
  pub readonly hidden: Row,
  pub readonly clues: List<Clue>,
}
  claim has_one_answer(@level, @hidden, @clues)
  claim needs_every_clue(@level, @hidden, @clues)
  claim never_guesses(@hidden, @clues)

spec fn has_one_answer(level: Level, hidden: [Kind], given: [Clue]) -> Bool {
  level.allows(hidden) and fits(hidden, given) and not has_rival(level, hidden, given)
}

spec fn needs_every_clue(level: Level, hidden: [Kind], given: [Clue]) -> Bool {
  every at in 0..given.size { has_rival(level, hidden, given[..at] + given[at + 1..]) }
}

spec fn never_guesses(hidden: [Kind], given: [Clue]) -> Bool {
  every clue in given { clue.guess != hidden }
}

// Whether some row other than the hidden one fits the clues.
spec fn has_rival(level: Level, hidden: [Kind], given: [Clue]) -> Bool {
  any row: Row { level.allows(row) and fits(row, given) and row != hidden }
}

pub fn Puzzle.of(level: Level, hidden: Row, given: List<Clue>) -> Puzzle? {
  claim (result is not none)
    == (has_one_answer(level, hidden, given)
      and needs_every_clue(level, hidden, given)
      and never_guesses(hidden, given))
  claim if result is some(made) {
    made.level == level and made.hidden == hidden and made.clues == given
  }

  if given.any(clue => clue.guess == hidden) { return none }
  if not fitting(level.rows(), given).has(hidden) { return none }
  if finds_rival(level, hidden, given) { return none }
  for at in 0..given.size {
    if not finds_rival(level, hidden, given[..at] + given[at + 1..]) { return none }
  }

  Puzzle { level, hidden, clues: given }
}

fn finds_rival(level: Level, hidden: [Kind], given: [Clue]) -> Bool {
  claim result == has_rival(level, hidden, given)

  fitting(level.rows(), given).any(row => row != hidden)
}
