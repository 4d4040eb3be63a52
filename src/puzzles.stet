// A hidden row with clues that only work together. Only `Puzzle.of` can make one.
import ./beans { Kind, Row, same_beans_all_pair }
import ./clues { Clue, fits, fitting }
import ./levels { Level }

// A clue divides the number of possible rows by at most this.
pub const max_shrink = 10

pub type Puzzle {
  pub readonly level: Level,
  pub readonly hidden: Row,
  pub readonly clues: List<Clue>,
}
  claim has_one_answer(@level, @hidden, @clues)
  claim needs_every_clue(@level, @hidden, @clues)
  claim never_guesses(@hidden, @clues)
  claim guesses_suit(@level, @clues)
  claim gives_little_away(@level, @clues)

// A pupil is never left with only the order of the beans to find.
pub proof fn no_guess_has_all_the_beans(puzzle: Puzzle) {
  claim every clue in puzzle.clues { not is_permutation(clue.guess, puzzle.hidden) } by {
    same_beans_all_pair(clue.guess, puzzle.hidden)
  }
}

spec fn has_one_answer(level: Level, hidden: [Kind], given: [Clue]) -> Bool {
  level.allows(hidden) and fits(hidden, given) and not has_rival(level, hidden, given)
}

spec fn needs_every_clue(level: Level, hidden: [Kind], given: [Clue]) -> Bool {
  every at in 0..given.size { has_rival(level, hidden, given[..at] + given[at + 1..]) }
}

spec fn never_guesses(hidden: [Kind], given: [Clue]) -> Bool {
  every clue in given { clue.guess != hidden }
}

// Each guess has a bean for every cup, and only kinds that the card's legend shows.
spec fn guesses_suit(level: Level, given: [Clue]) -> Bool {
  every clue in given { level.allows(clue.guess) }
}

spec fn gives_little_away(level: Level, given: [Clue]) -> Bool {
  every at in 0..given.size { is_modest(level, given, at) }
}

spec fn is_modest(level: Level, given: [Clue], at: Int) -> Bool {
  given[at].marks.placed + given[at].marks.misplaced != given[at].guess.size
    and keeps_a_tenth(level, [], [given[at]])
    and keeps_a_tenth(level, given[..at], given[..at + 1])
}

// The limit is written out, so that a change to `max_shrink` can't loosen the rule unnoticed.
spec fn keeps_a_tenth(level: Level, before: [Clue], after: [Clue]) -> Bool {
  10 * rows_left(level, after) >= rows_left(level, before)
}

pub spec fn rows_left(level: Level, given: [Clue]) -> Int {
  level.rows().count(row => fits(row, given))
}

// Whether some row other than the hidden one fits the clues.
spec fn has_rival(level: Level, hidden: [Kind], given: [Clue]) -> Bool {
  any row: Row { level.allows(row) and fits(row, given) and row != hidden }
}

pub fn Puzzle.of(level: Level, hidden: Row, given: List<Clue>) -> Puzzle? {
  claim (result is not none)
    == (has_one_answer(level, hidden, given)
      and needs_every_clue(level, hidden, given)
      and never_guesses(hidden, given)
      and guesses_suit(level, given)
      and gives_little_away(level, given))
  claim if result is some(made) {
    made.level == level and made.hidden == hidden and made.clues == given
  }

  rows = level.rows()
  if given.any(clue => not rows.has(clue.guess)) { return none }
  if given.any(clue => clue.guess == hidden) { return none }
  if not fitting(rows, given).has(hidden) { return none }
  if finds_rival(level, hidden, given) { return none }
  for at in 0..given.size {
    if not finds_rival(level, hidden, given[..at] + given[at + 1..]) { return none }
    if gives_too_much(level, given, at) { return none }
  }

  Puzzle { level, hidden, clues: given }
}

fn finds_rival(level: Level, hidden: [Kind], given: [Clue]) -> Bool {
  claim result == has_rival(level, hidden, given)

  fitting(level.rows(), given).any(row => row != hidden)
}

fn gives_too_much(level: Level, given: [Clue], at: Size) -> Bool {
  require at < given.size
  claim result != is_modest(level, given, at)

  scores_every_bean(given[at])
    or not leaves_enough(count_left(level, []), count_left(level, [given[at]]))
    or not leaves_enough(count_left(level, given[..at]), count_left(level, given[..at + 1]))
}

// Such a clue would leave only the order of the beans to find.
pub fn scores_every_bean(clue: Clue) -> Bool {
  clue.marks.placed + clue.marks.misplaced == clue.guess.size
}

pub fn leaves_enough(before: Int, after: Int) -> Bool { after * max_shrink >= before }

fn count_left(level: Level, given: [Clue]) -> Int {
  claim result == rows_left(level, given)

  fitting(level.rows(), given).size
}
