// Hides a row, and chooses guesses by how they shrink the rows that are still possible.
import random
import ./beans { Kind, Row, score }
import ./choices { Choices, pencil_route }
import ./clues { Clue, fitting }
import ./levels { Level }
import ./puzzles { Puzzle, leaves_enough, max_shrink, scores_every_bean }

// A clue divides the number of possible rows by at least this.
const min_shrink = 2

pub type Number = Int where it >= 1, "must be 1 or more"

pub data Card { number: Number, puzzle: Puzzle }

pub fn Card.title(self) -> Text { "{@puzzle.level.title} card {@number}" }

// A level and a number always give the same card, so its key can be made later.
pub fn make(level: Level, number: Number) -> Card {
  var rng = random.stream(number, Int(level))
  hidden = rng.choice(level.rows().filter(is_worth_hiding)) else panic("a level has no rows")
  Card { number, puzzle: puzzle_for(level, hidden, edit rng) }
}

fn is_worth_hiding(row: Row) -> Bool { row.any(kind => kind != row[0]) }

// Starting again is simpler than backtracking, and even a hard card takes few tries.
fn puzzle_for(level: Level, hidden: Row, edit rng: random.Rng) -> Puzzle {
  var candidates = modest_clues(level, hidden)
  loop {
    rng.shuffle(edit candidates)
    chain = pick_chain(level, candidates) else continue
    if pencil_route(level, chain) is none { continue }
    if Puzzle.of(level, hidden, chain) is some(puzzle) { return puzzle }
  }
}

// Every scored guess that doesn't give away too much by itself.
fn modest_clues(level: Level, hidden: [Kind]) -> List<Clue> {
  rows = level.rows()
  scored = rows.map(guess => Clue { guess, marks: score(guess, hidden) })
  scored.filter(clue => {
    not scores_every_bean(clue) and leaves_enough(rows.size, rows.count(row => clue.allows(row)))
  })
}

// Takes the first candidate that makes a good next step, until the level has its clues.
fn pick_chain(level: Level, candidates: [Clue]) -> List<Clue>? {
  var possible = level.rows(), chain = List<Clue>()
  for to_come in reverse 0..level.clue_count {
    clue = try candidates.first_where(next => is_good_step(level, possible, next, to_come))
    possible = fitting(possible, [clue])
    chain.push(clue)
  }

  chain
}

// A good step is of a fair size, leaves a fair share to the clues to come, and lets a pupil cross
// out a bean, so that the key has something to show for it.
fn is_good_step(level: Level, possible: [Row], clue: Clue, to_come: Int) -> Bool {
  left = fitting(possible, [clue])
  leaves_enough(possible.size, left.size)
    and left.size * min_shrink <= possible.size
    and min_shrink.pow(to_come) <= left.size <= max_shrink.pow(to_come)
    and Choices.of(level, left) != Choices.of(level, possible)
}
