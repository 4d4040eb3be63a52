// Hides a row, and chooses guesses by how they shrink the rows that are still possible.
import random
import ./beans { Kind, Row, score }
import ./card_names { CardName, Number }
import ./choices { Choices, pencil_route }
import ./clues { Clue, fits, fitting, one_more_clue }
import ./head_starts { HeadStart }
import ./levels { Level }
import ./puzzles { Puzzle, leaves_enough, max_shrink, rows_left, scores_every_bean }

// A clue divides the number of possible rows by at least this.
const min_shrink = 2

pub data Card { number: Number, puzzle: Puzzle, head_start: HeadStart? = none }

pub fn Card.name(self) -> CardName { CardName { level: @puzzle.level, number: @number } }

pub fn Card.with_head_start(self) -> Card {
  Card { ..self, head_start: head_starts.choose(@puzzle) }
}

// A name always gives the same card, so its key can be made later.
pub fn make(name: CardName) -> Card {
  claim result.number == name.number and result.puzzle.level == name.level
  claim result.puzzle.hidden == hidden_row(name)
  claim result.puzzle.clues.size == name.level.clue_count
  claim halves_each_time(name.level, result.puzzle.clues)
  claim any kind in result.puzzle.hidden { kind != result.puzzle.hidden[0] }

  // No card is made that its key would have no hint for.
  claim pencil_route(name.level, result.puzzle.clues) is not none

  var rng = generator(name)
  hidden = hide(name.level, edit rng)
  Card { number: name.number, puzzle: puzzle_for(name.level, hidden, edit rng) }
}

// A card's answer, without the far slower search for its clues.
pub fn hidden_row(name: CardName) -> Row {
  var rng = generator(name)
  hide(name.level, edit rng)
}

// Cards that are already printed depend on this seed, and on the order of every draw from it.
fn generator(name: CardName) -> random.Rng { random.stream(name.number, name.level.stream) }

fn hide(level: Level, edit rng: random.Rng) -> Row {
  rng.choice(rows_to_hide(level)) else panic("a level has no rows")
}

pub fn rows_to_hide(level: Level) -> List<Row> { level.rows().filter(is_worth_hiding) }

spec fn halves_each_time(level: Level, given: [Clue]) -> Bool {
  every at in 0..given.size {
    2 * rows_left(level, given[..at + 1]) <= rows_left(level, given[..at])
  }
}

fn is_worth_hiding(row: Row) -> Bool { row.any(kind => kind != row[0]) }

// Starting again is simpler than backtracking, and even a hard card takes few tries.
fn puzzle_for(level: Level, hidden: Row, edit rng: random.Rng) -> Puzzle {
  claim result.level == level and result.hidden == hidden
  claim result.clues.size == level.clue_count and halves_each_time(level, result.clues)
  claim pencil_route(level, result.clues) is not none

  var candidates = modest_clues(level, hidden)
  loop {
    rng.shuffle(edit candidates)
    chain = pick_chain(level, candidates) else continue
    if pencil_route(level, chain) is none { continue }
    if Puzzle.of(level, hidden, chain) is some(puzzle) { return puzzle }
  }
}

// Every scored guess that doesn't give away too much by itself.
fn modest_clues(level: Level, hidden: [Kind]) -> List<Clue> {
  rows = level.rows()
  scored = rows.map(guess => Clue { guess, marks: score(guess, hidden) })
  scored.filter(clue => {
    not scores_every_bean(clue) and leaves_enough(rows.size, rows.count(row => clue.allows(row)))
  })
}

// Takes the first candidate that makes a good next step, until the level has its clues.
fn pick_chain(level: Level, candidates: [Clue]) -> List<Clue>? {
  claim if result is some(given) {
    given.size == level.clue_count and halves_each_time(level, given)
  }

  var possible = level.rows(), chain = List<Clue>()
  for to_come in reverse 0..level.clue_count {
    invariant chain.size + to_come == level.clue_count
    invariant possible == level.rows().filter(row => fits(row, chain))
    invariant halves_each_time(level, chain)

    clue = try candidates.first_where(next => is_good_step(level, possible, next, to_come))
    proof one_more_clue(level.rows(), chain, clue)
    spec earlier = chain
    prove possible.size == rows_left(level, earlier)
    possible = fitting(possible, [clue])
    chain.push(clue)
    prove 2 * possible.size <= rows_left(level, earlier)
    prove possible.size == rows_left(level, chain)
    prove every at in 0..=earlier.size { identical(chain[..at], earlier[..at]) }
    prove identical(chain[..chain.size], chain)
  }

  chain
}

// A good step is of a fair size, leaves a fair share to the clues to come, and lets a pupil cross
// out a bean, so that the key has something to show for it.
fn is_good_step(level: Level, possible: [Row], clue: Clue, to_come: Int) -> Bool {
  left = fitting(possible, [clue])
  leaves_enough(possible.size, left.size)
    and left.size * min_shrink <= possible.size
    and min_shrink.pow(to_come) <= left.size <= max_shrink.pow(to_come)
    and Choices.of(level, left) != Choices.of(level, possible)
}
