// Chooses the bean that's crossed out for a pupil, to show what to do with the cups.
import ./beans { Kind, Row }
import ./clues { Clue, fits, fitting }
import ./levels { Level }
import ./puzzles { Puzzle }

// Says that this kind isn't under this cup. Cups count from 0.
pub data HeadStart { cup: Int, kind: Kind }

spec fn is_in_cups(level: Level, start: HeadStart) -> Bool {
  0 <= start.cup < level.cups and level.kinds().has(start.kind)
}

spec fn comes_before(a: HeadStart, b: HeadStart) -> Bool {
  a.cup < b.cup or (a.cup == b.cup and Int(a.kind) < Int(b.kind))
}

// Whether a pupil who has this head start and these clues could still pick a wrong row.
spec fn leaves_rival(puzzle: Puzzle, start: HeadStart, given: [Clue]) -> Bool {
  any row: Row {
    puzzle.level.allows(row)
      and fits(row, given)
      and row != puzzle.hidden
      and row.get(start.cup) != start.kind
  }
}

spec fn still_needs_every_clue(puzzle: Puzzle, start: HeadStart) -> Bool {
  every at in 0..puzzle.clues.size {
    leaves_rival(puzzle, start, puzzle.clues[..at] + puzzle.clues[at + 1..])
  }
}

spec fn is_fair(puzzle: Puzzle, start: HeadStart) -> Bool {
  is_in_cups(puzzle.level, start)
    and puzzle.hidden.get(start.cup) != start.kind
    and still_needs_every_clue(puzzle, start)
}

// The first wrong bean that leaves every clue needed, as the card promises. A rare puzzle has none.
pub fn choose(puzzle: Puzzle) -> HeadStart? {
  claim (result is not none) == any start: HeadStart { is_fair(puzzle, start) }
  claim if result is some(chosen) { is_fair(puzzle, chosen) }
  claim if result is some(chosen) {
    every other: HeadStart {
      if comes_before(other, chosen) { not is_fair(puzzle, other) }
    }
  }

  // A pupil who trusts the cross never loses a row that fits the clues.
  claim if result is some(chosen) {
    every row: Row {
      if puzzle.level.allows(row) and fits(row, puzzle.clues) { row[chosen.cup] != chosen.kind }
    }
  }

  in_order(puzzle.level).first_where(start => {
    puzzle.hidden[start.cup] != start.kind and leaves_every_clue_needed(puzzle, start)
  })
}

// Every bean in the cups, with the most preferred first.
fn in_order(level: Level) -> List<HeadStart> {
  claim every start: HeadStart { result.has(start) == is_in_cups(level, start) }
  claim every at, start in result {
    every earlier in result[..at] { comes_before(earlier, start) }
  }

  var starts = List<HeadStart>()
  for cup in 0..level.cups {
    for kind in level.kinds() { starts.push(HeadStart { cup, kind }) }
  }

  starts
}

fn leaves_every_clue_needed(puzzle: Puzzle, start: HeadStart) -> Bool {
  require 0 <= start.cup < puzzle.level.cups
  claim result == still_needs_every_clue(puzzle, start)

  for at in 0..puzzle.clues.size {
    if not finds_rival(puzzle, start, puzzle.clues[..at] + puzzle.clues[at + 1..]) { return false }
  }

  true
}

fn finds_rival(puzzle: Puzzle, start: HeadStart, given: [Clue]) -> Bool {
  require 0 <= start.cup < puzzle.level.cups
  claim result == leaves_rival(puzzle, start, given)

  fitting(puzzle.level.rows(), given)
    .any(row => row != puzzle.hidden and row[start.cup] != start.kind)
}
