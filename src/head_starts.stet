// Chooses the bean that's crossed out for a pupil, to show what to do with the cups.
import ./beans { Kind }
import ./clues { fitting }
import ./levels { Level }
import ./puzzles { Puzzle }

// Says that this kind isn't under this cup. Cups count from 0.
pub data HeadStart { cup: Int, kind: Kind }

// The first wrong bean that leaves every clue needed, as the card promises. A rare puzzle has none.
pub fn choose(puzzle: Puzzle) -> HeadStart? {
  in_order(puzzle.level).first_where(start => {
    puzzle.hidden[start.cup] != start.kind and leaves_every_clue_needed(puzzle, start)
  })
}

// Every bean in the cups, with the most preferred first.
fn in_order(level: Level) -> List<HeadStart> {
  var starts = List<HeadStart>()
  for cup in 0..level.cups {
    for kind in level.kinds() { starts.push(HeadStart { cup, kind }) }
  }

  starts
}

fn leaves_every_clue_needed(puzzle: Puzzle, start: HeadStart) -> Bool {
  rivals = puzzle.level.rows().filter(row => row != puzzle.hidden and row[start.cup] != start.kind)
  for at in 0..puzzle.clues.size {
    if fitting(rivals, puzzle.clues[..at] + puzzle.clues[at + 1..]).is_empty() { return false }
  }

  true
}
