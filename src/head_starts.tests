import ./card_names { Number }
import ./helpers { card_of, solve_by_hand }

fn start_for(level: Level, number: Number) -> HeadStart? { choose(card_of(level, number).puzzle) }

test "the first wrong bean in the leftmost cup is preferred" {
  expect start_for(:easy, 1) == HeadStart { cup: 0, kind: :plain }
  expect start_for(:easy, 2) == HeadStart { cup: 0, kind: :black }
}

test "a bean is passed over if it would make a clue needless" {
  expect start_for(:easy, 13) == HeadStart { cup: 0, kind: :striped }
  expect start_for(:easy, 231) == HeadStart { cup: 1, kind: :black }
}

test "there's no head start if every wrong bean would make a clue needless" {
  expect start_for(:easy, each(10_785, 16_692)) is none
}

// Tries each bean in turn, and solves the card without each clue to see whether it's still needed.
fn choose_by_hand(puzzle: Puzzle) -> HeadStart? {
  given = puzzle.clues
  without_each =
    List.filled_by(given.size, at => solve_by_hand(puzzle.level, given[..at] + given[at + 1..]))
  kinds: List<Kind> = [:plain, :black, :striped, :spotted, :half, :starred]
  for cup, hidden in puzzle.hidden {
    for kind in kinds[..puzzle.level.kind_count] {
      if kind != hidden and without_each.all(rows => rows.count(row => row[cup] != kind) > 1) {
        return HeadStart { cup, kind }
      }
    }
  }

  none
}

test "the choice matches one that's made by hand" {
  (level, count) = each((Level.easy, 300), (:medium, 40), (:hard, 9))
  for number in 1..=count {
    puzzle = card_of(level, number).puzzle
    expect choose(puzzle) == choose_by_hand(puzzle)
  }
}
