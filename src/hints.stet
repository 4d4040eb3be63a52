// The order in which a pupil who is stuck can use the clues, one at a time.
import ./choices { answer_stays_open, open_after, pencil_route }
import ./puzzles { Puzzle }

fn route_to_answer(puzzle: Puzzle) -> List<Int> {
  // A pupil who follows the hint is left with the hidden row, and no other.
  claim open_after(puzzle.level.rows(), puzzle.clues, result) == [puzzle.hidden]

  route = pencil_route(puzzle.level, puzzle.clues) else panic("a card needs guesswork")
  proof answer_stays_open(puzzle.level.rows(), puzzle.clues, route, puzzle.hidden)
  route
}

// The numbers of the clues to use, as in "2, 1, 3, 2".
pub fn hint_order(puzzle: Puzzle) -> Text {
  route_to_answer(puzzle).map(at => "{at + 1}").join(", ")
}
