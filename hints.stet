import ./src/choices
import ./src/puzzles

fn route_to_answer(puzzle: puzzles.Puzzle) -> List<Int> {
  // A pupil who follows the hint is left with the hidden row, and no other.
  claim choices.open_after(puzzle.level.rows(), puzzle.clues, result) == [puzzle.hidden]

  route = choices.pencil_route(puzzle.level, puzzle.clues) else panic("a card needs guesswork")
  proof choices.answer_stays_open(puzzle.level.rows(), puzzle.clues, route, puzzle.hidden)
  route
}

// The numbers of the clues to use, as in "2, 1, 3, 2".
pub fn hint_order(puzzle: puzzles.Puzzle) -> Text {
  route_to_answer(puzzle).map(at => "{at + 1}").join(", ")
}
