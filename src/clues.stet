// Scored guesses, and the rows that they leave possible.
import ./beans { Kind, Row, Score, has_no_repeats, is_true_score, score }

pub data Clue { guess: Row, marks: Score }

// A row fits if each guess would get its printed score, were that row the hidden one.
pub spec fn fits(row: [Kind], clues: [Clue]) -> Bool {
  every clue in clues { is_true_score(clue.marks, clue.guess, row) }
}

pub fn Clue.allows(self, row: [Kind]) -> Bool {
  claim result == is_true_score(@marks, @guess, row)

  score(@guess, row) == @marks
}

pub fn fitting(rows: [Row], clues: [Clue]) -> List<Row> {
  claim every row: Row { result.has(row) == (rows.has(row) and fits(row, clues)) }
  claim result == rows.filter(row => fits(row, clues))
  claim if has_no_repeats(rows) { has_no_repeats(result) }

  rows.filter(row => clues.all(clue => clue.allows(row)))
}

// Clues can be applied one at a time.
pub proof fn one_more_clue(rows: [Row], clues: [Clue], next: Clue) {
  claim rows.filter(row => fits(row, clues)).filter(row => fits(row, [next]))
    == rows.filter(row => fits(row, clues + [next]))
}
