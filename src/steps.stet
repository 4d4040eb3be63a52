// What each clue rules out, once the clues above it have been used.
import ./beans { Kind, Row, has_no_repeats }
import ./choices { could_be, kinds_under }
import ./clues { Clue, fits, fitting }
import ./puzzles { Puzzle }

// A clue, and the rows that were possible before it and after it.
pub data Step { clue: Clue, before: List<Row>, after: List<Row> }

pub type Verdict = possible | just_ruled_out | ruled_out_before

pub fn Step.of(puzzle: Puzzle, at: Size) -> Step {
  require at < puzzle.clues.size
  claim result.clue == puzzle.clues[at]
  claim every row: Row {
    result.before.has(row) == (puzzle.level.allows(row) and fits(row, puzzle.clues[..at]))
  }

  claim every row: Row {
    result.after.has(row) == (puzzle.level.allows(row) and fits(row, puzzle.clues[..at + 1]))
  }

  // The key's counts are these lists' sizes, so no row is counted twice.
  claim has_no_repeats(result.before) and has_no_repeats(result.after)
  claim every row in result.after { result.before.has(row) }

  // The key never rules out the answer.
  claim result.after.has(puzzle.hidden)

  rows = puzzle.level.rows()
  Step {
    clue: puzzle.clues[at],
    before: fitting(rows, puzzle.clues[..at]),
    after: fitting(rows, puzzle.clues[..at + 1]),
  }
}

spec fn Step.rules_out(self, cup: Int, kind: Kind) -> Bool {
  could_be(@before, cup, kind) and not could_be(@after, cup, kind)
}

pub fn Step.verdict(self, cup: Int, kind: Kind) -> Verdict {
  claim (result == :possible) == could_be(@after, cup, kind)
  claim (result == :just_ruled_out) == @rules_out(cup, kind)

  if kinds_under(cup, @after).has(kind) { return :possible }
  if kinds_under(cup, @before).has(kind) { :just_ruled_out } else { :ruled_out_before }
}

// Says what this clue shows about a cup, or returns none if that's nothing new.
pub fn Step.finding(self, cup: Int) -> Text? {
  claim (result is not none) == any kind in Kind.all { @rules_out(cup, kind) }

  gone = Kind.all.filter(kind => @verdict(cup, kind) == :just_ruled_out)
  if gone.is_empty() { return none }
  if kinds_under(cup, @after) is [only] { return "Cup {cup + 1} must be {only.name}." }
  "Cup {cup + 1} can't be {either(gone)}."
}

fn either(kinds: [Kind]) -> Text {
  var words = ""
  for at, kind in kinds {
    if at > 0 {
      words.add(if at == kinds.size - 1 { " or " } else { ", " })
    }

    words.add(kind.name)
  }

  words
}
