import ./helpers { card_of, clue, row, solve_by_hand }
import ./levels { Level }

fn sample_step(at: Size) -> Step {
  given: List<Clue> = [clue("abc", 0, 3), clue("bdd", 1, 0)]
  Step {
    clue: given[at],
    before: solve_by_hand(:easy, given[..at]),
    after: solve_by_hand(:easy, given[..at + 1]),
  }
}

test "a step tells what it rules out from what was gone already" {
  step = sample_step(1)
  expect step.verdict(0, :black) == :possible
  expect step.verdict(0, :striped) == :just_ruled_out
  expect step.verdict(0, :plain) == :ruled_out_before
}

test "findings are put in words" {
  expect sample_step(0).finding(0) == "Cup 1 can't be plain or spotted."
  expect sample_step(1).finding(2) == "Cup 3 must be plain."
  expect either(row("a")) == "plain"
  expect either(row("abc")) == "plain, black or striped"
}

test "a cup that was settled earlier isn't mentioned again" {
  step = Step { clue: clue("ddc", 1, 0), before: [row("aba"), row("abc")], after: [row("abc")] }
  expect step.finding(0) is none
}

test "each step of a real card leaves the right rows, and has a finding" {
  level = each(Level.all)
  puzzle = card_of(level, each(1..6)).puzzle
  for at in 0..puzzle.clues.size {
    step = Step.of(puzzle, at)
    expect step.before == solve_by_hand(level, puzzle.clues[..at])
    expect step.after == solve_by_hand(level, puzzle.clues[..at + 1])
    expect any cup in 0..level.cups { step.finding(cup) is not none }
  }
}
