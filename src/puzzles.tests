import ./helpers { clue, row }

fn is_accepted(hidden: Str, given: List<Clue>) -> Bool {
  Puzzle.of(:easy, row(hidden), given) is not none
}

test "clues that only work together make a puzzle" {
  expect is_accepted("bca", [clue("abc", 0, 3), clue("bdd", 1, 0)])
}

test "clues that leave two rows are refused" {
  expect not is_accepted("bca", [clue("abc", 0, 3)])
  expect not is_accepted("bca", [])
}

test "clues that point to another row, or to none, are refused" {
  expect not is_accepted("cab", [clue("abc", 0, 3), clue("bdd", 1, 0)])
  expect not is_accepted("cab", [clue("abc", 2, 1)])
}

test "a spare clue is refused, wherever it stands" {
  var given: List<Clue> = [clue("abc", 0, 3), clue("bdd", 1, 0)]
  given.insert(each(0..3), each(clue("ddd", 0, 0), clue("abc", 0, 3)))
  expect not is_accepted("bca", given)
}

test "a guess that is the hidden row is refused" {
  expect not is_accepted("bca", [clue("bca", 3, 0)])
}

test "a hidden row with a kind from another level is refused" {
  expect not is_accepted("fff", [clue("abc", 0, 0), clue("ddd", 0, 0)])
}
