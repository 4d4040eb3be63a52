import ./helpers { clue, row }

fn is_accepted(hidden: Str, given: List<Clue>) -> Bool {
  Puzzle.of(:easy, row(hidden), given) is not none
}

test "clues that only work together make a puzzle" {
  expect is_accepted("bca", [clue("aba", 1, 1), clue("aad", 0, 1)])
}

test "clues that leave two rows are refused" {
  expect not is_accepted("bca", [clue("abc", 0, 3)])
  expect not is_accepted("bca", [clue("aba", 1, 1)])
  expect not is_accepted("bca", [])
}

test "clues that point to another row, or to none, are refused" {
  expect not is_accepted("cab", [clue("abc", 0, 3), clue("bdd", 1, 0)])
  expect not is_accepted("cab", [clue("aba", 1, 1), clue("aad", 0, 1)])
  expect not is_accepted("cab", [clue("abc", 2, 1)])
}

test "a spare clue is refused, wherever it stands" {
  var given: List<Clue> = [clue("aba", 1, 1), clue("aad", 0, 1)]
  given.insert(each(0..3), each(clue("ddd", 0, 0), clue("aba", 1, 1)))
  expect not is_accepted("bca", given)
}

test "a guess that is the hidden row is refused" {
  expect not is_accepted("bca", [clue("bca", 3, 0)])
}

test "a hidden row with a kind from another level is refused" {
  expect not is_accepted("fff", [clue("abc", 0, 0), clue("ddd", 0, 0)])
}

test "a guess with a kind from another level is refused" {
  expect not is_accepted("bca", [clue("aaf", 0, 1), clue("bcb", 2, 0)])
}

test "a guess with too few beans or too many is refused" {
  expect not is_accepted("bca", [clue("aba", 1, 1), clue(each("", "aa", "aadd"), 0, 1)])
}

test "a guess that is the hidden beans in another order is refused" {
  expect not is_accepted("bca", [clue("abc", 0, 3), clue("bdd", 1, 0)])
}

test "a clue that gives away too much alone is refused" {
  // The second clue leaves 1 row of 8 here, but alone it leaves 5 of 64.
  expect not is_accepted("bca", [clue("aba", 1, 1), clue("aac", 0, 2)])
}

test "a clue that gives away too much after those above it is refused" {
  // The second clue leaves 1 row of 14. In the other order, these clues make a puzzle.
  expect not is_accepted("bca", [clue("aad", 0, 1), clue("aba", 1, 1)])
}

test "a clue may rule out exactly nine rows in ten" {
  expect is_accepted("bca", [clue("aad", 0, 1), clue("ada", 1, 0), clue("bab", 1, 1)])
}
