import ./helpers { clue, row }

test "a cup's choices are the kinds that some row has there" {
  expect Choices.of(:easy, [row("cab"), row("aad")]).by_cup == [row("ac"), row("a"), row("bd")]
  expect Choices.of(:easy, []).by_cup == [row(""), row(""), row("")]
}

test "the pencil comes back to a clue that has more to say" {
  given = [clue("aac", 0, 1), clue("ddb", 2, 0), clue("adc", 0, 2)]
  expect pencil_route(:easy, given) == [0, 2, 1, 2]
}

test "the pencil is stuck when two rows fit, or none" {
  expect pencil_route(:easy, [clue("abc", 0, 3)]) is none
  expect pencil_route(:easy, [clue("abc", 2, 1)]) is none
}

test "the pencil is stuck when one row fits, but no single clue crosses anything out" {
  given = [clue("aab", 2, 0), clue("abd", 1, 1)]
  expect fitting(Level.easy.rows(), given) == [row("acb")]
  expect pencil_route(:easy, given) is none
}
