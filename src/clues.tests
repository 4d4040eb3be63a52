import ./helpers { clue, row }
import ./levels { Level }

test "clues leave just the rows that fit them all" {
  rows = Level.easy.rows()
  expect fitting(rows, []) == rows
  expect fitting(rows, [clue("abc", 0, 3)]) == [row("bca"), row("cab")]
  expect fitting(rows, [clue("abc", 0, 3), clue("bdd", 1, 0)]) == [row("bca")]
  expect fitting(rows, [clue("abc", 2, 1)]).is_empty()
}
