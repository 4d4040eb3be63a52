import ./helpers { row }

test "a level lists each of its rows once" {
  (level, count) = each((Level.easy, 64), (Level.medium, 256), (Level.hard, 1296))
  expect level.rows().size == count
  expect Set.of(level.rows()).size == count
}

test "rows are listed in order" {
  expect rows_of(row("ab"), 2) == [row("aa"), row("ab"), row("ba"), row("bb")]
}
