import ./helpers { card_of, clue, row, solve_by_hand }

fn check_rules(puzzle: Puzzle) {
  (level, given) = (puzzle.level, puzzle.clues)
  expect given.size == level.clue_count
  expect solve_by_hand(level, given) == [puzzle.hidden]
  expect pencil_route(level, given) is not none

  rows = solve_by_hand(level, [])
  for at, shown in given {
    expect shown.guess != puzzle.hidden and rows.has(shown.guess)
    expect solve_by_hand(level, given[..at] + given[at + 1..]).size > 1

    before = solve_by_hand(level, given[..at]).size
    after = solve_by_hand(level, given[..at + 1]).size
    expect 2 * after <= before <= 10 * after
    expect 10 * solve_by_hand(level, [shown]).size >= rows.size
    expect shown.guess.sorted_by(kind => Int(kind)) != puzzle.hidden.sorted_by(kind => Int(kind))
  }
}

test "a card keeps every rule" {
  level = each(Level.all)
  card = card_of(level, each(1, 2, 3, 4, 5, 99_999, Int.max_value()))
  expect card.puzzle.level == level
  check_rules(card.puzzle)
}

// Any row is one of these with its cups and kinds swapped about, so the search can always end.
test "clues are found for every way that kinds can repeat" {
  level = each(Level.all)
  letters = if level.cups == 3 { each("aab", "abc") } else { each("aaab", "aabb", "aabc", "abcd") }
  var rng = random.new(1)
  puzzle = puzzle_for(level, row(letters), edit rng)
  expect puzzle.hidden == row(letters)
  check_rules(puzzle)
}

test "a number always gives the same card, and the next gives another" {
  expect card_of(:medium, 7) == card_of(:medium, 7)
  expect card_of(:medium, 7).puzzle != card_of(:medium, 8).puzzle
}

test "any row may be hidden, unless it's all of one kind" {
  hidden = Set.of(List.filled_by(600, at => card_of(:easy, at + 1).puzzle.hidden))
  expect hidden.size == 60
  expect ["aaa", "bbb", "ccc", "ddd"].all(letters => not hidden.has(row(letters)))
}

test "a card's row can be found without its clues" {
  (level, number) = (each(Level.all), each(1, 24, Int.max_value()))
  expect hidden_row(CardName { level, number }) == card_of(level, number).puzzle.hidden
}

test "the levels have 60, 252 and 1,290 rows to hide" {
  expect Level.all.map(level => rows_to_hide(level).size) == [60, 252, 1290]
}

// If this fails, a card that a teacher has already printed would get the wrong key.
// test/printed_cards.py pins many more.
test "numbered cards stay as they were first printed" {
  expect card_of(:easy, 7).puzzle.clues == [clue("dad", 0, 1), clue("acc", 0, 1), clue("ccc", 1, 0)]
  expect card_of(:medium, 1).puzzle.clues
    == [clue("caac", 1, 0), clue("addb", 1, 1), clue("abcb", 1, 2), clue("dbad", 0, 2)]
  expect card_of(:hard, 7).puzzle.clues == [
    clue("dfbc", 0, 1),
    clue("cece", 0, 1),
    clue("ebac", 1, 1),
    clue("fcdd", 0, 1),
    clue("cedf", 1, 1),
  ]
}
