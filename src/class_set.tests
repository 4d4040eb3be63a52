import ./card_names { OutOfNumbers }
import ./helpers { card_of }

fn named(level: Level, numbers: [Number]) -> List<CardName> {
  numbers.map(number => CardName { level, number })
}

fn run_of(level: Level, count: Size) -> List<CardName> {
  List.filled_by(count, at => CardName { level, number: at + 1 })
}

fn counts_of(easy: Size = 0, medium: Size = 0, hard: Size = 0) -> Counts {
  Counts { easy, medium, hard }
}

test "a card is passed over if its row is already chosen" {
  expect hidden_row(CardName { level: :easy, number: 7 })
    == hidden_row(CardName { level: :easy, number: 1 })
  expect choose(counts_of(easy: 8), 1, []) == named(:easy, [1, 2, 3, 4, 5, 6, 8, 9])
}

test "each level starts at the same number, from easy to hard" {
  expect choose(counts_of(1, 2, 2), 5, [])
    == named(:easy, [5]) + named(:medium, [5, 6]) + named(:hard, [5, 6])
}

test "a hard card is passed over if a medium one has its row" {
  expect choose(counts_of(hard: 2), 98, []) == named(:hard, [98, 99])
  expect choose(counts_of(medium: 9, hard: 2), 98, [])[9..] == named(:hard, [99, 100])
}

test "a used card's row is passed over, whatever its level" {
  expect choose(counts_of(easy: 4), 1, named(:easy, [1, 2, 3, 5, 2])) == named(:easy, [4, 6, 8, 9])
  expect choose(counts_of(medium: 2), 11, named(:hard, [24])) == named(:medium, [12, 13])
}

test "a level can give its last row, and no more" {
  used = named(:easy, [1, 7, 2])
  expect choose(counts_of(easy: 58), 1, used).size == 58
  expect choose(counts_of(easy: 59), 1, used) fails TooFewRows { level: :easy, rows_left: 58 }
}

test "the first level with too few rows is named" {
  expect choose(counts_of(61, 253), 1, []) fails TooFewRows { level: :easy, rows_left: 60 }
  expect choose(counts_of(60, 253), 1, []) fails TooFewRows { level: :medium, rows_left: 252 }
}

test "medium cards, chosen or used, leave fewer rows for hard ones" {
  expect choose(counts_of(5, 10, 1290), 1, named(:medium, [500])) fails TooFewRows {
    level: :hard,
    rows_left: 1279,
  }
}

test "a level that has no rows left doesn't matter if none is wanted" {
  used = run_of(:easy, 600)
  expect choose(counts_of(easy: 1), 1, used) fails TooFewRows { level: :easy, rows_left: 0 }
  expect choose(counts_of(medium: 1), 1, used) == named(:medium, [1])
}

test "a set may end at the largest number, but not pass it" {
  last = Int.max_value()
  expect choose(counts_of(1, 1), last, []) == named(:easy, [last]) + named(:medium, [last])
  expect choose(counts_of(easy: 2), last, []) fails OutOfNumbers {}
  expect choose(counts_of(easy: 1), last, named(:easy, [last])) fails OutOfNumbers {}
}

test "a set's cards are the ones that their levels and numbers give" {
  expect make(counts_of(2, 1), 6, named(:easy, [1]))
    == [card_of(:easy, 6), card_of(:easy, 8), card_of(:medium, 6)]
}

// Takes each number in turn, and looks through all the cards so far for its row.
fn choose_by_hand(wanted: [(Level, Int)], first: Number, used: [CardName]) -> List<CardName> {
  var rows = used.map(hidden_row), chosen = List<CardName>()
  for (level, count) in wanted {
    var number = first
    while chosen.count(name => name.level == level) < count {
      row = hidden_row(CardName { level, number })
      if not rows.has(row) {
        rows.push(row)
        chosen.push(CardName { level, number })
      }

      number += 1
    }
  }

  chosen
}

type Few = Int where 0 <= it <= 20
type Low = Int where 1 <= it <= 40
type Handed = List<(Level, Low)> where it.size <= 40

// The numbers are low so that used cards are often met, and there are always rows enough.
test "the choice matches one that's made by hand" (
  counts: (Few, Few, Few),
  first: Low,
  handed: Handed,
) {
  (easy, medium, hard) = counts
  used = handed.map(((level, number)) => CardName { level, number })
  expect choose(Counts { easy, medium, hard }, first, used)
    == choose_by_hand([(:easy, easy), (:medium, medium), (:hard, hard)], first, used)
}
