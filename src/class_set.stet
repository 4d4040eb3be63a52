// Chooses cards for a class, so that no pupil can copy an answer.
import ./beans { Row }
import ./levels { Level }
import ./maker { Card, Number, OutOfNumbers, hidden_row }

// The level and number that are printed on a card.
pub data CardName { level: Level, number: Number }

pub data Counts { easy: Size, medium: Size, hard: Size }

pub data TooFewRows { level: Level, rows_left: Int }

fn CardName.row(self) -> Row { hidden_row(@level, @number) }

fn Counts.at(self, level: Level) -> Size {
  match level {
    :easy => @easy
    :medium => @medium
    :hard => @hard
  }
}

pub fn make(counts: Counts, first: Number, used: [CardName]) -> List<Card> {
  choose(counts, first, used).map(name => maker.make(name.level, name.number))
}

fn choose(counts: Counts, first: Number, used: [CardName]) -> List<CardName> {
  var taken = Set.of(used.map(name => name.row())), chosen = List<CardName>()
  for level in Level.all {
    // Without this, the search for a free row could go on to the largest number.
    rows_left = maker.rows_to_hide(level).count(row => not taken.has(row))
    if rows_left < counts.at(level) { fail TooFewRows { level, rows_left } }

    var number = first
    for _ in 0..counts.at(level) {
      number = next_free(level, number, taken)
      taken.add(hidden_row(level, number))
      chosen.push(CardName { level, number })
    }
  }

  chosen
}

// The first number from `start` on whose row isn't taken.
fn next_free(level: Level, start: Number, taken: Set<Row>) -> Number {
  var number = start
  while taken.has(hidden_row(level, number)) {
    number = number.checked_add(1) else fail OutOfNumbers {}
  }

  number
}
