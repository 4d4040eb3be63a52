import ./beans { Kind, Row, Score }
import ./card_names { CardName, Number }
import ./clues { Clue }
import ./levels { Level }
import ./maker { Card }

pub fn card_of(level: Level, number: Number) -> Card { maker.make(CardName { level, number }) }

// Reads a row such as "aabc", where a is the first kind.
pub fn row(letters: Str) -> Row { letters.bytes.map(letter => Kind.all[letter - 'a']) }

// Scores as a person would, by taking each pair of beans off the table once it's counted.
pub fn score_by_hand(guess: [Kind], hidden: [Kind]) -> Score {
  var guessed_left = Row(), hidden_left = Row(), misplaced = 0
  for cup, kind in guess {
    if kind != hidden[cup] {
      guessed_left.push(kind)
      hidden_left.push(hidden[cup])
    }
  }

  for kind in guessed_left {
    if hidden_left.find(kind) is some(at) {
      _ = hidden_left.remove(at)
      misplaced += 1
    }
  }

  Score { placed: guess.size - guessed_left.size, misplaced }
}

pub fn clue(letters: Str, placed: Int, misplaced: Int) -> Clue {
  Clue { guess: row(letters), marks: Score { placed, misplaced } }
}

// Tries every row of the level, by counting in base `kind_count`.
pub fn solve_by_hand(level: Level, given: [Clue]) -> List<Row> {
  base = Int(level.kind_count)
  rows = List.filled_by(base.pow(level.cups), code => {
    List.filled_by(level.cups, cup => Kind.all[code / base.pow(level.cups - 1 - cup) % base])
  })

  rows.filter(tried => given.all(each => score_by_hand(each.guess, tried) == each.marks))
}
