// What a pupil tracks with a pencil: the kinds that could still be under each cup.
import ./beans { Kind, Row }
import ./clues { Clue, fitting }
import ./levels { Level }

pub data Choices { by_cup: List<List<Kind>> }

pub fn Choices.of(level: Level, rows: [Row]) -> Choices {
  Choices { by_cup: List.filled_by(level.cups, cup => kinds_under(cup, rows)) }
}

pub fn kinds_under(cup: Int, rows: [Row]) -> List<Kind> {
  claim every kind: Kind {
    result.has(kind) == any row in rows { row.get(cup) == kind }
  }

  Kind.all.filter(kind => rows.any(row => row[cup] == kind))
}

fn Choices.allows(self, row: [Kind]) -> Bool {
  every cup, kind in row { @by_cup[cup].has(kind) }
}

// Solves a card with no guesswork, by looking at one clue at a time beside the beans that aren't
// crossed out yet. Returns the position of each clue that helped, in order, or none if it's stuck.
pub fn pencil_route(level: Level, given: [Clue]) -> List<Int>? {
  var open = level.rows(), route = List<Int>()
  while open.size > 1 {
    steps_before = route.size
    for at, clue in given {
      left = Choices.of(level, fitting(open, [clue]))
      if left != Choices.of(level, open) {
        open.retain(row => left.allows(row))
        route.push(at)
      }
    }

    if route.size == steps_before { return none }
  }

  if open.is_empty() { none } else { route }
}
