// What a pupil tracks with a pencil: the kinds that could still be under each cup.
import ./beans { Kind, Row }
import ./clues { Clue, fits, fitting }
import ./levels { Level }

pub data Choices { by_cup: List<List<Kind>> }

pub fn Choices.of(level: Level, rows: [Row]) -> Choices {
  claim result.by_cup.size == level.cups
  claim every cup, kinds in result.by_cup {
    every kind: Kind { kinds.has(kind) == could_be(rows, cup, kind) }
  }

  Choices { by_cup: List.filled_by(level.cups, cup => kinds_under(cup, rows)) }
}

pub spec fn could_be(rows: [Row], cup: Int, kind: Kind) -> Bool {
  any row in rows { row.get(cup) == kind }
}

pub fn kinds_under(cup: Int, rows: [Row]) -> List<Kind> {
  claim every kind: Kind { result.has(kind) == could_be(rows, cup, kind) }

  Kind.all.filter(kind => rows.any(row => row[cup] == kind))
}

fn Choices.allows(self, row: [Kind]) -> Bool {
  every cup, kind in row { @by_cup[cup].has(kind) }
}

// The rows with no bean crossed out, once a pupil has looked at the clues in a route. Each look
// crosses out the beans that are in no open row that fits that one clue.
pub spec fn open_after(rows: [Row], given: [Clue], route: [Int]) -> [Row] {
  at = route.last() else return rows
  open = open_after(rows, given, route[..route.size - 1])
  clue = given.get(at) else return open
  after_look(open, clue)
}

spec fn after_look(open: [Row], clue: Clue) -> [Row] {
  open.filter(row => survives(row, open, clue))
}

spec fn survives(row: [Kind], open: [Row], clue: Clue) -> Bool {
  every cup, kind in row {
    any other in open { fits(other, [clue]) and other.get(cup) == kind }
  }
}

// In whatever order a pupil looks at the clues, a row that fits them all keeps its beans.
pub proof fn answer_stays_open(rows: [Row], given: [Clue], route: [Int], answer: Row) {
  require rows.has(answer), fits(answer, given)
  claim open_after(rows, given, route).has(answer)
}

// Solves a card with no guesswork, by looking at one clue at a time beside the beans that aren't
// crossed out yet. Returns the position of each clue that helped, in order, or none if it's stuck.
pub fn pencil_route(level: Level, given: [Clue]) -> List<Int>? {
  claim if result is some(order) {
    open_after(level.rows(), given, order).size == 1 and every at in order { 0 <= at < given.size }
  }

  var open = level.rows(), route = List<Int>()
  spec rows = open
  while open.size > 1 {
    invariant open == open_after(rows, given, route)
    invariant every used in route { 0 <= used < given.size }

    steps_before = route.size
    for at, clue in given {
      invariant open == open_after(rows, given, route)

      left = cross_out(level, open, clue)
      if left.size < open.size {
        open = left
        route.push(at)
      }
    }

    if route.size == steps_before { return none }
  }

  if open.is_empty() { none } else { route }
}

fn cross_out(level: Level, open: [Row], clue: Clue) -> List<Row> {
  proved require every row in open { row.size == level.cups }
  claim result == after_look(open, clue)

  left = Choices.of(level, fitting(open, [clue]))
  prove every cup, kinds in left.by_cup {
    every kind: Kind {
      kinds.has(kind) == any other in open { fits(other, [clue]) and other.get(cup) == kind }
    }
  }

  prove every row in open { left.allows(row) == survives(row, open, clue) }
  open.filter(row => left.allows(row))
}
