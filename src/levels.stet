// The sizes of card, and the rows that each could hide.
import ./beans { Kind, Row, has_no_repeats }

// A level's stream picks its random numbers. Never change one, or the cards that are already
// printed would get the wrong keys. The order of the rows is the order of a class set.
pub table Level | title: Str | cups: Size | kind_count: Size | clue_count: Size | stream: Int {
  easy          | "Easy"     | 3          | 4                | 3                | 0
  medium        | "Medium"   | 4          | 4                | 4                | 1
  hard          | "Hard"     | 4          | 6                | 5                | 2
}

pub fn Level.kinds(self) -> List<Kind> { copy Kind.all[..@kind_count] }

pub spec fn Level.allows(self, row: [Kind]) -> Bool { is_made_of(row, @kinds(), @cups) }

pub fn Level.rows(self) -> List<Row> {
  claim every row: Row { result.has(row) == @allows(row) }
  claim has_no_repeats(result)

  rows_of(@kinds(), @cups)
}

spec fn is_made_of(row: [Kind], kinds: [Kind], cups: Int) -> Bool {
  row.size == cups and every kind in row { kinds.has(kind) }
}

fn rows_of(kinds: [Kind], cups: Size) -> List<Row> {
  proved require kinds.all_distinct(kind => kind)
  claim every row: Row { result.has(row) == is_made_of(row, kinds, cups) }
  claim has_no_repeats(result)

  if cups == 0 { return [Row()] }
  lengthened(rows_of(kinds, cups - 1), kinds)
}

// Each of the starts, followed by each of the kinds.
fn lengthened(starts: [Row], kinds: [Kind]) -> List<Row> {
  proved require has_no_repeats(starts) and kinds.all_distinct(kind => kind)
  claim every row: Row { result.has(row) == is_joined_from(row, starts, kinds) }
  claim has_no_repeats(result)

  var rows = List<Row>()
  for done, start in starts {
    // The rows so far are just those that begin with a start that is done.
    invariant every row: Row { rows.has(row) == is_joined_from(row, starts[..done], kinds) }

    spec earlier = rows
    for at, kind in kinds {
      invariant has_no_repeats(rows)
      invariant every row: Row {
        rows.has(row) == (earlier.has(row) or is_joined_from(row, [start], kinds[..at]))
      }

      rows.push(start + [kind])
    }
  }

  rows
}

spec fn is_joined_from(row: [Kind], starts: [Row], kinds: [Kind]) -> Bool {
  row.last() is some(last) and kinds.has(last) and starts.has(row[..row.size - 1])
}
