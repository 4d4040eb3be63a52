// Words a class set's list, which a later set may read as a used file.
import ./maker { Card }

pub fn list_line(card: Card) -> Text {
  row = card.puzzle.hidden.map(kind => kind.name).join(" ")
  line = "{card.puzzle.level.name} {card.number}: {row}"
  start = card.head_start else return line
  "{line} (cup {start.cup + 1} isn't {start.kind.name})"
}
