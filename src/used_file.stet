// Reads the teacher's list of the cards that have been handed out before.
import ./class_set { CardName }
import ./levels { Level }
import ./maker { Number }

pub data WrongLine { line_number: Int }

pub fn parse(contents: [u8]) -> List<CardName> {
  // What follows a colon is ignored, so it needn't be UTF-8.
  text = contents.utf8_lossy()
  var names = List<CardName>()
  for at, line in text.lines() {
    if line.is_blank() { continue }
    name = parse_line(line) else fail WrongLine { line_number: at + 1 }
    names.push(name)
  }

  names
}

fn parse_line(line: Str) -> CardName? {
  [level, digits] = line.cut(':').0.words().list() else return none
  CardName { level: try Level.from_name(level), number: try Number.of(try digits.parse_digits(10)) }
}
