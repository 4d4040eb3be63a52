// Reads the teacher's list of the cards that have been handed out before.
import ./class_set { CardName }
import ./levels { Level }
import ./maker { Number }

pub table Problem | message: Str {
  not_a_card      | "isn't a level and a number"
  two_cards       | "names two cards"
}

pub data WrongLine { line_number: Int, problem: Problem }

const digits = ascii_set("0123456789")

pub fn parse(contents: [u8]) -> List<CardName> {
  // A note, which is what follows a colon, needn't be UTF-8.
  text = contents.utf8_lossy().replace("\r\n", "\n").replace("\r", "\n")
  var names = List<CardName>()
  for at, line in text.lines() {
    if line.is_blank() { continue }
    name = parse_line(line) catch problem { fail WrongLine { line_number: at + 1, problem } }
    names.push(name)
  }

  names
}

fn parse_line(line: Str) -> CardName {
  (before, note) = line.cut(':')
  name = parse_name(before) else fail Problem.not_a_card

  // A list that's added to a file with no last line end begins in that line's note.
  if cards_in(note else "").any(other => other != name) { fail Problem.two_cards }
  name
}

fn parse_name(text: Str) -> CardName? {
  [level, number] = text.words().list() else return none
  CardName { level: try Level.from_name(level), number: try parse_number(number) }
}

// Here a level may be joined to the word before, and a number to the word after.
fn cards_in(note: Str) -> List<CardName> {
  words = note.words().list()
  var names = List<CardName>()
  for at in 1..words.size {
    level = Level.all.first_where(each => words[at - 1].ends_with(each.name)) else continue
    number = parse_number(words[at][..words[at].bytes.skip(0, digits)]) else continue
    names.push(CardName { level, number })
  }

  names
}

fn parse_number(text: Str) -> Number? { Number.of(try text.parse_digits(10)) }
