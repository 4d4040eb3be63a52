// Reads the teacher's list of the cards that have been handed out before.
import cli
import io
import system
import ./card_names { CardName, Number }
import ./levels { Level }

pub table Problem | words: Str {
  not_a_card      | "isn't a level and a number"
  two_cards       | "names two cards"
}

pub data WrongLine { file_name: Text, line_number: Int, problem: Problem }

pub WrongLine is Shown {
  // A plain LogLine would put quotes around the problem's words, and none around a simple name.
  fn text(self) -> LogLine {
    system.unquoted_line("line {@line_number} of the used file \"{@file_name}\" {@problem.words}")
  }
}

pub data WouldBeReplaced {}

const digits = ascii_set("0123456789")

// Each file is checked in full before the next is read, so that the first fault is reported.
pub fn read_all(files: [cli.File], outputs: [Path]) -> List<CardName> {
  var names = List<CardName>()
  for file in files {
    names.append(parse(file.text(), io.read(file.path())))
    if outputs.any(output => io.is_same_file(file.path(), output)) { fail WouldBeReplaced {} }
  }

  names
}

fn parse(file_name: Str, contents: [u8]) -> List<CardName> {
  // A note, which is what follows a colon, needn't be UTF-8.
  text = contents.utf8_lossy().lower_ascii().replace("\r\n", "\n").replace("\r", "\n")
  var names = List<CardName>()
  for at, line in text.lines() {
    if line.is_blank() { continue }
    line_number = at + 1
    (before, note) = without_byte_order_marks(line).cut(':')
    name = parse_name(before) else fail WrongLine { file_name, line_number, problem: :not_a_card }

    // A list that's added to a file with no last line end begins in that line's note.
    if cards_in(note else "").any(other => other != name) {
      fail WrongLine { file_name, line_number, problem: :two_cards }
    }

    names.push(name)
  }

  names
}

// Each file that was joined may have begun with one, even if it had nothing else.
fn without_byte_order_marks(line: Str) -> Str {
  var rest = line
  while rest.strip_prefix("\u{feff}") is some(after) { rest = after }
  rest
}

fn parse_name(text: Str) -> CardName? {
  words = text.words().list()
  level = try Level.from_name(try words.first())
  [number] = past_card(words[1..]) else return none
  CardName { level, number: try parse_number(number) }
}

// Here a level may be joined to the word before, and a number to the word after.
fn cards_in(note: Str) -> List<CardName> {
  words = note.words().list()
  var names = List<CardName>()
  for at, word in words {
    level = Level.all.first_where(each => word.ends_with(each.name)) else continue
    next = past_card(words[at + 1..]).first() else continue
    number = parse_number(next[..next.bytes.skip(0, digits)]) else continue
    names.push(CardName { level, number })
  }

  names
}

// The word "card" may come between a level and its number.
fn past_card(words: [Str]) -> [Str] {
  if words is ["card", ..] { words[1..] } else { words }
}

fn parse_number(text: Str) -> Number? { Number.of(try text.parse_digits(10)) }
