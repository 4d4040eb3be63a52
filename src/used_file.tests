import ./helpers { card_of }

const hard_24 = CardName { level: :hard, number: 24 }

fn names_in(contents: [u8]) -> List<CardName> { parse("used.txt", contents) }

test "a line names a card, however it's spaced or ended" {
  contents = each(
    "hard 24",
    "hard 24\n",
    "hard 24\r\n",
    "\n \t\r\n  hard \t 24 \r\n\n",
    "\u{feff}hard 24\r\n",
  )

  expect names_in(contents) == [hard_24]
}

test "a note that names no other card is ignored" {
  expect names_in(each("hard 24:", "hard 24 : easy: 1 soup", "hard 24: black black")) == [hard_24]
  expect names_in(concat(["hard 24: Zo", [0xeb], "\n"])) == [hard_24]

  note = each("hard 24 again", "easy1", "easy, 1", "hardly 5", "easy 0", "easy 9223372036854775808")
  expect names_in("hard 24: {note}") == [hard_24]
}

test "a note that names another card is refused" {
  note = each(
    " easy 1: soup",
    "easy 24",
    " blackhard 2",
    " too hard 4 me",
    " see: (medium \t 07)",
    " hard 24hard 245",
    " hard 0, hard easy 1st",
  )

  expect names_in("easy 1\r\r\nhard 24:{note}\nsoup") fails WrongLine {
    file_name: "used.txt",
    line_number: 3,
    problem: :two_cards,
  }
}

test "a file may be empty, or repeat a card" {
  expect names_in(each("", "\n", "\u{feff}")) == []
  expect names_in("hard 24\nhard 24") == [hard_24, hard_24]
}

test "any other line is refused, by its place in the file" {
  wrong = each(
    "hard",
    "24",
    "hard24",
    "24 hard",
    "hard 24 25",
    "hard 24 plain striped black spotted",
    "hard: 24",
    ": plain striped black spotted",
    "hard card",
    "card 24",
    "card hard 24",
    "hard card card 24",
    "hard card24",
    "hardcard 24",
    "hard \u{feff}24",
    "tricky 4",
    "medium 0",
    "medium -1",
    "medium 1.5",
    "medium 9223372036854775808",
  )

  expect names_in("easy 1\r\n\n{wrong}\nsoup\n") fails WrongLine {
    file_name: "used.txt",
    line_number: 3,
    problem: :not_a_card,
  }
}

test "a line that isn't text is refused" {
  expect names_in(concat(["easy 1\nhard 2", [0xff], "4"])) fails WrongLine {
    file_name: "used.txt",
    line_number: 2,
    problem: :not_a_card,
  }
}

test "any cards are read back" (names: List<CardName>) {
  lines = names.map(name => "{name.level.name} {name.number}: plain black plain\n")
  expect names_in(lines.join("")) == names
}

table Note   | words: Str {
  no_note    | ""
  bare_colon | ":"
  row        | ": plain black plain"
  head_start | ": plain black plain (cup 1 isn't black)"
  remark     | ": too hard, took 10"
  last_level | ": too easy"
}

table Ending  | text: Str | line_count: Int {
  missing     | ""        | 0
  space       | " "       | 0
  unix        | "\n"      | 1
  windows     | "\r\n"    | 1
  lone_return | "\r"      | 1
  two_returns | "\r\r"    | 2
  feed_return | "\n\r"    | 2
}

data Entry { name: CardName, note: Note, ending: Ending }

fn Entry.text(self) -> Text {
  "{@name.level.name} {@name.number}{@note.words}{@ending.text}"
}

fn refused_line(contents: Str) -> Int? {
  _ = names_in(contents) catch wrong { return wrong.line_number }
  none
}

test "however entries run together, each card is read or its line is refused" (
  entries: List<Entry>,
) {
  contents = entries.map(entry => entry.text()).join("")
  var line_number = 1, first_on_line: Entry? = none, names = List<CardName>()
  for entry in entries {
    if first_on_line is some(first) {
      // A card that's named again in its own note isn't lost.
      if first.note == :no_note or first.name != entry.name {
        expect refused_line(contents) == line_number
        return
      }
    } else {
      first_on_line = entry
      names.push(entry.name)
    }

    line_number += entry.ending.line_count
    if entry.ending.line_count > 0 { first_on_line = none }
  }

  expect names_in(contents) == names
}

table Gap | text: Str {
  space   | " "
  tab     | "\t"
  several | " \t  "
}

// Each bit of `capitals` stands for one character of the name.
data Spelling { capitals: u32, gap: Gap, gap_after_card: Gap? }

fn Spelling.of(self, name: CardName) -> Text {
  card = if @gap_after_card is some(gap) { "card{gap.text}" } else { "" }
  var spelled = ""
  for at, letter in "{name.level.name}{@gap.text}{card}".bytes {
    spelled.push(if ((@capitals >> at) & 1) == 1 { letter.upper_ascii() } else { letter })
  }

  "{spelled}{name.number}"
}

test "a card is known by any spelling, at the start of a line or in a note" (
  name: CardName,
  spelling: Spelling,
) {
  spelled = spelling.of(name)
  expect names_in(spelled) == [name] and names_in("{spelled}: lost") == [name]
  expect refused_line("hard 24: black{spelled}") == if name == hard_24 { none } else { 1 }
}

test "a card is known by the title that's printed on it" {
  level = each(Level.all)
  expect names_in(card_of(level, 5).name().title()) == [CardName { level, number: 5 }]
}

data Saved { has_byte_order_mark: Bool, names: List<CardName> }

test "files that are joined name all their cards" (files: List<Saved>) {
  var joined = ""
  for file in files {
    if file.has_byte_order_mark { joined.add("\u{feff}") }
    for name in file.names { joined.add("{name.level.name} {name.number}\r\n") }
  }

  expect names_in(joined) == files.flat_map(file => file.names)
}
