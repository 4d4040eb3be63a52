const hard_24 = CardName { level: :hard, number: 24 }

test "a line names a card, however it's spaced or ended" {
  contents = each(
    "hard 24",
    "hard 24\n",
    "hard 24\r\n",
    "\n \t\r\n  hard \t 24 \r\n\n",
    "\u{feff}hard 24\r\n",
  )

  expect parse(contents) == [hard_24]
}

test "a colon and all that follows it are ignored" {
  expect parse(each("hard 24:", "hard 24 : easy 1: soup", "hard 24: black black")) == [hard_24]
  expect parse(concat(["hard 24: Zo", [0xeb], "\n"])) == [hard_24]
}

test "a file may be empty, or repeat a card" {
  expect parse(each("", "\n", "\u{feff}")) == []
  expect parse("hard 24\nhard 24") == [hard_24, hard_24]
}

test "any other line is refused, by its place in the file" {
  wrong = each(
    "hard",
    "24",
    "hard24",
    "24 hard",
    "hard 24 25",
    "hard 24 plain striped black spotted",
    "hard: 24",
    ": plain striped black spotted",
    "Hard 24",
    "tricky 4",
    "medium 0",
    "medium -1",
    "medium 1.5",
    "medium 9223372036854775808",
  )

  expect parse("easy 1\r\n\n{wrong}\nsoup\n") fails WrongLine { line_number: 3 }
}

test "a line that isn't text is refused" {
  expect parse(concat(["easy 1\nhard 2", [0xff], "4"])) fails WrongLine { line_number: 2 }
}

test "any cards are read back" (names: List<CardName>) {
  lines = names.map(name => "{name.level.name} {name.number}: plain black plain\n")
  expect parse(lines.join("")) == names
}
