// These tests run the real main on a simulated machine. They cover the command line, `card` and
// `key`. Those of `pack` are in packs.tests, and those of `class` are in class_command.tests,
// class_used.tests and class_folder.tests, which all share the helpers here.
import server/scenarios { CommandResult, read_file, run_command, write_file }
import ./helpers { card_of }

pub fn with_tool(scene: fn()) { scenarios.run(main, autostart: false, scene) }

// Puts a folder where the file would go, so that its save fails.
pub fn block_save(path: Str) { write_file("{path}/note.txt", "in the way") }

pub fn listing(lines: [Text]) -> CommandResult { CommandResult { stdout: "{lines.join("\n")}\n" } }

// Returns the message that a class set is refused with, once it has checked that nothing was saved.
pub fn refusal(arguments: Str, exit_code: Int) -> Text {
  refused = run_command("class set {arguments}")
  expect refused.exit_code == exit_code and refused.stdout == "" and refused.stderr != ""

  // This save would fail if there were a folder of that name.
  expect run_command("card -l easy -o set") == CommandResult {}
  refused.stderr
}

test "a wrong command line is refused" with scenarios {
  arguments = each(
    "card -n 0",
    "card -n x",
    "card -n 9223372036854775808",
    "card -l tricky",
    "card -l Easy",
    "soup",
  )
  with_tool(() => {
    refused = run_command(arguments)
    expect refused.exit_code == 2 and refused.stdout == ""
  })
}

test "any other option that's repeated takes its last value" with scenarios {
  with_tool(() => {
    expect run_command("class set --easy 3 -n 1 --easy 1 --number 2")
      == listing(["easy 2: plain black spotted"])
    expect run_command("key -l hard -l easy -n 1 -n 7") == run_command("key -l easy -n 7")
  })
}

test "keys and packs take no head start" with scenarios {
  command = each("key", "pack sheets")
  with_tool(() => {
    refused = run_command("{command} --level easy --number 1 --head-start")
    expect refused.exit_code == 2 and refused.stdout == ""
  })
}

test "without a number, runs don't all give the same cards" with scenarios {
  arguments = each("card -l easy", "pack sheets -l easy", "class set --easy 1")
  with_tool(() => {
    outputs = List.filled_by(4, _ => run_command(arguments).stdout)
    expect Set.of(outputs).size > 1
  })
}

test "a card is printed, or saved" with scenarios {
  with_tool(() => {
    svg = card_picture.draw(card_of(:easy, 7))
    expect run_command("card --level easy --number 7") == CommandResult { stdout: svg }
    expect run_command("card -l easy -n 7 -o card.svg") == CommandResult {}
    expect read_file("card.svg") == svg
  })
}

test "a card with a head start is printed, or saved" with scenarios {
  with_tool(() => {
    svg = card_picture.draw(card_of(:hard, 2).with_head_start())
    expect run_command("card --level hard --number 2 --head-start --out card.svg")
      == CommandResult {}
    expect read_file("card.svg") == svg
    expect run_command("card --head-start -l hard -n 2") == CommandResult { stdout: svg }
  })
}

test "a random card shows the number that makes it again" with scenarios {
  with_tool(() => {
    svg = run_command("card").stdout
    after_level = svg.cut_text("Medium card ").1 else panic("the card has no title")
    expect run_command("card -n {after_level.cut('<').0}") == CommandResult { stdout: svg }
  })
}

test "a key is printed, or saved" with scenarios {
  with_tool(() => {
    svg = key_picture.draw(card_of(:easy, 7))
    expect run_command("key --level easy --number 7") == CommandResult { stdout: svg }
    expect run_command("key -l easy -n 7 -o key.svg") == CommandResult {}
    expect read_file("key.svg") == svg
  })
}

test "a key needs both the level and the number, so that it isn't another card's" with scenarios {
  with_tool(() => {
    expect run_command("key -l easy").exit_code == 2
    expect run_command("key -n 7").exit_code == 2
  })
}

test "saving replaces a file of the same name" with scenarios {
  with_tool(() => {
    expect run_command("key -l easy -n 7 -o page.svg") == CommandResult {}
    expect run_command("card -l easy -n 7 -o page.svg") == CommandResult {}
    expect read_file("page.svg") == card_picture.draw(card_of(:easy, 7))
  })
}
