// These tests run the real main on a simulated machine.
import server/scenarios { CommandResult, read_file, run_command, write_file }

fn with_tool(scene: fn()) { scenarios.run(main, autostart: false, scene) }

test "a card is printed, or saved" with scenarios {
  with_tool(() => {
    svg = card_picture.draw(maker.make(:easy, 7))
    expect run_command("card --level easy --number 7") == CommandResult { stdout: svg }
    expect run_command("card -l easy -n 7 -o card.svg") == CommandResult {}
    expect read_file("card.svg") == svg
  })
}

test "a random card shows the number that makes it again" with scenarios {
  with_tool(() => {
    svg = run_command("card").stdout
    after_level = svg.cut_text("Medium card ").1 else panic("the card has no title")
    expect run_command("card -n {after_level.cut('<').0}") == CommandResult { stdout: svg }
  })
}

test "without a number, runs don't all give the same cards" with scenarios {
  arguments = each("card -l easy", "pack class -l easy")
  with_tool(() => {
    outputs = List.filled_by(4, _ => run_command(arguments).stdout)
    expect Set.of(outputs).size > 1
  })
}

test "a key is printed, or saved" with scenarios {
  with_tool(() => {
    svg = key_picture.draw(maker.make(:easy, 7))
    expect run_command("key --level easy --number 7") == CommandResult { stdout: svg }
    expect run_command("key -l easy -n 7 -o key.svg") == CommandResult {}
    expect read_file("key.svg") == svg
  })
}

test "a key needs both the level and the number, so that it isn't another card's" with scenarios {
  with_tool(() => {
    expect run_command("key -l easy").exit_code == 2
    expect run_command("key -n 7").exit_code == 2
  })
}

test "a pack has its sheets, and a key for each card" with scenarios {
  with_tool(() => {
    expect run_command("pack class -l easy -n 3 --sheets 2")
      == CommandResult { stdout: "Saved easy cards 3 to 10, and their keys.\n" }

    cards = List.filled_by(8, at => maker.make(:easy, 3 + at))
    expect read_file("class/easy-cards-3-6.svg") == card_picture.draw_sheet(cards[..4])
    expect read_file("class/easy-cards-7-10.svg") == card_picture.draw_sheet(cards[4..])
    for card in cards {
      expect read_file("class/easy-key-{card.number}.svg") == key_picture.draw(card)
    }
  })
}

test "a pack may end at the largest number, but not pass it" with scenarios {
  with_tool(() => {
    refused = CommandResult {
      exit_code: 2,
      stderr: "beans: the last card's number would be too large\n",
    }

    expect run_command("pack class -l easy -n {Int.max_value() - 3}").exit_code == 0
    expect run_command("pack class -n {Int.max_value() - 2}") == refused
    expect run_command("pack class --sheets {Int.max_value()}") == refused
    expect run_command("pack class --sheets 0").exit_code == 2
  })
}

test "a pack that can't be saved says so" with scenarios {
  with_tool(() => {
    write_file("class", "a register")
    failed = run_command("pack class")
    expect failed.exit_code == 1 and failed.stdout == "" and failed.stderr.contains("class")
    expect read_file("class") == "a register"
  })
}

test "a pack that stops partway leaves no card without its key" with scenarios {
  blocked = each(5..=8)
  with_tool(() => {
    // A folder with the key's name makes its save fail.
    expect run_command("pack class/easy-key-{blocked}.svg -l easy").exit_code == 0
    expect run_command("pack class -l easy -n 1 --sheets 2").exit_code == 1
    expect read_file("class/easy-cards-1-4.svg") is not none
    expect read_file("class/easy-cards-5-8.svg") is none
  })
}

test "saving replaces a file of the same name" with scenarios {
  with_tool(() => {
    expect run_command("key -l easy -n 7 -o page.svg") == CommandResult {}
    expect run_command("card -l easy -n 7 -o page.svg") == CommandResult {}
    expect read_file("page.svg") == card_picture.draw(maker.make(:easy, 7))
  })
}

test "a wrong command line is refused" with scenarios {
  arguments =
    each("card -n 0", "card -n x", "card -n 9223372036854775808", "card -l tricky", "soup")
  with_tool(() => {
    refused = run_command(arguments)
    expect refused.exit_code == 2 and refused.stdout == ""
  })
}
