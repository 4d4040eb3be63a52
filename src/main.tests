// These tests run the real main on a simulated machine.
import server/scenarios { CommandResult, read_file, run_command }

fn with_tool(scene: fn()) { scenarios.run(main, autostart: false, scene) }

test "a card is printed, or saved" with scenarios {
  with_tool(() => {
    svg = card_picture.draw(maker.make(:easy, 7))
    expect run_command("card --level easy --number 7") == CommandResult { stdout: svg }
    expect run_command("card -l easy -n 7 -o card.svg") == CommandResult {}
    expect read_file("card.svg") == svg
  })
}

test "a random card shows the number that makes it again" with scenarios {
  with_tool(() => {
    svg = run_command("card").stdout
    after_level = svg.cut_text("Medium card ").1 else panic("the card has no title")
    expect run_command("card -n {after_level.cut('<').0}") == CommandResult { stdout: svg }
  })
}

test "a key is printed, or saved" with scenarios {
  with_tool(() => {
    svg = key_picture.draw(maker.make(:easy, 7))
    expect run_command("key --level easy --number 7") == CommandResult { stdout: svg }
    expect run_command("key -l easy -n 7 -o key.svg") == CommandResult {}
    expect read_file("key.svg") == svg
  })
}

test "a key needs both the level and the number, so that it isn't another card's" with scenarios {
  with_tool(() => {
    expect run_command("key -l easy").exit_code == 2
    expect run_command("key -n 7").exit_code == 2
  })
}

test "a wrong command line is refused" with scenarios {
  arguments =
    each("card -n 0", "card -n x", "card -n 9223372036854775808", "card -l tricky", "soup")
  with_tool(() => {
    refused = run_command(arguments)
    expect refused.exit_code == 2 and refused.stdout == ""
  })
}
