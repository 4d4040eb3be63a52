import server/scenarios { CommandResult, read_file, run_command, write_file }
import ./helpers { card_of }
import ./main { block_save, with_tool }

test "a pack has its sheets, and a key for each card" with scenarios {
  with_tool(() => {
    expect run_command("pack sheets -l easy -n 3 --sheets 2")
      == CommandResult { stdout: "Saved easy cards 3 to 10, and their keys.\n" }

    cards = List.filled_by(8, at => card_of(:easy, 3 + at))
    expect read_file("sheets/easy-cards-3-6.svg") == card_picture.draw_sheet(cards[..4])
    expect read_file("sheets/easy-cards-7-10.svg") == card_picture.draw_sheet(cards[4..])
    for card in cards {
      expect read_file("sheets/easy-key-{card.number}.svg") == key_picture.draw(card)
    }
  })
}

test "a pack has medium cards unless it's told otherwise" with scenarios {
  with_tool(() => {
    expect run_command("pack sheets --number 3 --sheets 2")
      == CommandResult { stdout: "Saved medium cards 3 to 10, and their keys.\n" }
  })
}

test "a pack may end at the largest number, but not pass it" with scenarios {
  with_tool(() => {
    refused = CommandResult {
      exit_code: 2,
      stderr: "beans: the last card's number would be too large\n",
    }

    expect run_command("pack sheets -l easy -n {Int.max_value() - 3}").exit_code == 0
    expect run_command("pack sheets -n {Int.max_value() - 2}") == refused
    expect run_command("pack sheets --sheets {Int.max_value()}") == refused
    expect run_command("pack sheets --sheets 0").exit_code == 2
  })
}

test "a pack that can't be saved says so" with scenarios {
  with_tool(() => {
    write_file("sheets", "a register")
    failed = run_command("pack sheets")
    expect failed.exit_code == 1 and failed.stdout == "" and failed.stderr.contains("sheets")
    expect read_file("sheets") == "a register"
  })
}

test "a pack that stops partway leaves no card without its key" with scenarios {
  blocked = each(5..=8)
  with_tool(() => {
    block_save("sheets/easy-key-{blocked}.svg")
    expect run_command("pack sheets -l easy -n 1 --sheets 2").exit_code == 1
    expect read_file("sheets/easy-cards-1-4.svg") is not none
    expect read_file("sheets/easy-cards-5-8.svg") is none
  })
}
