// These tests run the real main on a simulated machine.
import file_details
import server/scenarios { CommandResult, main_host, read_file, run_command, write_file }
import ./answer_sheet
import ./helpers { card_of }

fn with_tool(scene: fn()) { scenarios.run(main, autostart: false, scene) }

// Puts a folder where the file would go, so that its save fails.
fn block_save(path: Str) { write_file("{path}/note.txt", "in the way") }

test "a card is printed, or saved" with scenarios {
  with_tool(() => {
    svg = card_picture.draw(card_of(:easy, 7))
    expect run_command("card --level easy --number 7") == CommandResult { stdout: svg }
    expect run_command("card -l easy -n 7 -o card.svg") == CommandResult {}
    expect read_file("card.svg") == svg
  })
}

test "a card with a head start is printed, or saved" with scenarios {
  with_tool(() => {
    svg = card_picture.draw(card_of(:hard, 2).with_head_start())
    expect run_command("card --level hard --number 2 --head-start --out card.svg")
      == CommandResult {}
    expect read_file("card.svg") == svg
    expect run_command("card --head-start -l hard -n 2") == CommandResult { stdout: svg }
  })
}

test "keys and packs take no head start" with scenarios {
  command = each("key", "pack sheets")
  with_tool(() => {
    refused = run_command("{command} --level easy --number 1 --head-start")
    expect refused.exit_code == 2 and refused.stdout == ""
  })
}

test "a random card shows the number that makes it again" with scenarios {
  with_tool(() => {
    svg = run_command("card").stdout
    after_level = svg.cut_text("Medium card ").1 else panic("the card has no title")
    expect run_command("card -n {after_level.cut('<').0}") == CommandResult { stdout: svg }
  })
}

test "without a number, runs don't all give the same cards" with scenarios {
  arguments = each("card -l easy", "pack sheets -l easy", "class set --easy 1")
  with_tool(() => {
    outputs = List.filled_by(4, _ => run_command(arguments).stdout)
    expect Set.of(outputs).size > 1
  })
}

test "a key is printed, or saved" with scenarios {
  with_tool(() => {
    svg = key_picture.draw(card_of(:easy, 7))
    expect run_command("key --level easy --number 7") == CommandResult { stdout: svg }
    expect run_command("key -l easy -n 7 -o key.svg") == CommandResult {}
    expect read_file("key.svg") == svg
  })
}

test "a key needs both the level and the number, so that it isn't another card's" with scenarios {
  with_tool(() => {
    expect run_command("key -l easy").exit_code == 2
    expect run_command("key -n 7").exit_code == 2
  })
}

test "a pack has its sheets, and a key for each card" with scenarios {
  with_tool(() => {
    expect run_command("pack sheets -l easy -n 3 --sheets 2")
      == CommandResult { stdout: "Saved easy cards 3 to 10, and their keys.\n" }

    cards = List.filled_by(8, at => card_of(:easy, 3 + at))
    expect read_file("sheets/easy-cards-3-6.svg") == card_picture.draw_sheet(cards[..4])
    expect read_file("sheets/easy-cards-7-10.svg") == card_picture.draw_sheet(cards[4..])
    for card in cards {
      expect read_file("sheets/easy-key-{card.number}.svg") == key_picture.draw(card)
    }
  })
}

test "a pack has medium cards unless it's told otherwise" with scenarios {
  with_tool(() => {
    expect run_command("pack sheets --number 3 --sheets 2")
      == CommandResult { stdout: "Saved medium cards 3 to 10, and their keys.\n" }
  })
}

test "a pack may end at the largest number, but not pass it" with scenarios {
  with_tool(() => {
    refused = CommandResult {
      exit_code: 2,
      stderr: "beans: the last card's number would be too large\n",
    }

    expect run_command("pack sheets -l easy -n {Int.max_value() - 3}").exit_code == 0
    expect run_command("pack sheets -n {Int.max_value() - 2}") == refused
    expect run_command("pack sheets --sheets {Int.max_value()}") == refused
    expect run_command("pack sheets --sheets 0").exit_code == 2
  })
}

test "a pack that can't be saved says so" with scenarios {
  with_tool(() => {
    write_file("sheets", "a register")
    failed = run_command("pack sheets")
    expect failed.exit_code == 1 and failed.stdout == "" and failed.stderr.contains("sheets")
    expect read_file("sheets") == "a register"
  })
}

test "a pack that stops partway leaves no card without its key" with scenarios {
  blocked = each(5..=8)
  with_tool(() => {
    block_save("sheets/easy-key-{blocked}.svg")
    expect run_command("pack sheets -l easy -n 1 --sheets 2").exit_code == 1
    expect read_file("sheets/easy-cards-1-4.svg") is not none
    expect read_file("sheets/easy-cards-5-8.svg") is none
  })
}

test "saving replaces a file of the same name" with scenarios {
  with_tool(() => {
    expect run_command("key -l easy -n 7 -o page.svg") == CommandResult {}
    expect run_command("card -l easy -n 7 -o page.svg") == CommandResult {}
    expect read_file("page.svg") == card_picture.draw(card_of(:easy, 7))
  })
}

test "a wrong command line is refused" with scenarios {
  arguments = each(
    "card -n 0",
    "card -n x",
    "card -n 9223372036854775808",
    "card -l tricky",
    "card -l Easy",
    "soup",
  )
  with_tool(() => {
    refused = run_command(arguments)
    expect refused.exit_code == 2 and refused.stdout == ""
  })
}

fn listing(lines: [Text]) -> CommandResult { CommandResult { stdout: "{lines.join("\n")}\n" } }

test "a class set passes over a repeated row" with scenarios {
  with_tool(() => {
    expect run_command("class set --easy 8 --number 1") == listing([
      "easy 1: striped spotted black",
      "easy 2: plain black spotted",
      "easy 3: striped spotted plain",
      "easy 4: black plain plain",
      "easy 5: black plain striped",
      "easy 6: spotted plain black",
      "easy 8: spotted black plain",
      "easy 9: plain plain black",
    ])
  })
}

test "a class set goes from easy to hard" with scenarios {
  with_tool(() => {
    expect run_command("class set --hard 2 --easy 1 --medium 2 --number 5") == listing([
      "easy 5: black plain striped",
      "medium 5: black plain spotted striped",
      "medium 6: black spotted plain black",
      "hard 5: half starred striped spotted",
      "hard 6: striped black striped plain",
    ])
  })
}

test "a class set's hard cards avoid its medium cards' rows" with scenarios {
  with_tool(() => {
    expect run_command("class set --medium 9 --hard 2 --number 98") == listing([
      "medium 98: plain black spotted spotted",
      "medium 99: striped striped striped spotted",
      "medium 100: striped black striped spotted",
      "medium 101: black plain striped spotted",
      "medium 102: striped spotted spotted spotted",
      "medium 103: striped spotted plain striped",
      "medium 104: spotted striped black spotted",
      "medium 105: striped striped black striped",
      "medium 106: striped striped plain spotted",
      "hard 99: spotted striped starred starred",
      "hard 100: spotted striped black striped",
    ])
  })
}

test "a class set avoids the used cards' rows, and leaves their file alone" with scenarios {
  with_tool(() => {
    used = "easy 1: striped spotted black\neasy 2: plain black spotted\neasy 3: striped spotted plain\n\r\n  easy   5 \r\neasy 2"
    write_file("used.txt", used)
    expect run_command("class set --easy 4 --medium 0 --number 1 --used used.txt") == listing([
      "easy 4: black plain plain",
      "easy 6: spotted plain black",
      "easy 8: spotted black plain",
      "easy 9: plain plain black",
    ])
    expect read_file("used.txt") == used
  })
}

test "a used card's row comes from its level and number, and counts for other levels"
    with scenarios {
  with_tool(() => {
    used = "hard 24: plain striped black spotted\n"
    write_file("used.txt", used)
    expect run_command("class set --medium 2 --number 11 --used used.txt") == listing([
      "medium 12: plain striped black spotted",
      "medium 13: striped striped spotted striped",
    ])
    expect read_file("used.txt") == used
  })
}

test "a class set avoids the cards in both of two used files" with scenarios {
  with_tool(() => {
    write_file("w1.txt", "easy 1: striped spotted black\neasy 2: plain black spotted\n")
    write_file("w2.txt", "easy 3: striped spotted plain\neasy 4: black plain plain\n")
    expect run_command("class set --easy 2 --number 1 --used w1.txt --used w2.txt")
      == listing(["easy 5: black plain striped", "easy 6: spotted plain black"])
  })
}

test "a lone carriage return ends a used file's line" with scenarios {
  with_tool(() => {
    write_file(
      "used.txt",
      "easy 1: striped spotted black\reasy 2: plain black spotted\reasy 3: too hard, took 10 minutes\r",
    )
    expect run_command("class set --easy 3 --number 1 --used used.txt") == listing([
      "easy 4: black plain plain",
      "easy 5: black plain striped",
      "easy 6: spotted plain black",
    ])
  })
}

test "a used file may name cards as they're printed, and be joined from two" with scenarios {
  with_tool(() => {
    write_file(
      "used.txt",
      "\u{feff}Easy card 1\r\nEasy 2\r\n\u{feff}MEDIUM  CARD\t1: lost\r\nhard card 1\r\n",
    )
    expect run_command("class set --easy 2 --medium 1 --hard 1 --number 1 --used used.txt")
      == listing([
        "easy 3: striped spotted plain",
        "easy 4: black plain plain",
        "medium 2: striped plain striped spotted",
        "hard 2: plain striped striped half",
      ])
  })
}

test "a class set saves its cards and answers, over any older ones" with scenarios {
  with_tool(() => {
    expect run_command("class new/set --easy 9").exit_code == 0
    expect run_command("class new/set --easy 3 --medium 2 -n 6").exit_code == 0

    cards = [(Level.easy, 6), (:easy, 7), (:easy, 8), (:medium, 6), (:medium, 7)].map(
      ((level, number)) => card_of(level, number)
    )
    expect read_file("new/set/cards.html") == card_picture.draw_sheets(cards)
    expect read_file("new/set/answers.html") == answer_sheet.draw(cards)
  })
}

test "without a number, a class set's levels start at the same one" with scenarios {
  with_tool(() => {
    picked = run_command("class set --easy 2 --medium 2")
    first = picked.stdout.cut(':').0.trim_prefix("easy ")
    expect run_command("class set --easy 2 --medium 2 -n {first}") == picked
  })
}

test "a class set's list names each head start" with scenarios {
  with_tool(() => {
    expect run_command("class set --easy 3 --number 1 --head-start") == listing([
      "easy 1: striped spotted black (cup 1 isn't plain)",
      "easy 2: plain black spotted (cup 1 isn't black)",
      "easy 3: striped spotted plain (cup 1 isn't plain)",
    ])
    expect run_command("class set --head-start --easy 2 --medium 3 --hard 3 -n 152") == listing([
      "easy 152: plain plain spotted (cup 1 isn't black)",
      "easy 153: plain spotted striped (cup 1 isn't black)",
      "medium 152: striped black striped striped (cup 1 isn't plain)",
      "medium 153: spotted black black striped (cup 1 isn't plain)",
      "medium 154: striped spotted black spotted (cup 1 isn't plain)",
      "hard 152: starred half starred black (cup 1 isn't plain)",
      "hard 153: striped black half starred (cup 1 isn't plain)",
      "hard 154: plain plain half spotted (cup 1 isn't black)",
    ])
  })
}

test "a class set with head starts passes over a repeated row" with scenarios {
  with_tool(() => {
    expect run_command("class set --easy 2 --number 246 --head-start") == listing([
      "easy 246: striped striped plain (cup 1 isn't plain)",
      "easy 248: plain black black (cup 1 isn't black)",
    ])
  })
}

test "a list with head starts works as a used file" with scenarios {
  with_tool(() => {
    write_file(
      "used.txt",
      "easy 1: striped spotted black (cup 1 isn't plain)\neasy 2: plain black spotted (cup 1 isn't black)\n",
    )
    expect run_command("class set --easy 1 --number 7 --used used.txt --head-start")
      == listing(["easy 8: spotted black plain (cup 1 isn't plain)"])
    expect run_command("class set --easy 2 --number 1 --used used.txt")
      == listing(["easy 3: striped spotted plain", "easy 4: black plain plain"])
  })
}

test "a head start is another bean, or none, where the first would make a clue needless"
    with scenarios {
  with_tool(() => {
    expect run_command("class set --easy 1 -n 231 --head-start")
      == listing(["easy 231: black plain spotted (cup 2 isn't black)"])
    expect run_command("class set --easy 1 -n 10785 --head-start")
      == run_command("class set --easy 1 -n 10785")
    expect run_command("class set --easy 3 --number 10784 --head-start") == listing([
      "easy 10784: black striped black (cup 1 isn't striped)",
      "easy 10785: striped spotted black",
      "easy 10786: black striped spotted (cup 1 isn't striped)",
    ])
  })
}

test "head starts go on a class set's cards, and leave its answer sheet as it was" with scenarios {
  with_tool(() => {
    expect run_command("class set --easy 1 --medium 1 -n 13 --head-start").exit_code == 0

    cards = [card_of(:easy, 13), card_of(:medium, 13)]
    expect read_file("set/cards.html")
      == card_picture.draw_sheets(cards.map(card => card.with_head_start()))
    expect read_file("set/answers.html") == answer_sheet.draw(cards)
  })
}

// Returns the message, once it has checked that nothing else came of the command.
fn refusal(arguments: Str, exit_code: Int) -> Text {
  refused = run_command("class set {arguments}")
  expect refused.exit_code == exit_code and refused.stdout == "" and refused.stderr != ""

  // This save would fail if there were a folder of that name.
  expect run_command("card -l easy -o set") == CommandResult {}
  refused.stderr
}

test "a class set with a wrong command line is refused" with scenarios {
  arguments = each(
    "",
    "--easy 0",
    "--head-start",
    "--easy 40 --medium 41 --hard 40 --number 1",
    "--hard 121",
    "--easy -1 --medium 2",
    "--easy {Int.max_value()} --medium {Int.max_value()} --hard 3",
    "--easy 1 -n 0",
    "--easy 2 -n {Int.max_value()}",
    "--easy 1 --medium 2 -n {Int.max_value()}",
  )

  with_tool(() => { _ = refusal(arguments, 2) })
}

test "a class set with too few rows left says how many cards the level could give" with scenarios {
  with_tool(() => {
    write_file("used.txt", "easy 1\neasy 7\neasy 2\n")
    expect refusal("--easy 59 --number 1 --used used.txt", 1)
      == "beans: too few rows are left: easy can still give 58\n"
  })
}

test "a class set names the first wrong line of its used file" with scenarios {
  with_tool(() => {
    write_file("used.txt", "easy 1\n\nmedium 0\ntricky 4\n")
    expect refusal("--easy 4 --number 1 --used used.txt", 1)
      == "beans: line 3 of the used file \"used.txt\" isn't a level and a number\n"
  })
}

test "a wrong line is named by its file, and its place in that file" with scenarios {
  with_tool(() => {
    write_file("w1.txt", "easy 1: striped spotted black\neasy 2: plain black spotted\n")
    write_file("w2.txt", "easy 3\ntricky 4\n")
    write_file("w3.txt", "easy\n")
    expect refusal("--easy 2 --number 1 --used w1.txt --used w2.txt --used w3.txt", 1)
      == "beans: line 2 of the used file \"w2.txt\" isn't a level and a number\n"
  })
}

test "a wrong line's message has its file's name as it was typed" with scenarios {
  name = each("week 1.txt", `a"b\c`)
  with_tool(() => {
    write_file(name, "soup\n")
    expect refusal("--easy 1 --used '{name}'", 1)
      == "beans: line 1 of the used file \"{name}\" isn't a level and a number\n"
  })
}

test "a note may name its own line's card, or a number that no card has" with scenarios {
  with_tool(() => {
    write_file("used.txt", "hard 4: too hard 4 me\neasy 1: easy 0 mistakes\n")
    expect run_command("class set --hard 2 --number 4 --used used.txt")
      == listing(["hard 5: half starred striped spotted", "hard 6: striped black striped plain"])
  })
}

test "a line that names two cards is refused, as they're listed or printed" with scenarios {
  (used, line_number) = each(
    (
      "easy 5\r\neasy 1: striped spotted blackeasy 2: plain black spotted\neasy 3: striped spotted plain\n",
      2,
    ),
    ("easy 3\r\reasy 1: striped spotted black (cup 1 isn't plain)Easy card 2\r", 3),
  )

  with_tool(() => {
    write_file("used.txt", used)
    expect refusal("--easy 2 --number 1 --used used.txt", 1)
      == "beans: line {line_number} of the used file \"used.txt\" names two cards\n"
  })
}

test "a class set whose used file is missing is refused" with scenarios {
  with_tool(() => {
    expect refusal("--easy 4 --used lost.txt", 1).contains("lost.txt")
  })
}

test "a missing used file is reported before the next one's wrong line" with scenarios {
  with_tool(() => {
    write_file("w2.txt", "tricky 4\n")
    expect refusal("--easy 61 --number 1 --used lost.txt --used w2.txt", 1)
      == "beans: \"lost.txt\": no such file or folder\n"
  })
}

test "a used file's wrong line is reported before the set's being saved over it" with scenarios {
  with_tool(() => {
    write_file("set/cards.html", "easy 1\ntricky 4\n")
    expect run_command("class set --easy 1 --number 1 --used set/cards.html") == CommandResult {
      exit_code: 1,
      stderr: "beans: line 2 of the used file \"set/cards.html\" isn't a level and a number\n",
    }
  })
}

test "a class set isn't saved over its used file, alone or the first of two" with scenarios {
  (name, other) = each(("cards.html", "answers.html"), ("answers.html", "cards.html"))
  arguments = each("--used ./set/{name}", "--number 1 --used set/{name} --used w2.txt")
  with_tool(() => {
    write_file("set/{name}", "easy 1\n")
    write_file("w2.txt", "easy 3: striped spotted plain\neasy 4: black plain plain\n")
    expect run_command("class set --easy 1 {arguments}") == CommandResult {
      exit_code: 2,
      stderr: "beans: saving the set would replace the used file\n",
    }

    expect read_file("set/{name}") == "easy 1\n" and read_file("set/{other}") is none
  })
}

// These are few, so that files often name the cards that a set would begin with.
type EarlyNumber = Int where 1 <= it <= 6
type EarlyNumbers = List<EarlyNumber> where it.size <= 4
type Flaw = missing | wrong_last_line | is_answers_page | is_cards_page
data UsedFile { numbers: EarlyNumbers, flaw: Flaw? }
type UsedFiles = List<UsedFile> where it.size <= 4

test "every used file counts, none is changed, and the first fault is reported" (files: UsedFiles)
    with scenarios {
  with_tool(() => {
    var command = "class set --easy 2 -n 1", written = Map<Text, Text>()
    var used = List<CardName>(), refusals = List<CommandResult>()
    for at, file in files {
      var path = "week{at}.txt", text = file.numbers.map(number => "easy {number}\n").join("")
      if file.flaw is some(flaw) {
        (exit_code, message) = match flaw {
          :missing => (1, "\"{path}\": no such file or folder")
          :wrong_last_line => {
            text.add("soup\n")
            line = file.numbers.size + 1
            (1, "line {line} of the used file \"{path}\" isn't a level and a number")
          }
          :is_answers_page | :is_cards_page => {
            path = if flaw == :is_cards_page { "set/cards.html" } else { "set/answers.html" }
            (2, "saving the set would replace the used file")
          }
        }

        refusals.push(CommandResult { exit_code, stderr: "beans: {message}\n" })
      }

      if file.flaw != :missing { written[path] = text }
      used.append(file.numbers.map(number => CardName { level: :easy, number }))
      command.add(" --used {path}")
    }

    for path, text in written { write_file(path, text) }
    cards = class_set.make(Counts { easy: 2, medium: 0, hard: 0 }, 1, used)
    expect run_command(command) == (refusals.first() else listing(cards.map(list_line)))
    for path, text in written { expect read_file(path) == text }
  })
}

test "any other option that's repeated takes its last value" with scenarios {
  with_tool(() => {
    expect run_command("class set --easy 3 -n 1 --easy 1 --number 2")
      == listing(["easy 2: plain black spotted"])
    expect run_command("key -l hard -l easy -n 1 -n 7") == run_command("key -l easy -n 7")
  })
}

test "a class set that can't be saved prints no list, and leaves no card without its answer"
    with scenarios {
  blocked = each("answers.html", "cards.html")
  with_tool(() => {
    block_save("set/{blocked}")
    failed = run_command("class set --easy 4")
    expect failed.exit_code == 1 and failed.stdout == "" and failed.stderr.contains(blocked)
    expect read_file("set/cards.html") is none and read_file("set/answers.html") is none
  })
}

data Pages { cards: Text?, answers: Text? }

// Unlike read_file, this follows a link, as a browser would.
fn page_at(path: Path) -> Text? {
  main_host().run_function(() => if io.stat(path) is not none { io.read_text(path) } else { none })
}

fn saved_pages(folder: Path) -> Pages {
  Pages { cards: page_at("{folder}/cards.html"), answers: page_at("{folder}/answers.html") }
}

test "a class set whose cards are too large to save leaves no old cards beside its answers"
    with scenarios {
  with_tool(() => {
    expect run_command("class f --easy 2 -n 1").exit_code == 0
    before = saved_pages("f")

    main_host().edit_disk(disk => { disk.max_file_size = 8192 })
    failed = run_command("class f --easy 2 -n 30")
    expect failed.exit_code == 1 and failed.stdout == ""
    after = saved_pages("f")
    expect after.cards is none or after == before
  })
}

fn link_cards_page() {
  main_host().run_function(() => {
    io.rename("f/cards.html", "f/monday.html")
    file_details.make_symlink("monday.html", "f/cards.html")
  })
}

test "whatever fails, a folder's cards are never beside another set's answers" with scenarios {
  is_linked = each(false, true)
  with_tool(() => {
    expect run_command("class f --easy 1 -n 1").exit_code == 0
    if is_linked { link_cards_page() }
    whole = run_command("class whole --easy 1 -n 30")
    (old_set, new_set) = (saved_pages("f"), saved_pages("whole"))

    // This tries a failing disk, a kill and a power loss at each step.
    outcome = simulate(() => run_command("class f --easy 1 -n 30"))
    left = saved_pages("f")
    match outcome.exit_code {
      0 => expect outcome == whole and left == new_set
      1 => expect outcome.stdout == "" and (left.cards is none or left == old_set)
      else => expect left.cards is none or left == old_set or left == new_set
    }

    expect run_command("class f --easy 1 -n 30") == whole and saved_pages("f") == new_set
  })
}

test "a new set keeps the link and the permissions that cards.html had" with scenarios {
  with_tool(() => {
    expect run_command("class f --easy 1 -n 1").exit_code == 0
    link_cards_page()
    main_host().run_function(() => file_details.chmod("f/monday.html", 0o600))

    expect run_command("class f --easy 1 -n 30").exit_code == 0
    expect read_file("f/monday.html") == card_picture.draw_sheets([card_of(:easy, 30)])
    expect main_host().run_function(() => file_details.metadata("f/cards.html", true)?.mode)
      == 0o600
  })
}

test "a set whose cards.html is read-only is left as it was" with scenarios {
  with_tool(() => {
    expect run_command("class f --easy 1 -n 1").exit_code == 0
    main_host().run_function(() => file_details.chmod("f/cards.html", 0o444))
    before = saved_pages("f")

    expect run_command("class f --easy 1 -n 30").exit_code == 1 and saved_pages("f") == before
  })
}
