// What `class` does with `--used`: first the cards that it avoids, and then the files that it
// refuses.
import server/scenarios { CommandResult, read_file, run_command, write_file }
import ./card_names { CardName }
import ./class_list { list_line }
import ./class_set { Counts }
import ./main { listing, refusal, with_tool }

test "a class set avoids the used cards' rows, and leaves their file alone" with scenarios {
  with_tool(() => {
    used = "easy 1: striped spotted black\neasy 2: plain black spotted\neasy 3: striped spotted plain\n\r\n  easy   5 \r\neasy 2"
    write_file("used.txt", used)
    expect run_command("class set --easy 4 --medium 0 --number 1 --used used.txt") == listing([
      "easy 4: black plain plain",
      "easy 6: spotted plain black",
      "easy 8: spotted black plain",
      "easy 9: plain plain black",
    ])
    expect read_file("used.txt") == used
  })
}

test "a used card's row comes from its level and number, and counts for other levels"
    with scenarios {
  with_tool(() => {
    used = "hard 24: plain striped black spotted\n"
    write_file("used.txt", used)
    expect run_command("class set --medium 2 --number 11 --used used.txt") == listing([
      "medium 12: plain striped black spotted",
      "medium 13: striped striped spotted striped",
    ])
    expect read_file("used.txt") == used
  })
}

test "a class set avoids the cards in both of two used files" with scenarios {
  with_tool(() => {
    write_file("w1.txt", "easy 1: striped spotted black\neasy 2: plain black spotted\n")
    write_file("w2.txt", "easy 3: striped spotted plain\neasy 4: black plain plain\n")
    expect run_command("class set --easy 2 --number 1 --used w1.txt --used w2.txt")
      == listing(["easy 5: black plain striped", "easy 6: spotted plain black"])
  })
}

test "a list with head starts works as a used file" with scenarios {
  with_tool(() => {
    write_file(
      "used.txt",
      "easy 1: striped spotted black (cup 1 isn't plain)\neasy 2: plain black spotted (cup 1 isn't black)\n",
    )
    expect run_command("class set --easy 1 --number 7 --used used.txt --head-start")
      == listing(["easy 8: spotted black plain (cup 1 isn't plain)"])
    expect run_command("class set --easy 2 --number 1 --used used.txt")
      == listing(["easy 3: striped spotted plain", "easy 4: black plain plain"])
  })
}

test "a lone carriage return ends a used file's line" with scenarios {
  with_tool(() => {
    write_file(
      "used.txt",
      "easy 1: striped spotted black\reasy 2: plain black spotted\reasy 3: too hard, took 10 minutes\r",
    )
    expect run_command("class set --easy 3 --number 1 --used used.txt") == listing([
      "easy 4: black plain plain",
      "easy 5: black plain striped",
      "easy 6: spotted plain black",
    ])
  })
}

test "a used file may name cards as they're printed, and be joined from two" with scenarios {
  with_tool(() => {
    write_file(
      "used.txt",
      "\u{feff}Easy card 1\r\nEasy 2\r\n\u{feff}MEDIUM  CARD\t1: lost\r\nhard card 1\r\n",
    )
    expect run_command("class set --easy 2 --medium 1 --hard 1 --number 1 --used used.txt")
      == listing([
        "easy 3: striped spotted plain",
        "easy 4: black plain plain",
        "medium 2: striped plain striped spotted",
        "hard 2: plain striped striped half",
      ])
  })
}

test "a note may name its own line's card, or a number that no card has" with scenarios {
  with_tool(() => {
    write_file("used.txt", "hard 4: too hard 4 me\neasy 1: easy 0 mistakes\n")
    expect run_command("class set --hard 2 --number 4 --used used.txt")
      == listing(["hard 5: half starred striped spotted", "hard 6: striped black striped plain"])
  })
}

test "a class set with too few rows left says how many cards the level could give" with scenarios {
  with_tool(() => {
    write_file("used.txt", "easy 1\neasy 7\neasy 2\n")
    expect refusal("--easy 59 --number 1 --used used.txt", 1)
      == "beans: too few rows are left: easy can still give 58\n"
  })
}

test "a class set whose used file is missing is refused" with scenarios {
  with_tool(() => {
    expect refusal("--easy 4 --used lost.txt", 1).contains("lost.txt")
  })
}

test "a class set names the first wrong line of its used file" with scenarios {
  with_tool(() => {
    write_file("used.txt", "easy 1\n\nmedium 0\ntricky 4\n")
    expect refusal("--easy 4 --number 1 --used used.txt", 1)
      == "beans: line 3 of the used file \"used.txt\" isn't a level and a number\n"
  })
}

test "a wrong line is named by its file, and its place in that file" with scenarios {
  with_tool(() => {
    write_file("w1.txt", "easy 1: striped spotted black\neasy 2: plain black spotted\n")
    write_file("w2.txt", "easy 3\ntricky 4\n")
    write_file("w3.txt", "easy\n")
    expect refusal("--easy 2 --number 1 --used w1.txt --used w2.txt --used w3.txt", 1)
      == "beans: line 2 of the used file \"w2.txt\" isn't a level and a number\n"
  })
}

test "a wrong line's message has its file's name as it was typed" with scenarios {
  name = each("week 1.txt", `a"b\c`)
  with_tool(() => {
    write_file(name, "soup\n")
    expect refusal("--easy 1 --used '{name}'", 1)
      == "beans: line 1 of the used file \"{name}\" isn't a level and a number\n"
  })
}

test "a line that names two cards is refused, as they're listed or printed" with scenarios {
  (used, line_number) = each(
    (
      "easy 5\r\neasy 1: striped spotted blackeasy 2: plain black spotted\neasy 3: striped spotted plain\n",
      2,
    ),
    ("easy 3\r\reasy 1: striped spotted black (cup 1 isn't plain)Easy card 2\r", 3),
  )

  with_tool(() => {
    write_file("used.txt", used)
    expect refusal("--easy 2 --number 1 --used used.txt", 1)
      == "beans: line {line_number} of the used file \"used.txt\" names two cards\n"
  })
}

test "a class set isn't saved over its used file, alone or the first of two" with scenarios {
  (name, other) = each(("cards.html", "answers.html"), ("answers.html", "cards.html"))
  arguments = each("--used ./set/{name}", "--number 1 --used set/{name} --used w2.txt")
  with_tool(() => {
    write_file("set/{name}", "easy 1\n")
    write_file("w2.txt", "easy 3: striped spotted plain\neasy 4: black plain plain\n")
    expect run_command("class set --easy 1 {arguments}") == CommandResult {
      exit_code: 2,
      stderr: "beans: saving the set would replace the used file\n",
    }

    expect read_file("set/{name}") == "easy 1\n" and read_file("set/{other}") is none
  })
}

test "a missing used file is reported before the next one's wrong line" with scenarios {
  with_tool(() => {
    write_file("w2.txt", "tricky 4\n")
    expect refusal("--easy 61 --number 1 --used lost.txt --used w2.txt", 1)
      == "beans: \"lost.txt\": no such file or folder\n"
  })
}

test "a used file's wrong line is reported before the set's being saved over it" with scenarios {
  with_tool(() => {
    write_file("set/cards.html", "easy 1\ntricky 4\n")
    expect run_command("class set --easy 1 --number 1 --used set/cards.html") == CommandResult {
      exit_code: 1,
      stderr: "beans: line 2 of the used file \"set/cards.html\" isn't a level and a number\n",
    }
  })
}

// These are few, so that files often name the cards that a set would begin with.
type EarlyNumber = Int where 1 <= it <= 6
type EarlyNumbers = List<EarlyNumber> where it.size <= 4
type Flaw = missing | wrong_last_line | is_answers_page | is_cards_page
data UsedFile { numbers: EarlyNumbers, flaw: Flaw? }
type UsedFiles = List<UsedFile> where it.size <= 4

test "every used file counts, none is changed, and the first fault is reported" (files: UsedFiles)
    with scenarios {
  with_tool(() => {
    var command = "class set --easy 2 -n 1", written = Map<Text, Text>()
    var used = List<CardName>(), refusals = List<CommandResult>()
    for at, file in files {
      var path = "week{at}.txt", text = file.numbers.map(number => "easy {number}\n").join("")
      if file.flaw is some(flaw) {
        (exit_code, message) = match flaw {
          :missing => (1, "\"{path}\": no such file or folder")
          :wrong_last_line => {
            text.add("soup\n")
            line = file.numbers.size + 1
            (1, "line {line} of the used file \"{path}\" isn't a level and a number")
          }
          :is_answers_page | :is_cards_page => {
            path = if flaw == :is_cards_page { "set/cards.html" } else { "set/answers.html" }
            (2, "saving the set would replace the used file")
          }
        }

        refusals.push(CommandResult { exit_code, stderr: "beans: {message}\n" })
      }

      if file.flaw != :missing { written[path] = text }
      used.append(file.numbers.map(number => CardName { level: :easy, number }))
      command.add(" --used {path}")
    }

    for path, text in written { write_file(path, text) }
    cards = class_set.make(Counts { easy: 2, medium: 0, hard: 0 }, 1, used)
    expect run_command(command) == (refusals.first() else listing(cards.map(list_line)))
    for path, text in written { expect read_file(path) == text }
  })
}
