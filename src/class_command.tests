// What `class` lists, with and without head starts, and what it refuses.
import server/scenarios { run_command }
import ./main { listing, refusal, with_tool }

test "a class set passes over a repeated row" with scenarios {
  with_tool(() => {
    expect run_command("class set --easy 8 --number 1") == listing([
      "easy 1: striped spotted black",
      "easy 2: plain black spotted",
      "easy 3: striped spotted plain",
      "easy 4: black plain plain",
      "easy 5: black plain striped",
      "easy 6: spotted plain black",
      "easy 8: spotted black plain",
      "easy 9: plain plain black",
    ])
  })
}

test "a class set goes from easy to hard" with scenarios {
  with_tool(() => {
    expect run_command("class set --hard 2 --easy 1 --medium 2 --number 5") == listing([
      "easy 5: black plain striped",
      "medium 5: black plain spotted striped",
      "medium 6: black spotted plain black",
      "hard 5: half starred striped spotted",
      "hard 6: striped black striped plain",
    ])
  })
}

test "a class set's hard cards avoid its medium cards' rows" with scenarios {
  with_tool(() => {
    expect run_command("class set --medium 9 --hard 2 --number 98") == listing([
      "medium 98: plain black spotted spotted",
      "medium 99: striped striped striped spotted",
      "medium 100: striped black striped spotted",
      "medium 101: black plain striped spotted",
      "medium 102: striped spotted spotted spotted",
      "medium 103: striped spotted plain striped",
      "medium 104: spotted striped black spotted",
      "medium 105: striped striped black striped",
      "medium 106: striped striped plain spotted",
      "hard 99: spotted striped starred starred",
      "hard 100: spotted striped black striped",
    ])
  })
}

test "without a number, a class set's levels start at the same one" with scenarios {
  with_tool(() => {
    picked = run_command("class set --easy 2 --medium 2")
    first = picked.stdout.cut(':').0.trim_prefix("easy ")
    expect run_command("class set --easy 2 --medium 2 -n {first}") == picked
  })
}

test "a class set's list names each head start" with scenarios {
  with_tool(() => {
    expect run_command("class set --easy 3 --number 1 --head-start") == listing([
      "easy 1: striped spotted black (cup 1 isn't plain)",
      "easy 2: plain black spotted (cup 1 isn't black)",
      "easy 3: striped spotted plain (cup 1 isn't plain)",
    ])
    expect run_command("class set --head-start --easy 2 --medium 3 --hard 3 -n 152") == listing([
      "easy 152: plain plain spotted (cup 1 isn't black)",
      "easy 153: plain spotted striped (cup 1 isn't black)",
      "medium 152: striped black striped striped (cup 1 isn't plain)",
      "medium 153: spotted black black striped (cup 1 isn't plain)",
      "medium 154: striped spotted black spotted (cup 1 isn't plain)",
      "hard 152: starred half starred black (cup 1 isn't plain)",
      "hard 153: striped black half starred (cup 1 isn't plain)",
      "hard 154: plain plain half spotted (cup 1 isn't black)",
    ])
  })
}

test "a class set with head starts passes over a repeated row" with scenarios {
  with_tool(() => {
    expect run_command("class set --easy 2 --number 246 --head-start") == listing([
      "easy 246: striped striped plain (cup 1 isn't plain)",
      "easy 248: plain black black (cup 1 isn't black)",
    ])
  })
}

test "a head start is another bean, or none, where the first would make a clue needless"
    with scenarios {
  with_tool(() => {
    expect run_command("class set --easy 1 -n 231 --head-start")
      == listing(["easy 231: black plain spotted (cup 2 isn't black)"])
    expect run_command("class set --easy 1 -n 10785 --head-start")
      == run_command("class set --easy 1 -n 10785")
    expect run_command("class set --easy 3 --number 10784 --head-start") == listing([
      "easy 10784: black striped black (cup 1 isn't striped)",
      "easy 10785: striped spotted black",
      "easy 10786: black striped spotted (cup 1 isn't striped)",
    ])
  })
}

test "a class set with a wrong command line is refused" with scenarios {
  arguments = each(
    "",
    "--easy 0",
    "--head-start",
    "--easy 40 --medium 41 --hard 40 --number 1",
    "--hard 121",
    "--easy -1 --medium 2",
    "--easy {Int.max_value()} --medium {Int.max_value()} --hard 3",
    "--easy 1 -n 0",
    "--easy 2 -n {Int.max_value()}",
    "--easy 1 --medium 2 -n {Int.max_value()}",
  )

  with_tool(() => { _ = refusal(arguments, 2) })
}
