import server/scenarios { main_host, read_file, run_command }
import ./helpers { card_of }
import ./levels { Level }
import ./main { block_save, with_tool }

data Pages { cards: Text?, answers: Text? }

// Unlike read_file, this follows a link, as a browser would.
fn page_at(path: Path) -> Text? {
  main_host().run_function(() => if io.stat(path) is not none { io.read_text(path) } else { none })
}

fn saved_pages(folder: Path) -> Pages {
  Pages { cards: page_at("{folder}/cards.html"), answers: page_at("{folder}/answers.html") }
}

fn link_cards_page() {
  main_host().run_function(() => {
    io.rename("f/cards.html", "f/monday.html")
    file_details.make_symlink("monday.html", "f/cards.html")
  })
}

test "a class set saves its cards and answers, over any older ones" with scenarios {
  with_tool(() => {
    expect run_command("class new/set --easy 9").exit_code == 0
    expect run_command("class new/set --easy 3 --medium 2 -n 6").exit_code == 0

    cards = [(Level.easy, 6), (:easy, 7), (:easy, 8), (:medium, 6), (:medium, 7)].map(
      ((level, number)) => card_of(level, number)
    )
    expect read_file("new/set/cards.html") == card_picture.draw_sheets(cards)
    expect read_file("new/set/answers.html") == answer_sheet.draw(cards)
  })
}

test "head starts go on a class set's cards, and leave its answer sheet as it was" with scenarios {
  with_tool(() => {
    expect run_command("class set --easy 1 --medium 1 -n 13 --head-start").exit_code == 0

    cards = [card_of(:easy, 13), card_of(:medium, 13)]
    expect read_file("set/cards.html")
      == card_picture.draw_sheets(cards.map(card => card.with_head_start()))
    expect read_file("set/answers.html") == answer_sheet.draw(cards)
  })
}

test "a new set keeps the link and the permissions that cards.html had" with scenarios {
  with_tool(() => {
    expect run_command("class f --easy 1 -n 1").exit_code == 0
    link_cards_page()
    main_host().run_function(() => file_details.chmod("f/monday.html", 0o600))

    expect run_command("class f --easy 1 -n 30").exit_code == 0
    expect read_file("f/monday.html") == card_picture.draw_sheets([card_of(:easy, 30)])
    expect main_host().run_function(() => file_details.metadata("f/cards.html", true)?.mode)
      == 0o600
  })
}

test "a set whose cards.html is read-only is left as it was" with scenarios {
  with_tool(() => {
    expect run_command("class f --easy 1 -n 1").exit_code == 0
    main_host().run_function(() => file_details.chmod("f/cards.html", 0o444))
    before = saved_pages("f")

    expect run_command("class f --easy 1 -n 30").exit_code == 1 and saved_pages("f") == before
  })
}

test "a class set that can't be saved prints no list, and leaves no card without its answer"
    with scenarios {
  blocked = each("answers.html", "cards.html")
  with_tool(() => {
    block_save("set/{blocked}")
    failed = run_command("class set --easy 4")
    expect failed.exit_code == 1 and failed.stdout == "" and failed.stderr.contains(blocked)
    expect read_file("set/cards.html") is none and read_file("set/answers.html") is none
  })
}

test "a class set whose cards are too large to save leaves no old cards beside its answers"
    with scenarios {
  with_tool(() => {
    expect run_command("class f --easy 2 -n 1").exit_code == 0
    before = saved_pages("f")

    main_host().edit_disk(disk => { disk.max_file_size = 8192 })
    failed = run_command("class f --easy 2 -n 30")
    expect failed.exit_code == 1 and failed.stdout == ""
    after = saved_pages("f")
    expect after.cards is none or after == before
  })
}

test "whatever fails, a folder's cards are never beside another set's answers" with scenarios {
  is_linked = each(false, true)
  with_tool(() => {
    expect run_command("class f --easy 1 -n 1").exit_code == 0
    if is_linked { link_cards_page() }
    whole = run_command("class whole --easy 1 -n 30")
    (old_set, new_set) = (saved_pages("f"), saved_pages("whole"))

    // This tries a failing disk, a kill and a power loss at each step.
    outcome = simulate(() => run_command("class f --easy 1 -n 30"))
    left = saved_pages("f")
    match outcome.exit_code {
      0 => expect outcome == whole and left == new_set
      1 => expect outcome.stdout == "" and (left.cards is none or left == old_set)
      else => expect left.cards is none or left == old_set or left == new_set
    }

    expect run_command("class f --easy 1 -n 30") == whole and saved_pages("f") == new_set
  })
}
