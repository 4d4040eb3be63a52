import ./helpers { card_of }

test "a web page has the cards in order, four to a sheet, with no empty sheet" {
  (count, sheet_count) = each((1, 1), (4, 1), (5, 2), (8, 2), (11, 3))
  cards = List.filled_by(count, at => card_of(Level.all[at % 2], at + 1))
  sheets = List.filled_by(sheet_count, at => draw_sheet(cards[4 * at..min(4 * at + 4, count)]))
  expect draw_sheets(cards).ends_with("<body>\n{sheets.join("")}</body>\n</html>\n")
}

test "a sheet with spare places still has both cutting lines" {
  sheet = draw_sheet([card_of(:easy, 1)])
  expect sheet.count("Easy card") == 1
  expect sheet.contains("M420 0V1188M0 594H840")
}

test "a card has one cross, and says so, just when it has a head start" {
  plain = card_of(:easy, 1)
  (card, count) =
    each((plain, 0), (plain.with_head_start(), 1), (card_of(:easy, 10_785).with_head_start(), 0))
  for svg in [draw(card), draw_sheet([card])] {
    expect svg.count("href=\"#cross\"") == count
    expect svg.count(">One is crossed out for you.<") == count
  }
}
