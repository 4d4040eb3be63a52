import ./beans { Kind }
import ./helpers { card_of }
import ./key_picture

test "there are 40 entries to a page, and each page names every kind" {
  (count, sizes) = each((1, [1, 0]), (40, [40, 0]), (41, [40, 1]), (80, [40, 40]))
  cards = List.filled_by(count, at => card_of(:easy, at + 1))
  pages = draw(cards).split_text("<svg ").list()[1..]
  expect pages.map(page => page.count("Easy card")) == sizes.filter(size => size > 0)
  for at, page in pages {
    expect page.contains(">Page {at + 1} of {pages.size}<")
    expect page.contains(">Easy card {40 * at + 1}<")
    expect Kind.all.all(kind => page.contains(">{kind.name}<"))
  }
}

test "an entry has its card's name, its row, and the order from its key" {
  card = card_of(:medium, 5)
  drawn = entry(card).map(part => copy part.text()).join("")
  expect drawn.contains(">Medium card 5<")
  expect drawn.split_text("href=\"#").list()[1..].map(rest => rest.cut('"').0)
    == ["black", "plain", "spotted", "striped"]

  after_hint = key_picture.draw(card).cut_text("in the order ").1 else panic("the key has no hint")
  expect drawn.contains(">{after_hint.cut('.').0}<")
}
