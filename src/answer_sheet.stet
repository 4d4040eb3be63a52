// What a teacher marks a class set from: a line for each card, with its answer and its hint.
import markup
import ./drawing { Paper, group, label }
import ./hints { hint_order }
import ./maker { Card }

const entries_per_page = 40

const margin = 30
const table_top = 108
const table_width = Paper.a4.width - 2 * margin
const entry_height = 26
const bean_pitch = 33

// The first column has room for a number of 19 digits, and the last for a hint of 20 steps. Each
// step crosses out a bean, and a hard card has 20 to cross out.
const name_column = 8
const row_column = 270
const hint_column = 440

pub fn draw(cards: [Card]) -> Text {
  page_count = cards.size.ceil_div(entries_per_page)
  var pages = List<Text>()
  for entries in cards.chunks(entries_per_page) {
    pages.push(draw_page("Page {pages.size + 1} of {page_count}", entries))
  }

  drawing.web_page("Beans Under the Cups: the answers", pages)
}

fn draw_page(page_name: Str, cards: [Card]) -> Text {
  var parts: List<Html> = [
    label(margin, 48, 22, "Beans Under the Cups: the answers", bold: true),
    label(margin, 68, 14, page_name),
    drawing.legend(646, 44, :hard),  // This level has every kind.
    group(margin, table_top, column_headings()),
  ]

  for at, card in cards {
    parts.push(group(margin, table_top + at * entry_height, entry(card)))
  }

  drawing.document(:a4, "Answers: {page_name}", parts)
}

fn column_headings() -> List<Html> {
  [
    label(name_column, -7, 12, "Card", bold: true),
    label(row_column, -7, 12, "The hidden row", bold: true),
    label(hint_column, -7, 12, "Hint: cross out beans with the clues in this order", bold: true),
    rule(0),
  ]
}

fn entry(card: Card) -> List<Html> {
  middle = entry_height / 2
  [
    label(name_column, middle + 5, 13, card.name().title()),
    drawing.bean_row(row_column + 14, middle, bean_pitch, card.puzzle.hidden),
    label(hint_column, middle + 5, 14, hint_order(card.puzzle)),
    rule(entry_height),
  ]
}

// A line across the table, to keep the eye on one entry.
fn rule(y: Int) -> Html { "<path d=\"M0 {y}H{table_width}\" stroke=\"#a89c8c\"/>\n" }
