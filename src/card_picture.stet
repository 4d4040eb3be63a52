// The pupil's card.
import markup
import ./clues { Clue }
import ./drawing { Paper, group, label }
import ./head_starts { HeadStart }
import ./levels { Level }
import ./maker { Card }

pub const cards_per_sheet = 4

const margin = 24
const center = Paper.a6.width / 2
const inner_width = Paper.a6.width - 2 * margin
const first_bean_column = 52
const bean_pitch = 48
const placed_column = 254
const misplaced_column = 334
const table_height = 230

pub fn draw(card: Card) -> Text { drawing.document(:a6, card.name().title(), face_of(card)) }

// A web page with as many sheets as the cards need.
pub fn draw_sheets(cards: [Card]) -> Text {
  drawing.web_page("Beans Under the Cups", cards.chunks(cards_per_sheet).map(draw_sheet))
}

// An A4 sheet of cards, with dashed lines to cut along. Spare places stay empty.
pub fn draw_sheet(cards: [Card]) -> Text {
  require 1 <= cards.size <= cards_per_sheet

  var parts = List<Html>()
  for at, card in cards {
    parts.push(group(at % 2 * Paper.a6.width, at / 2 * Paper.a6.height, face_of(card)))
  }

  cuts = "M{Paper.a6.width} 0V{Paper.a4.height}M0 {Paper.a6.height}H{Paper.a4.width}"
  parts.push("<path d=\"{cuts}\" stroke=\"#a89c8c\" stroke-dasharray=\"8 6\"/>\n")
  drawing.document(:a4, "Beans Under the Cups", parts)
}

fn face_of(card: Card) -> List<Html> {
  face(card.name().title(), card.puzzle.level, card.puzzle.clues, card.head_start)
}

// This isn't given the hidden row, so it can't show it.
fn face(title: Str, level: Level, given: [Clue], head_start: HeadStart?) -> List<Html> {
  [
    label(center, 46, 25, "Beans Under the Cups", :middle, bold: true),
    label(center, 64, 12, "{title} · You'll need every clue!", :middle),
    label(
      center,
      86,
      11,
      "One bean hides under each cup. Kinds may repeat, or be missing.",
      :middle,
    ),
    label(center, 102, 11, "These guesses are wrong. No bean counts twice in a score.", :middle),
    group(margin, 150, clue_table(level, given)),
    cup_instructions(head_start),
    drawing.cups(center, 410, level, (cup, kind) => {
      if head_start == (HeadStart { cup, kind }) { :bold_cross } else { :unmarked }
    }),
    drawing.legend(center, 546, level),
  ]
}

// With a head start, the first line moves up to make room for a second.
fn cup_instructions(head_start: HeadStart?) -> Html {
  task = "Cross out beans until each cup has just one left."
  if head_start is none { return label(center, 398, 13, task, :middle, bold: true) }

  first_line = label(center, 389, 13, task, :middle, bold: true)
  "{first_line}{label(center, 404, 12, "One is crossed out for you.", :middle)}"
}

fn clue_table(level: Level, given: [Clue]) -> List<Html> {
  var parts = List<Html>()
  for cup in 0..level.cups {
    parts.push(label(first_bean_column + cup * bean_pitch, -8, 11, "Cup {cup + 1}", :middle))
  }

  for (column, place) in [(placed_column, "right place"), (misplaced_column, "wrong place")] {
    parts.push(label(column, -21, 10, "Right bean,", :middle))
    parts.push(label(column, -8, 10, place, :middle, bold: true))
  }

  for at, clue in given {
    pitch = table_height / given.size
    parts.push(group(0, at * pitch, clue_line(at + 1, clue, pitch - 5)))
  }

  parts
}

fn clue_line(number: Int, clue: Clue, height: Int) -> List<Html> {
  middle = height / 2
  [
    drawing.panel(inner_width, height),
    label(10, middle + 5, 13, "{number}."),
    drawing.bean_row(first_bean_column, middle, bean_pitch, clue.guess),
    label(placed_column, middle + 8, 23, "{clue.marks.placed}", :middle, bold: true),
    label(misplaced_column, middle + 8, 23, "{clue.marks.misplaced}", :middle, bold: true),
  ]
}
