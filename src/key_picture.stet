// The teacher's key: the answer, and then a panel for what each clue rules out.
import markup
import ./beans { Row }
import ./drawing { Mark, Paper, group, label }
import ./hints { hint_order }
import ./levels { Level }
import ./maker { Card }
import ./puzzles { Puzzle }
import ./steps { Step, Verdict }

const margin = 30
const padding = 14
const panel_width = Paper.a4.width - 2 * margin
const strip_width = panel_width - 2 * padding
const panel_pitch = 204
const rows_per_line = 9
const max_listed_rows = 2 * rows_per_line

pub fn draw(card: Card) -> Text {
  puzzle = card.puzzle
  var parts = heading(card)
  for at in 0..puzzle.clues.size {
    panel = step_panel(puzzle.level, at + 1, Step.of(puzzle, at))
    parts.push(group(margin, 124 + at * panel_pitch, panel))
  }

  parts.push(label(margin, 136 + puzzle.clues.size * panel_pitch, 11, hint(puzzle)))
  drawing.document(:a4, "Key: {card.name().title()}", parts)
}

fn heading(card: Card) -> List<Html> {
  level = card.puzzle.level
  [
    label(margin, 48, 25, "Beans Under the Cups: the key", bold: true),
    label(margin, 68, 14, card.name().title()),
    drawing.legend(margin + drawing.legend_width(level) / 2, 90, level),
    label(590, 44, 14, "The hidden row", bold: true),
    drawing.bean_row(612, 72, 56, card.puzzle.hidden),
    label(
      margin + panel_width,
      114,
      12,
      "Each panel uses all the clues so far. Bold crosses are new.",
      :end,
    ),
  ]
}

fn hint(puzzle: Puzzle) -> Text {
  order = hint_order(puzzle)
  "Hint for a pupil who is stuck: cross out beans with one clue at a time, in the order {order}."
}

fn step_panel(level: Level, number: Int, step: Step) -> List<Html> {
  var parts: List<Html> = [
    drawing.panel(panel_width, panel_pitch - 6),
    label(padding, 29, 17, "Clue {number}", bold: true),
    drawing.bean_row(98, 23, 40, step.clue.guess),
    label(250, 20, 12, "{step.clue.marks.placed} in the right place"),
    label(250, 35, 12, "{step.clue.marks.misplaced} in the wrong place"),
    label(padding, 58, 14, tally(step), bold: true),
    drawing.cups(582, 9, level, (cup, kind) => mark_for(step.verdict(cup, kind))),
    group(padding, 148, strip(step)),
  ]

  var y = 76
  for cup in 0..level.cups {
    finding = step.finding(cup) else continue
    parts.push(label(padding, y, 13, finding))
    y += 15
  }

  parts
}

table mark_for(verdict: Verdict) -> Mark {
  :possible         => :unmarked
  :just_ruled_out   => :bold_cross
  :ruled_out_before => :faint_cross
}

fn tally(step: Step) -> Text {
  (before, after) = (step.before.size, step.after.size)
  "Rules out {(before - after).with_commas()} of {before.with_commas()} rows, leaving {after}."
}

// Shows the rows themselves once they're few enough to fit.
fn strip(step: Step) -> List<Html> {
  if step.before.size <= max_listed_rows {
    row_list(
      "The rows that were left. Those that don't fit this clue are struck out:",
      step.before,
      step.after,
    )
  } else if step.after.size <= max_listed_rows {
    row_list("The rows that still fit:", step.after, step.after)
  } else {
    share_bar(step)
  }
}

fn row_list(caption: Str, rows: [Row], kept: [Row]) -> List<Html> {
  frame: Html = "<rect width=\"78\" height=\"20\" rx=\"10\" fill=\"none\" stroke=\"#26211c\"/>\n"
  var parts: List<Html> = [label(0, -6, 12, caption)]
  for at, row in rows {
    drawn = drawing.bean_row(47 - 17 * row.size / 2, 10, 17, row)
    mark = if kept.has(row) { frame } else { drawing.shape("strike", 39, 10, 1.0) }
    parts.push(group(at % rows_per_line * 84, at / rows_per_line * 23, [drawn, mark]))
  }

  parts
}

fn share_bar(step: Step) -> List<Html> {
  kept_width = strip_width * step.after.size / step.before.size
  [
    "<rect width=\"{strip_width}\" height=\"30\" rx=\"4\" fill=\"#f3efe9\"/>\n",
    "<rect width=\"{kept_width}\" height=\"30\" rx=\"4\" fill=\"#f3d5ae\" stroke=\"#26211c\"/>\n",
    label(kept_width / 2, 19, 12, "{step.after.size} still fit", :middle),
    label(
      (kept_width + strip_width) / 2,
      19,
      12,
      "The rest would give this guess a different score",
      :middle,
    ),
  ]
}
