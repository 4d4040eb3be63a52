// The pieces that cards and keys are drawn from. Every kind of bean has its own pattern as well as
// its color, so that a card survives a photocopier.
import markup
import ./beans { Kind }
import ./levels { Level }

const shapes: Html = embed "shapes.svg"
const units_per_mm = 4
const legend_pitch = 56

pub table Paper | width: Int | height: Int {
  a4            | 840        | 1188
  a6            | 420        | 594
}

pub type Anchor = start | middle | end
pub type Mark = unmarked | bold_cross | faint_cross

// The page rule stops a browser from adding margins, which would print a sheet on two pages.
pub fn document(paper: Paper, title: Str, parts: List<Html>) -> Text {
  body: Html = """
    <title>{title}</title>
    {shapes}<rect width="{paper.width}" height="{paper.height}" fill="#fff"/>
    {parts}
    """

  // Html allows no style inside an svg, so the wrapper, which holds only constants, is plain text.
  """
    <svg xmlns="http://www.w3.org/2000/svg" width="{in_mm(paper.width)}" height="{in_mm(paper.height)}" viewBox="0 0 {paper.width} {paper.height}" font-family="Arial, Helvetica, 'Liberation Sans', sans-serif" fill="#26211c">
    <style>@page \{ size: A4; margin: 0 }</style>
    {body.xml()}</svg>\n
    """
}

// A web page that prints each A4 document on its own sheet. Documents repeat the ids of their
// shapes, which is harmless only because every copy is the same.
pub fn web_page(title: Str, documents: [Text]) -> Text {
  heading: Html = "<title>{title}</title>"
  """
    <!doctype html>
    <html lang="en">
    <head>
    <meta charset="utf-8">
    {heading.text()}
    <style>body \{ margin: 0 } svg \{ display: block } svg + svg \{ break-before: page }</style>
    </head>
    <body>
    {documents.join("")}</body>
    </html>\n
    """
}

fn in_mm(units: Int) -> Text { "{F64(units) / F64(units_per_mm)}mm" }

pub fn group(x: Int, y: Int, parts: List<Html>) -> Html {
  "<g transform=\"translate({x} {y})\">\n{parts}</g>\n"
}

// Leave room for DejaVu Sans, the usual stand-in for Arial, which is up to a quarter wider.
pub fn label(
  x: Int,
  y: Int,
  size: Int,
  words: Str,
  anchor: Anchor = :start,
  bold: Bool = false,
) -> Html {
  weight = if bold { "bold" } else { "normal" }
  """
    <text x="{x}" y="{y}" font-size="{size}" font-weight="{weight}" text-anchor="{anchor.name}">{words}</text>\n
    """
}

pub fn panel(width: Int, height: Int) -> Html {
  "<rect width=\"{width}\" height=\"{height}\" rx=\"9\" fill=\"none\" stroke=\"#a89c8c\"/>\n"
}

// Draws one of the shapes in shapes.svg.
pub fn shape(name: Literal, x: Int, y: Int, scale: F64) -> Html {
  "<use href=\"#{name}\" transform=\"translate({x} {y}) scale({scale.to_fixed(2)})\"/>\n"
}

// A row of beans, of which the first is centered on x and y. They're sized to suit the pitch.
pub fn bean_row(x: Int, y: Int, pitch: Int, row: [Kind]) -> Html {
  group(
    x,
    y,
    List.filled_by(row.size, cup => shape(row[cup].name, cup * pitch, 0, F64(pitch) / 46.0)),
  )
}

pub fn legend_width(level: Level) -> Int { level.kind_count * legend_pitch }

// The level's kinds of bean, centered on x, with a name below each.
pub fn legend(x: Int, y: Int, level: Level) -> Html {
  var parts = List<Html>()
  for at, kind in level.kinds() {
    center = centered(at, level.kind_count, legend_pitch)
    parts.push(shape(kind.name, center, 0, 0.6))
    parts.push(label(center, 22, 11, kind.name, :middle))
  }

  group(x, y, parts)
}

// The row of cups, centered on x, each with every kind of bean that it might hide.
pub fn cups(x: Int, y: Int, level: Level, mark_on: fn(Int, Kind) -> Mark) -> Html {
  line_count = level.kind_count.ceil_div(2)
  var drawn = List<Html>()
  for cup in 0..level.cups {
    var parts: List<Html> = [
      shape("cup", 0, 0, 1.0),
      label(0, 15, 12, "Cup {cup + 1}", :middle, bold: true),
    ]
    for at, kind in level.kinds() {
      bean_y = 65 + centered(at / 2, line_count, 80 / line_count)
      parts.push(marked_bean(centered(at % 2, 2, 34), bean_y, kind, mark_on(cup, kind)))
    }

    drawn.push(group(centered(cup, level.cups, 94), 0, parts))
  }

  group(x, y, drawn)
}

fn marked_bean(x: Int, y: Int, kind: Kind, mark: Mark) -> Html {
  scale = 0.72
  bean = shape(kind.name, x, y, scale)
  match mark {
    :unmarked => bean
    :bold_cross => "<g opacity=\"0.4\">{bean}</g>{shape("cross", x, y, scale)}"
    :faint_cross => "<g opacity=\"0.18\">{bean}{shape("cross", x, y, scale)}</g>"
  }
}

// Where one of `count` evenly spaced things goes, if together they're centered on 0.
fn centered(at: Int, count: Int, pitch: Int) -> Int { (2 * at + 1 - count) * pitch / 2 }
