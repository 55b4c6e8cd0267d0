// The table under the drawing, which has a row for each cable.
import markup
import unicode
import ./lanes
import ./lettering { isolate, width_of }
import ./report { number }
import ./review { Review }
import ./trays { Layout }
import ./verdicts { Outcome }
import ./view { px }
import ./warnings { Warning }

// Markup that starts at y = 0, and the room that it takes.
pub data Block { markup: Html, width: F64, height: F64 }

const line_height = 17.0
const left = 30.0
const id_column = 64.0
const verdict_characters = 120

// Breaks the text between words. A word that's too long gets a line of its own.
fn wrap(text: Str, columns: Int) -> List<Text> {
  var lines = List<Text>(), line = ""
  for word in text.words() {
    if line.is_empty() {
      line = word
    } else if unicode.display_width(line) + 1 + unicode.display_width(word) > columns {
      lines.push(replace(edit line, word))
    } else {
      line.add(" {word}")
    }
  }

  lines + [line]
}

expect wrap("aa bb ccccccc d", 5) == ["aa bb", "ccccccc", "d"]

// The x of each column after the id. The numbers end at theirs, and the verdict starts at its.
data Columns { diameter: F64, min_radius: F64, verdict: F64 }

fn cells(columns: Columns, id: Str, diameter: Str, min_radius: Str, verdict: [Text]) -> Html {
  var lines = List<Html>()
  for index, line in verdict {
    lines.push(lettering.line(line, columns.verdict, F64(index) * line_height))
  }

  """
    {lettering.line(id, id_column)}<text class='number' x='{px(columns.diameter)}'>{diameter}</text>
    <text class='number' x='{px(columns.min_radius)}'>{min_radius}</text>{lines}
    """
}

fn row(layout: Layout, columns: Columns, position: Size, outcome: Outcome) -> Block {
  cable = outcome.cable
  (state, verdict): (Str, Text) = match report.rejection(layout, outcome, isolate) {
    some(reason) => ("fault", "rejected: {reason}")
    none => ("sound", "drawn: {report.route_words(cable.route, isolate)}")
  }

  key: Html = if outcome.verdict is :drawn {
    "<path class='key' stroke='{lanes.color(position)}' d='M30,-4 h24'/>"
  } else {
    "<path class='cross' d='M38,-8 l8,8 m0,-8 l-8,8'/>"
  }

  lines = wrap(verdict, verdict_characters)
  words = cells(columns, isolate(cable.id), number(cable.diameter), number(cable.min_radius), lines)
  Block {
    markup: "<g class='row {state}'>{key}{words}</g>",
    width: columns.verdict
      + (lines.map(line => width_of(line)).max_by(width => width) else 0.0)
      + left,
    height: F64(lines.size) * line_height + 3.0,
  }
}

pub fn warning_line(warning: Warning) -> Block {
  text = warning.words(isolate)
  Block {
    markup: lettering.line(text, left, class: "warning"),
    width: width_of(text) + 2.0 * left,
    height: 24.0,
  }
}

// Puts each block under the one before.
pub fn stack(blocks: [Block]) -> Block {
  var parts = List<Html>(), width = 0.0, height = 0.0
  for block in blocks {
    parts.push("<g transform='translate(0 {px(height)})'>{block.markup}</g>\n")
    width = max(width, block.width)
    height += block.height
  }

  Block { markup: Html.join(parts), width, height }
}

pub fn table_of(layout: Layout, checked: Review) -> Block {
  var id_width = width_of("Cable")
  for outcome in checked.outcomes { id_width = max(id_width, width_of(outcome.cable.id)) }
  diameter = id_column + id_width + 90.0
  columns = Columns { diameter, min_radius: diameter + 110.0, verdict: diameter + 136.0 }

  headings = cells(columns, "Cable", "Diameter", "Min. radius", ["Verdict"])
  var blocks: List<Block> = [
    Block {
      markup: "<g class='headings'>{headings}</g>",
      width: columns.verdict + width_of("Verdict"),
      height: 24.0,
    },
  ]
  for position, outcome in checked.outcomes { blocks.push(row(layout, columns, position, outcome)) }
  stack(blocks)
}
