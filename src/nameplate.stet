// Fits a boat's name into its place on the hull, or in a sheet's margin.
import unicode
import ./drawing { Colour, Drawing, Mark, Pen }
import ./geometry { Frame, xy }
import ./lettering

pub type Name = Text where is_paintable(it), "needs something to paint, and no control characters"

pub fn is_paintable(name: Str) -> Bool {
  chars = unicode.words(name).join("").char_list()
  chars.any(c => not unicode.is_default_ignorable(c)) and not chars.any(c => c.is_unsafe_to_print())
}

pub const width = 53.0

// A painter narrows the letters this far before making them smaller.
const tightest = 0.72

// A row's width when its capitals are 1 high. For a script that the alphabet lacks, it's a guess,
// to which the viewer stretches its own font.
fn natural_width(row: Str) -> F64 {
  lettering.spell(row)?.width else (0.68 * F64(max(unicode.display_width(row), 1)))
}

fn capitals(name: Str) -> Text { unicode.words(unicode.upper(name)).join(" ") }

data Layout { rows: List<Text>, size: F64 }

fn Layout.new(take rows: List<Text>, tallest: F64) -> Layout {
  var size = tallest
  for row in rows { size = min(size, width / (natural_width(row) * tightest)) }
  Layout { rows, size }
}

// One row, unless breaking at the space nearest the middle gives larger letters.
fn layout(name: Str) -> Layout {
  whole = capitals(name)
  one_row = Layout([whole], if whole.is_ascii() { 5.4 } else { 4.4 })
  spaces = List.filled_by(whole.size, at => at).filter(at => whole[at] == ' ')
  gap = spaces.min_by(at => (2 * at - whole.size).abs()) else return one_row
  two_rows = Layout([whole[..gap], whole[gap + 1..]], 2.7)
  if two_rows.size > one_row.size { two_rows } else { one_row }
}

// Letters under 1.5 mm high blur on an ordinary printer.
pub fn is_legible(name: Str) -> Bool { layout(name).size >= 1.5 }

// The name in shadowed capitals, centred on the origin.
pub fn paint(name: Str, colour: Colour, shadow: Colour) -> Drawing {
  Layout { rows, size } = layout(name)
  var marks: Drawing = []
  for at, row in rows {
    natural = natural_width(row)
    stretch = min(size * 1.25, width / natural)
    middle = (F64(rows.size - 1) / 2.0 - F64(at)) * size * 1.4
    corner = xy(-natural * stretch / 2.0, middle - size / 2.0)
    for (offset, tint) in [(xy(0.07, -0.07) * size, shadow), (xy(0.0, 0.0), colour)] {
      letters: Mark = match lettering.spell(row) {
        // Specks aren't worth brush strokes, which would swell the files by hundreds of megabytes.
        some(spelled) if size > 0.5 => :stroke(spelled.strokes, Pen { colour: tint, width: 0.17 })
        else => :text(row, natural, tint)
      }

      frame = Frame { origin: corner + offset, across: xy(stretch, 0.0), up: xy(0.0, size) }
      marks.push(:placed(frame, [letters]))
    }
  }

  marks
}

// The whole row if it fits, or else as many of its first characters as fit before "...".
fn shortened(row: Str, room: F64) -> Text {
  if natural_width(row) <= room { return row }

  characters = unicode.graphemes(row).list()
  var best = "...", kept = 0, too_many = characters.size
  while too_many - kept > 1 {
    middle = (kept + too_many) / 2
    attempt = "{characters[..middle].join("").trim_end()}..."
    if natural_width(attempt) <= room {
      (best, kept) = (attempt, middle)
    } else {
      too_many = middle
    }
  }

  best
}

// The name in one row of plain capitals 1 high, which starts at the origin and fits in `room`.
pub fn caption(name: Str, room: F64, colour: Colour) -> Mark {
  row = shortened(capitals(name), room)
  spelled = lettering.spell(row) else return :text(row, natural_width(row), colour)
  :stroke(spelled.strokes, Pen { colour, width: 0.11 })
}

test "a name is shortened only if it won't fit, and never inside a character" {
  expect shortened("MAME COUMBA", natural_width("MAME COUMBA")) == "MAME COUMBA"
  expect shortened("MAME COUMBA", natural_width("MAME CO...")) == "MAME CO..."
  expect shortened("MAME COUMBA", natural_width("MAME ...")) == "MAME..."
  expect shortened("E\u{301}".repeat(9), natural_width("EE...")) == "E\u{301}E\u{301}..."
  expect shortened("الحمد لله", 4.1) == "الح..."
}

test "a long name takes two rows" {
  expect layout(" Mame  Coumba Bang").rows == ["MAME COUMBA BANG"]
  expect layout("Serigne Babacar Sy et tous les enfants de Guet Ndar").rows.size == 2
  expect is_legible("Serigne Babacar Sy et tous les enfants de Guet Ndar")
  expect not is_legible("W".repeat(60))
}

test "any name stays in its place" (name: Text) {
  for mark in paint(name, 0, 0) {
    expect mark is :placed(frame, _) and frame.origin.x > -26.6 and frame.origin.y.abs() < 3.5
  }
}
