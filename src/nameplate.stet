// Fits a boat's name into its place on the hull, or in a sheet's margin.
import unicode
import ./drawing { Colour, Direction, Drawing, Mark, Pen }
import ./geometry { Frame, rectangle, xy }
import ./lettering { Lettering }

pub type Name = Text where is_paintable(it), "needs something to paint, and no control characters"

pub fn is_paintable(name: Str) -> Bool {
  chars = unicode.words(name).join("").char_list()
  chars.any(c => not unicode.is_default_ignorable(c)) and not chars.any(c => c.is_unsafe_to_print())
}

pub const width = 53.0

// A painter narrows the letters this far before making them smaller.
const tightest = 0.72

// A row's width when its capitals are 1 high. For a script that the alphabet lacks, it's a guess,
// to which the viewer stretches its own font.
fn natural_width(row: Str) -> F64 {
  lettering.spell(row)?.width else (0.68 * F64(max(unicode.display_width(row), 1)))
}

fn capitals(name: Str) -> Text { unicode.words(unicode.upper(name)).join(" ") }

// These are the blocks that Unicode keeps for scripts such as Hebrew, Arabic, N'Ko and Adlam.
table letter_direction(letter: Char) -> Direction {
  '\u{590}'..='\u{8ff}'     => :right_to_left
  '\u{fb1d}'..='\u{fdff}'   => :right_to_left
  '\u{fe70}'..='\u{feff}'   => :right_to_left
  '\u{10800}'..='\u{10fff}' => :right_to_left
  '\u{1e800}'..='\u{1efff}' => :right_to_left
  else                      => :left_to_right
}

fn direction_of(name: Str) -> Direction {
  first = name.chars.first_where(unicode.is_letter) else return :left_to_right
  letter_direction(first)
}

// The brush only runs from left to right, so any other row is left to the viewer's font.
fn spelled(row: Str, direction: Direction) -> Lettering? {
  if direction is :left_to_right { lettering.spell(row) } else { none }
}

data Layout { rows: List<Text>, size: F64 }

fn Layout.new(take rows: List<Text>, tallest: F64) -> Layout {
  var size = tallest
  for row in rows { size = min(size, width / (natural_width(row) * tightest)) }
  Layout { rows, size }
}

// One row, unless breaking at the space nearest the middle gives larger letters.
fn layout(name: Str) -> Layout {
  whole = capitals(name)
  one_row = Layout([whole], if whole.is_ascii() { 5.4 } else { 4.4 })
  spaces = List.filled_by(whole.size, at => at).filter(at => whole[at] == ' ')
  gap = spaces.min_by(at => (2 * at - whole.size).abs()) else return one_row
  two_rows = Layout([whole[..gap], whole[gap + 1..]], 2.7)
  if two_rows.size > one_row.size { two_rows } else { one_row }
}

// Letters under 1.5 mm high blur on an ordinary printer.
pub fn is_legible(name: Str) -> Bool { layout(name).size >= 1.5 }

// These are in units of a capital's height.
const brush_width = 0.17
const shadow_offset = xy(0.07, -0.07)
const plain_row_spacing = 1.4

// How far a row may reach above its capitals and below their feet, apart from the brush's width.
data Overhang { above: F64, below: F64 }

data Row { text: Text, direction: Direction, brushed: Lettering? }

// The viewer's font can't be measured, so it's given room for stacked accents and Arabic tails, and
// more for marks that are no part of a letter, such as Arabic vowels.
fn Row.overhang(self) -> Overhang {
  if @brushed is some(letters) {
    var above = 0.0, below = 0.0
    for stroke in letters.strokes {
      for point in stroke {
        (above, below) = (max(above, point.y - 1.0), max(below, -point.y))
      }
    }

    return Overhang { above, below }
  }

  has_loose_marks = unicode.nfc(@text).chars.any(c => unicode.category(c) is :nonspacing_mark)
  if has_loose_marks {
    Overhang { above: 0.5, below: 0.55 }
  } else {
    Overhang { above: 0.25, below: 0.4 }
  }
}

// The heights between which two rows have to stay.
pub data Band { bottom: F64, top: F64 }

// Returns the letters' size and the height of each row's middle. Two rows are parted by as much as
// they overhang, and then shrunk and moved just enough to stay in the band.
fn arrange(rows: [Row], largest: F64, band: Band) -> (F64, List<F64>) {
  [upper, lower] = rows.map(row => row.overhang()) else return (largest, [0.0])
  half_spacing = (plain_row_spacing + upper.below + lower.above) / 2.0
  plain_reach = half_spacing + 0.5 + brush_width / 2.0
  head = plain_reach + upper.above
  foot = plain_reach + lower.below - shadow_offset.y
  size = min(largest, (band.top - band.bottom) / (head + foot))
  middle = min(max(0.0, band.bottom + foot * size), band.top - head * size)
  (size, [middle + half_spacing * size, middle - half_spacing * size])
}

// `is_hemmed_in` keeps the viewer's font to the height that it was given.
fn Row.painted(self, colour: Colour, is_hemmed_in: Bool) -> Mark {
  if @brushed is some(letters) {
    return :stroke(letters.strokes, Pen { colour, width: brush_width })
  }

  natural = natural_width(@text)
  set = Mark.text(@text, natural, colour, @direction)
  if not is_hemmed_in { return set }

  Overhang { above, below } = @overhang()
  edge = brush_width / 2.0
  :clipped([rectangle(-natural, -below - edge, 2.0 * natural, 1.0 + above + edge)], [set])
}

// The name in shadowed capitals, about the origin.
pub fn paint(name: Str, band: Band, colour: Colour, shadow: Colour) -> Drawing {
  plan = layout(name)
  direction = direction_of(name)

  // Specks aren't worth brush strokes, which would swell the files by hundreds of megabytes.
  rows = plan.rows.map(text => Row {
    text,
    direction,
    brushed: if plan.size > 0.5 { spelled(text, direction) } else { none },
  })

  (size, middles) = arrange(rows, plan.size, band)
  var marks: Drawing = []
  for at, row in rows {
    natural = natural_width(row.text)
    stretch = min(size * 1.25, width / natural)
    corner = xy(-natural * stretch / 2.0, middles[at] - size / 2.0)
    for (offset, tint) in [(shadow_offset * size, shadow), (xy(0.0, 0.0), colour)] {
      frame = Frame { origin: corner + offset, across: xy(stretch, 0.0), up: xy(0.0, size) }
      marks.push(:placed(frame, [row.painted(tint, is_hemmed_in: rows.size > 1)]))
    }
  }

  marks
}

// The whole row if it fits, or else as many of its first characters as fit before "...".
fn shortened(row: Str, room: F64) -> Text {
  if natural_width(row) <= room { return row }

  characters = unicode.graphemes(row).list()
  var best = "...", kept = 0, too_many = characters.size
  while too_many - kept > 1 {
    middle = (kept + too_many) / 2
    attempt = "{characters[..middle].join("").trim_end()}..."
    if natural_width(attempt) <= room {
      (best, kept) = (attempt, middle)
    } else {
      too_many = middle
    }
  }

  best
}

// The name in one row of plain capitals 1 high, which starts at the origin and fits in `room`.
pub fn caption(name: Str, room: F64, colour: Colour) -> Mark {
  row = shortened(capitals(name), room)
  direction = direction_of(name)
  letters = spelled(row, direction) else return :text(row, natural_width(row), colour, direction)
  :stroke(letters.strokes, Pen { colour, width: 0.11 })
}

test "a name is shortened only if it won't fit, and never inside a character" {
  expect shortened("MAME COUMBA", natural_width("MAME COUMBA")) == "MAME COUMBA"
  expect shortened("MAME COUMBA", natural_width("MAME CO...")) == "MAME CO..."
  expect shortened("MAME COUMBA", natural_width("MAME ...")) == "MAME..."
  expect shortened("E\u{301}".repeat(9), natural_width("EE...")) == "E\u{301}E\u{301}..."
  expect shortened("الحمد لله", 4.1) == "الح..."
}

test "a long name takes two rows" {
  expect layout(" Mame  Coumba Bang").rows == ["MAME COUMBA BANG"]
  expect layout("Serigne Babacar Sy et tous les enfants de Guet Ndar").rows.size == 2
  expect is_legible("Serigne Babacar Sy et tous les enfants de Guet Ndar")
  expect not is_legible("W".repeat(60))
}

test "any name stays in its place" (name: Text) {
  for mark in paint(name, Band { bottom: -3.6, top: 4.0 }, 0, 0) {
    expect mark is :placed(frame, _) and frame.origin.x > -26.6 and frame.origin.y.abs() < 3.5
  }
}
