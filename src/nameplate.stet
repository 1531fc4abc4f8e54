// Fits a boat's name into its place on the hull, or in a sheet's margin.
import unicode
import ./drawing { Colour, Direction, Drawing, Mark, Pen }
import ./geometry { Frame, Line, rectangle, xy }
import ./lettering { Lettering }

pub type Name = Text where is_paintable(it), "needs something to paint, and no control characters"

pub fn is_paintable(name: Str) -> Bool {
  chars = unicode.words(name).join("").char_list()
  chars.any(c => not unicode.is_default_ignorable(c)) and not chars.any(c => c.is_unsafe_to_print())
}

fn capitals(name: Str) -> Text { unicode.words(unicode.upper(name)).join(" ") }

// These are the blocks that Unicode keeps for scripts such as Hebrew, Arabic, N'Ko and Adlam.
table letter_direction(letter: Char) -> Direction {
  '\u{590}'..='\u{8ff}'     => :right_to_left
  '\u{fb1d}'..='\u{fdff}'   => :right_to_left
  '\u{fe70}'..='\u{feff}'   => :right_to_left
  '\u{10800}'..='\u{10fff}' => :right_to_left
  '\u{1e800}'..='\u{1efff}' => :right_to_left
  else                      => :left_to_right
}

fn direction_of(name: Str) -> Direction {
  first = name.chars.first_where(unicode.is_letter) else return :left_to_right
  letter_direction(first)
}

// One row of a name, with capitals 1 high. Without strokes, it's set in the viewer's font.
data Row { text: Text, direction: Direction, width: F64, strokes: List<Line>? }

// The viewer stretches its own font to a row's width, so this only has to be a fair guess.
const font_letter_width = 0.68

// A row is brushed if the alphabet can spell it, and it runs from left to right as the brush does.
fn Row.new(text: Str, direction: Direction) -> Row {
  some(Lettering { strokes, width: spelled }) = take lettering.spell(text) else {
    guess = font_letter_width * F64(max(unicode.display_width(text), 1))
    return Row { text, direction, width: guess, strokes: none }
  }

  Row {
    text,
    direction,
    width: spelled,
    strokes: if direction is :left_to_right { strokes } else { none },
  }
}

fn Row.drawn(self, pen: Pen) -> Mark {
  strokes = @strokes else return :text(@text, @width, pen.colour, @direction)
  :stroke(strokes, pen)
}

// These are in units of a capital's height.
const brush_width = 0.17
const caption_pen_width = 0.11
const shadow_offset = xy(0.07, -0.07)
const plain_row_spacing = 1.4

// How far a row may reach above its capitals and below their feet, apart from the brush's width.
data Overhang { above: F64, below: F64 }

// The viewer's font can't be measured, so it's given room for stacked accents and Arabic tails, and
// more for marks that are no part of a letter, such as Arabic vowels.
fn Row.overhang(self) -> Overhang {
  if @strokes is some(strokes) {
    var above = 0.0, below = 0.0
    for stroke in strokes {
      for point in stroke {
        (above, below) = (max(above, point.y - 1.0), max(below, -point.y))
      }
    }

    return Overhang { above, below }
  }

  has_loose_marks = unicode.nfc(@text).chars.any(c => unicode.category(c) is :nonspacing_mark)
  if has_loose_marks {
    Overhang { above: 0.5, below: 0.55 }
  } else {
    Overhang { above: 0.25, below: 0.4 }
  }
}

// Two rows, parted by as much as they overhang. From midway between them, these are the distances
// to each one's middle, and to the highest and lowest paint, with capitals 1 high.
data Stack { half_spacing: F64, head: F64, foot: F64 }

// Returns none for one row.
fn stack_of(rows: [Row]) -> Stack? {
  [upper, lower] = rows.map(row => row.overhang()) else return none
  half_spacing = (plain_row_spacing + upper.below + lower.above) / 2.0
  plain_reach = half_spacing + 0.5 + brush_width / 2.0
  Stack {
    half_spacing,
    head: plain_reach + upper.above,
    foot: plain_reach + lower.below - shadow_offset.y,
  }
}

// A name's place on the hull is this wide, in millimetres.
pub const width = 53.0

// The heights between which two rows have to stay. They depend on the hull's curve.
pub data Band { bottom: F64, top: F64 }

// These are heights of a capital, in millimetres.
const tallest_plain_row = 5.4
const tallest_accented_row = 4.4  // Any name that isn't ASCII may need room for accents.
const tallest_of_two_rows = 2.7
const smallest_legible = 1.5  // Smaller letters blur on an ordinary printer.
const largest_speck = 0.5

// A painter narrows the letters this far before making them smaller, and widens them this far.
const tightest = 0.72
const widest = 1.25

// The largest letters that fit a name's place, and the band if one is given.
fn letter_size(rows: [Row], band: Band? = none) -> F64 {
  var size = match rows {
    [row] => if row.text.is_ascii() { tallest_plain_row } else { tallest_accented_row }
    else => tallest_of_two_rows
  }

  for row in rows { size = min(size, width / (row.width * tightest)) }
  if band is some(Band { bottom, top }) and stack_of(rows) is some(stack) {
    size = min(size, (top - bottom) / (stack.head + stack.foot))
  }

  size
}

// Specks aren't worth brush strokes, which would swell the files by hundreds of megabytes.
fn hull_rows(texts: [Str], direction: Direction) -> List<Row> {
  var rows = texts.map(text => Row(text, direction))
  if letter_size(rows) <= largest_speck {
    for edit row in rows { row.strokes = none }
  }

  rows
}

// One row, unless breaking at the space nearest the middle gives larger letters. The band has no
// say, so a name has the same rows on every hull.
fn rows_for(name: Str) -> List<Row> {
  whole = capitals(name)
  direction = direction_of(name)
  one_row = hull_rows([whole], direction)
  spaces = List.filled_by(whole.size, at => at).filter(at => whole[at] == ' ')
  gap = spaces.min_by(at => (2 * at - whole.size).abs()) else return one_row
  two_rows = hull_rows([whole[..gap], whole[gap + 1..]], direction)
  if letter_size(two_rows) > letter_size(one_row) { two_rows } else { one_row }
}

// This needs no hull, since no hull's band is so narrow as to shrink legible letters to illegible
// ones. The tests of two rows check that.
pub fn is_legible(name: Str) -> Bool { letter_size(rows_for(name)) >= smallest_legible }

// The height of each row's middle. Two rows are moved just enough to stay in the band.
fn middles_of(rows: [Row], size: F64, band: Band) -> List<F64> {
  Stack { half_spacing, head, foot } = stack_of(rows) else return [0.0]
  middle = min(max(0.0, band.bottom + foot * size), band.top - head * size)
  [middle + half_spacing * size, middle - half_spacing * size]
}

// `is_hemmed_in` keeps the viewer's font to the height that it was given.
fn Row.painted(self, colour: Colour, is_hemmed_in: Bool) -> Mark {
  letters = @drawn(Pen { colour, width: brush_width })
  if letters is :stroke(_, _) or not is_hemmed_in { return letters }

  Overhang { above, below } = @overhang()
  edge = brush_width / 2.0
  :clipped([rectangle(-@width, -below - edge, 2.0 * @width, 1.0 + above + edge)], [letters])
}

// The name in shadowed capitals, about the origin.
pub fn paint(name: Str, band: Band, colour: Colour, shadow: Colour) -> Drawing {
  rows = rows_for(name)
  size = letter_size(rows, band)
  middles = middles_of(rows, size, band)
  var marks: Drawing = []
  for at, row in rows {
    stretch = min(size * widest, width / row.width)
    corner = xy(-row.width * stretch / 2.0, middles[at] - size / 2.0)
    for (offset, tint) in [(shadow_offset * size, shadow), (xy(0.0, 0.0), colour)] {
      frame = Frame { origin: corner + offset, across: xy(stretch, 0.0), up: xy(0.0, size) }
      marks.push(:placed(frame, [row.painted(tint, is_hemmed_in: rows.size > 1)]))
    }
  }

  marks
}

// The whole text if it fits, or else as many of its first characters as fit before "...".
fn shortened(text: Str, direction: Direction, room: F64) -> Row {
  var best = Row(text, direction)
  if best.width <= room { return best }

  best = Row("...", direction)
  characters = unicode.graphemes(text).list()
  var kept = 0, too_many = characters.size
  while too_many - kept > 1 {
    middle = (kept + too_many) / 2
    attempt = Row("{characters[..middle].join("").trim_end()}...", direction)
    if attempt.width <= room { (best, kept) = (attempt, middle) } else { too_many = middle }
  }

  best
}

// The name in one row of plain capitals 1 high, which starts at the origin and fits in `room`.
pub fn caption(name: Str, room: F64, colour: Colour) -> Mark {
  shortened(capitals(name), direction_of(name), room)
    .drawn(Pen { colour, width: caption_pen_width })
}
