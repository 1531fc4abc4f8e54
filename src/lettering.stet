// A single-stroke alphabet, for the painter's brush and for chalk.
import unicode
import ./geometry { Line, Point, bend, shifted, xy }

// Each line of this file is a character and then its strokes, with | between them. A point is two
// hex digits, x and y, on a grid where capitals run from y = 3 to y = b. A stroke curves toward a
// point that's marked ~, without passing through it.
const alphabet_source: [u8] = embed "alphabet.txt"

// Strokes that start at x = 0 and stand on y = 0. Capitals are 1 high.
pub data Lettering { strokes: List<Line>, width: F64 }

const letter_gap = 0.27
const word_gap = 0.3

fn grid_point(token: Str) -> Point {
  code = Int(token.trim_prefix("~").parse_digits(16) else panic("a point is two hex digits"))
  xy(F64(code / 16), F64(code % 16 - 3)) / 8.0
}

fn parse_stroke(source: Str) -> Line {
  tokens = source.words().list()
  var line: Line = []
  for at, token in tokens {
    point = grid_point(token)
    if token.starts_with("~") {
      next = grid_point(tokens[at + 1])
      end = if tokens[at + 1].starts_with("~") { point.mix(next, 0.5) } else { next }
      line.extend(bend(line[line.size - 1], point, end)[1..])
    } else {
      line.push(point)
    }
  }

  line
}

fn parse_glyph(source: Str) -> Lettering {
  strokes = source.split('|').map(parse_stroke)
  var width = 0.0
  for stroke in strokes {
    for point in stroke { width = max(width, point.x) }
  }

  Lettering { strokes, width }
}

fn parse_alphabet() -> Map<Text, Lettering> {
  var glyphs = Map<Text, Lettering>()
  for line in (alphabet_source.utf8() else panic("the alphabet is UTF-8")).lines() {
    (character, some(strokes)) = line.cut(' ') else panic("a glyph has strokes")
    glyphs[character] = parse_glyph(strokes)
  }

  glyphs
}

const alphabet = parse_alphabet()

// The accents of French and Wolof, at a capital's height.
table accent(mark: Char) -> Str? {
  '\u{300}' => "0e 2d"
  '\u{301}' => "0d 2e"
  '\u{302}' => "0d 2e 4d"
  '\u{303}' => "0d ~1f ~3c 4e"
  '\u{308}' => "0d 0d|3d 3d"
  '\u{327}' => "13 ~31 01"
  else      => none
}

const cedilla = '\u{327}'

// Returns none if the alphabet lacks one of the characters, or if a letter has two accents above it
// or two below, since each side has room for only one.
pub fn spell(text: Str) -> Lettering? {
  var strokes = List<Line>(), x = 0.0, last_middle = 0.0
  var has_above = false, has_below = false
  for c in unicode.nfd(text).chars {
    if c == ' ' {
      x += word_gap + letter_gap
    } else if accent(c) is some(source) {
      edit is_taken = if c == cedilla { has_below } else { has_above }
      if is_taken { return none }
      is_taken = true

      glyph = parse_glyph(source)
      strokes += glyph.at(last_middle - glyph.width / 2.0, 0.0, 1.0)
    } else {
      glyph = try alphabet.get("{c}")
      strokes += glyph.at(x, 0.0, 1.0)
      last_middle = x + glyph.width / 2.0
      (has_above, has_below) = (false, false)
      x += glyph.width + letter_gap
    }
  }

  Lettering { strokes, width: max(x - letter_gap, letter_gap) }
}

pub fn Lettering.at(self, x: F64, y: F64, size: F64) -> List<Line> {
  @strokes.map(stroke => shifted(x, y, size).place_all(stroke))
}

// For the program's own words, which the alphabet covers.
pub fn label(text: Str) -> Lettering { spell(text) else panic("the alphabet covers every label") }

pub fn centred(text: Str, middle: Point, size: F64) -> List<Line> {
  letters = label(text)
  letters.at(middle.x - letters.width * size / 2.0, middle.y - size / 2.0, size)
}

test "it spells French and Wolof names, and says when it can't spell one" {
  expect spell("NDÈYE ÑAAŊ, AÏDA ÇA ËPP 2027!") is not none
  expect spell("the quick brown fox jumps over a lazy dog") is not none
  expect spell("الحمد لله") is none
}

test "an accent sits over its letter and takes no room" {
  expect label("É").width == label("E").width
  expect label("É").strokes[2].all(point => point.y > 1.0 and 0.0 < point.x < label("E").width)
}

test "two accents over one letter are left to the viewer's font" {
  expect spell("NGUYỄN") is none

  // One above and one below don't meet.
  expect spell("Ḉ") is not none
}

test "a letter's accents are brushed clear of each other, or not brushed at all" {
  marks = List.filled_by(0x70, at => u32(0x300 + at)).filter_map(code => Char.of(code))
  letter = each("E", "I", "Ŋ")
  start = label(letter).strokes.size
  between = each("", " ")
  for first in marks {
    one = spell("{letter}{first}") else continue
    for second in marks {
      if spell("{letter}{first}{between}{second}") is none { continue }
      other = label("{letter}{second}")
      for a in one.strokes[start..].flat_map(stroke => copy stroke) {
        // That's more than the brush's width and the longest step between two points together.
        expect other.strokes[start..].all(stroke => stroke.all(b => (b - a).length() > 0.6))
      }
    }
  }
}
