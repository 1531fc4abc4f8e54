// Lays pieces out on A4 sheets. They keep to the middle, so that they also fit US Letter.
import ./drawing { Drawing, Mark, Pen }
import ./geometry { Line, Point, rectangle, shifted, xy }
import ./lettering
import ./nameplate
import ./piece { Crease, Piece }
import ./strength

pub const page = xy(297.0, 210.0)

const left = 16.5
pub const row_width = page.x - 2.0 * left
const heading_line = 198.0
const label_line = 11.0
const gap = 6.0

// Which shore of a fleet a sheet is for, and its boat's name.
pub data Label { place: Int, name: Text }

pub data Sheet { title: Text, label: Label? = none, rows: List<List<Piece>> }

pub fn Sheet.file_name(self) -> Text {
  usual = "{@title.lower_ascii().replace(" ", "-")}.svg"
  if @label is some(label) { "{label.place.zero_pad(2)}-{usual}" } else { usual }
}

// How far each piece is moved to put it on the page, row by row from the top.
pub fn Sheet.offsets(self) -> List<Point> {
  var offsets = List<Point>(), top = heading_line - 2.0 - gap
  for row in @rows {
    var x = left, tallest = 0.0
    for card in row {
      (low, high) = card.bounds()
      offsets.push(xy(x - low.x, top - high.y))
      x += high.x - low.x + gap
      tallest = max(tallest, high.y - low.y)
    }

    top -= tallest + gap
  }

  offsets
}

pub fn Sheet.pieces(self) -> List<Piece> { @rows.flat_map(row => row) }

fn caption(text: Str, x: F64, y: F64, size: F64 = 2.2) -> Mark {
  :stroke(lettering.label(text).at(x, y, size), Pen { colour: piece.ink, width: size * 0.11 })
}

// The title, a key to the folds, and a ruler that shows whether the printer kept the true size.
fn heading(title: Str) -> Drawing {
  var marks: Drawing = [caption(title, left, heading_line, 3.6)]
  y = heading_line + 1.0
  for (crease, x, words) in [
    (Crease.mountain, 100.0, "fold away"),
    (Crease.valley, 138.0, "fold toward you"),
  ] {
    pen = Pen { colour: piece.ink, width: 0.4, dashes: crease.dashes() }
    marks += [:stroke([[xy(x, y), xy(x + 11.0, y)]], pen), caption(words, x + 13.0, heading_line)]
  }

  var ruler: List<Line> = [[xy(230.0, y), xy(280.0, y)]]
  for x in 230..=280 by 10 { ruler.push([xy(F64(x), y - 1.0), xy(F64(x), y + 1.0)]) }
  marks + [
    caption("this must be 50 mm", 193.0, heading_line),
    :stroke(ruler, Pen { colour: 0, width: 0.2 }),
  ]
}

// It runs along the foot of the sheet, below the pieces.
fn Label.printed(self) -> Mark {
  size = 3.6
  words = "Shore {@place}:"
  start = left + (lettering.label(words).width + 1.0) * size
  name = nameplate.caption(@name, (page.x - left - start) / size, piece.ink)

  // The viewer's font may stack accents to any height.
  margin = rectangle(0.0, 0.0, page.x, label_line + 2.0 * size)
  :clipped(
    [margin],
    [caption(words, left, label_line, size), :placed(shifted(start, label_line, size), [name])],
  )
}

pub fn Sheet.to_svg(self) -> Text {
  // No piece is printed until it has been searched for a weak point, and none was found.
  claim before Piece.printed(card) { strength.weak_point(card) returned none }

  var marks: Drawing = [:fill([rectangle(0.0, 0.0, page.x, page.y)], 0xffffff)]
  marks += heading(@title)
  if @label is some(label) { marks.push(label.printed()) }

  offsets = @offsets()
  for at, card in @pieces() {
    if strength.weak_point(card) is not none { panic("no design has a frail piece") }

    (low, high) = card.bounds()
    marks.push(caption(card.name, offsets[at].x + low.x, offsets[at].y + high.y + 1.5))
    marks.push(:placed(shifted(offsets[at].x, offsets[at].y), card.printed()))
  }

  drawing.to_svg(@title, page, marks)
}
