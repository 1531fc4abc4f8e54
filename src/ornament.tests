import ./geometry { Frame }
import ./printout
import ./samples { any_hull, hull_at_limits }

fn Frame.undo(self, point: Point) -> Point {
  offset = point - @origin
  xy(offset.cross(@up), @across.cross(offset)) / @across.cross(@up)
}

fn painted(seed: u64) -> (Hull, Drawing) {
  var rng = random.new(seed)
  shape = Hull.invent(edit rng)
  (shape, Livery.invent(edit rng).hull_paint(shape, "Ndar"))
}

// Both points of each pair are painted, and in one colour.
fn expect_same_paint(paint: Drawing, pairs: [(Point, Point)]) {
  points = pairs.flat_map(((one, other)) => [one, other])
  for pair in printout.colours_at(printout.inks(paint), points).chunks(2) {
    expect pair[0] != printout.bare_paper and pair[0] == pair[1]
  }
}

test "the colour is the same on both sides of every fold in the hull" (seed: u64) {
  (shape, paint) = painted(seed)
  pairs = shape.shell().folds.flat_map(fold => {
    aside = (fold.to - fold.from).normalize_or_zero().perpendicular() * 1e-10
    points = curve(50, t => fold.from.mix(fold.to, 0.0071 + 0.9853 * t))
    points.map(point => (point + aside, point - aside))
  })

  expect_same_paint(paint, pairs)
}

test "the two sides' bands meet all around the bow and the stern" (seed: u64) {
  (shape, paint) = painted(seed)
  ends = shape.shell().outline.filter(point => point.x.abs() > hull.stem)
  expect_same_paint(paint, ends.map(point => (point, xy(point.x, -point.y))))
}

test "the name is on both sides, with its top toward the gunwale, and isn't mirrored" {
  (_, paint) = painted(1)
  [:placed(near, near_name), :placed(far, far_name)] = paint.last_items(2) else panic("no names")
  expect near_name == far_name and not near_name.is_empty()
  expect near.origin.y > 5.0 and near.up.y > 0.0 and near.across.cross(near.up) > 0.0
  expect far.origin.y < -5.0 and far.up.y < 0.0 and far.across.cross(far.up) > 0.0
}

test "fifty boats get fifty different sets of colours and patterns" {
  liveries = List.filled_by(50, seed => {
    var rng = random.new(seed)
    Livery { ..Livery.invent(edit rng), chevron_width: 0.0 }
  })

  expect liveries.all(livery => liveries.count(other => other == livery) == 1)
}

// The lowest and highest paint in a row of the name or its shadow, at each place along it.
data Span { x: F64, low: F64, high: F64 }

fn spans(mark: Mark) -> List<Span> {
  :placed(frame, [letters]) = mark else panic("a row has a place")
  unit: List<Span> = match letters {
    :stroke(lines, pen) => lines.flat_map(line => line.map(point => {
      Span { x: point.x, low: point.y - pen.width / 2.0, high: point.y + pen.width / 2.0 }
    }))
    :clipped([box], [:text(_, width, _, _)]) => {
      (low, high) = printout.box_around(box)
      [0.0, width / 2.0, width].map(x => Span { x, low: low.y, high: high.y })
    }
    else => panic("a row is brushed, or else clipped, since the viewer's font may reach any height")
  }

  unit.map(span => {
    (low, high) = (frame.place(xy(span.x, span.low)), frame.place(xy(span.x, span.high)))
    Span { x: low.x, low: low.y, high: high.y }
  })
}

// The clear height between the two rows of a name.
fn gap_between(plate: [Mark]) -> F64 {
  expect plate.size == 4
  foot = plate[..2].flat_map(spans).min_by(span => span.low) else panic("a row has paint")
  head = plate[2..].flat_map(spans).max_by(span => span.high) else panic("a row has paint")
  foot.low - head.high
}

test "the accents of a name's lower row stand clear of the upper row" {
  var rng = random.new(1)
  name = each("Mame Coumba Bang et Ndèye Aïda", "Serigne Babacar Sy Ndèye Aïda Sène")
  paint = Livery.invent(edit rng).hull_paint(Hull.invent(edit rng), name)
  expect paint.last() is some(:placed(_, plate)) and gap_between(plate) > 0.3
}

// Between them, these have every accent, and each character that reaches above or below a capital.
// From "Ễ" on, they put their row in the viewer's font.
const endings = "E È É Ê Ñ Ï Ç Ḉ Ŋ Ŋ̧ Q , ; ( ) / .\u{0327} Ễ Œ Ș ي أَ Ệ̣̣̃̃̃"

fn expect_rows_fit(shape: Hull, name: Str) {
  var rng = random.new(1)
  paint = Livery.invent(edit rng).hull_paint(shape, name)
  for side, mark in paint.last_items(2) {
    :placed(frame, plate) = mark else panic("a name has a place")
    expect (name, gap_between(plate) > 0.1 * plate_size(plate)) == (name, true)
    expect nameplate.is_legible(name) == (plate_size(plate) >= 1.5)

    // The band bends up with the gunwale, and ends at the girdles.
    for span in plate.flat_map(spans) {
      for y in [span.low, span.high] {
        point = Side.all[side].frame().undo(frame.place(xy(span.x, y)))
        is_inside =
          point.x.abs() < 28.0 and field_bottom < point.y - shape.sheer(point.x) < field_top
        expect (name, is_inside) == (name, true)
      }
    }
  }
}

fn plate_size(plate: [Mark]) -> F64 {
  [.., :placed(frame, _)] = plate else panic("a row has a place")
  frame.up.y
}

// Each row begins and ends with its own ending.
fn two_rows(upper: Str, lower: Str, length: Int) -> Text {
  [upper, lower].map(ending => "{ending}{"M".repeat(length)}{ending}").join(" ")
}

test "any two rows stand apart, and inside the band of the hull that bends it most" {
  shape = hull_at_limits(reach: :least, lift: :most, sweep: :least)
  for upper in endings.words() {
    for lower in endings.words() { expect_rows_fit(shape, two_rows(upper, lower, 19)) }
  }
}

test "two rows of any length stand apart, and inside the band of any hull" (
  seed: u64,
  upper: u8,
  lower: u8,
  length: u8,
) {
  all = endings.words().list()
  name = two_rows(all[Int(upper) % all.size], all[Int(lower) % all.size], 19 + Int(length))
  expect_rows_fit(any_hull(seed), name)
}
