import ./geometry { Frame }
import ./printout

pub fn painted(seed: u64) -> (Hull, Drawing) {
  var rng = random.new(seed)
  shape = Hull.invent(edit rng)
  (shape, Livery.invent(edit rng).hull_paint(shape, "Ndar"))
}

fn Frame.undo(self, point: Point) -> Point {
  offset = point - @origin
  xy(offset.cross(@up), @across.cross(offset)) / @across.cross(@up)
}

// Whether a point of the hull's card is in the band behind the name, on that side. The band bends
// up with the gunwale, and ends at the girdles.
pub fn is_in_name_band(shape: Hull, side: Side, on_card: Point) -> Bool {
  point = side.frame().undo(on_card)
  point.x.abs() < 28.0 and field_bottom < point.y - shape.sheer(point.x) < field_top
}

// Both points of each pair are painted, and in one colour.
fn expect_same_paint(paint: Drawing, pairs: [(Point, Point)]) {
  points = pairs.flat_map(((one, other)) => [one, other])
  for pair in printout.colours_at(printout.inks(paint), points).chunks(2) {
    expect pair[0] != printout.bare_paper and pair[0] == pair[1]
  }
}

test "the colour is the same on both sides of every fold in the hull" (seed: u64) {
  (shape, paint) = painted(seed)
  pairs = shape.shell().folds.flat_map(fold => {
    aside = (fold.to - fold.from).normalize_or_zero().perpendicular() * 1e-10
    points = curve(50, t => fold.from.mix(fold.to, 0.0071 + 0.9853 * t))
    points.map(point => (point + aside, point - aside))
  })

  expect_same_paint(paint, pairs)
}

test "the two sides' bands meet all around the bow and the stern" (seed: u64) {
  (shape, paint) = painted(seed)
  ends = shape.shell().outline.filter(point => point.x.abs() > hull.stem)
  expect_same_paint(paint, ends.map(point => (point, xy(point.x, -point.y))))
}

test "fifty boats get fifty different sets of colours and patterns" {
  liveries = List.filled_by(50, seed => {
    var rng = random.new(seed)
    Livery { ..Livery.invent(edit rng), chevron_width: 0.0 }
  })

  expect liveries.all(livery => liveries.count(other => other == livery) == 1)
}
