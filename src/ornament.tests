import ./geometry { Frame }
import ./strength

fn Frame.undo(self, point: Point) -> Point {
  offset = point - @origin
  xy(offset.cross(@up), @across.cross(offset)) / @across.cross(@up)
}

// The last colour that's filled over a point, which is the one that a printer would put there.
fn colour_at(marks: [Mark], point: Point) -> Colour? {
  for mark in reverse marks {
    found: Colour? = match mark {
      :fill(outlines, colour) if outlines.any(line => strength.encloses(line, point)) => colour
      :clipped(outlines, inner) if strength.encloses(outlines[0], point) => colour_at(inner, point)
      :placed(frame, inner) => colour_at(inner, frame.undo(point))
      else => none
    }

    if found is not none { return found }
  }

  none
}

fn painted(seed: u64) -> (Hull, Drawing) {
  var rng = random.new(seed)
  shape = Hull.invent(edit rng)
  (shape, Livery.invent(edit rng).hull_paint(shape, "Ndar"))
}

test "the colour is the same on both sides of every fold in the hull" (seed: u64) {
  (shape, paint) = painted(seed)
  for fold in shape.shell().folds {
    aside = (fold.to - fold.from).normalize_or_zero().perpendicular() * 1e-10
    for point in curve(50, t => fold.from.mix(fold.to, 0.0071 + 0.9853 * t)) {
      expect colour_at(paint, point + aside) is some(colour)
        and colour_at(paint, point - aside) == colour
    }
  }
}

test "the two sides' bands meet all around the bow and the stern" (seed: u64) {
  (shape, paint) = painted(seed)
  for point in shape.shell().outline.filter(point => point.x.abs() > hull.stem) {
    expect colour_at(paint, point) is some(colour)
      and colour_at(paint, xy(point.x, -point.y)) == colour
  }
}

test "the name is on both sides, with its top toward the gunwale, and isn't mirrored" {
  (_, paint) = painted(1)
  [:placed(near, near_name), :placed(far, far_name)] = paint.last_items(2) else panic("no names")
  expect near_name == far_name and not near_name.is_empty()
  expect near.origin.y > 5.0 and near.up.y > 0.0 and near.across.cross(near.up) > 0.0
  expect far.origin.y < -5.0 and far.up.y < 0.0 and far.across.cross(far.up) > 0.0
}

test "fifty boats get fifty different sets of colours and patterns" {
  liveries = List.filled_by(50, seed => {
    var rng = random.new(seed)
    Livery { ..Livery.invent(edit rng), chevron_width: 0.0 }
  })

  expect liveries.all(livery => liveries.count(other => other == livery) == 1)
}

// The lowest and highest paint in a row of the name or its shadow, at each place along it.
data Span { x: F64, low: F64, high: F64 }

fn spans(mark: Mark) -> List<Span> {
  :placed(frame, [letters]) = mark else panic("a row has a place")
  unit: List<Span> = match letters {
    :stroke(lines, pen) => lines.flat_map(line => line.map(point => {
      Span { x: point.x, low: point.y - pen.width / 2.0, high: point.y + pen.width / 2.0 }
    }))
    else => panic("a row is brushed")
  }

  unit.map(span => {
    (low, high) = (frame.place(xy(span.x, span.low)), frame.place(xy(span.x, span.high)))
    Span { x: low.x, low: low.y, high: high.y }
  })
}

// The clear height between the two rows of a name.
fn gap_between(plate: [Mark]) -> F64 {
  expect plate.size == 4
  foot = plate[..2].flat_map(spans).min_by(span => span.low) else panic("a row has paint")
  head = plate[2..].flat_map(spans).max_by(span => span.high) else panic("a row has paint")
  foot.low - head.high
}

test "the accents of a name's lower row stand clear of the upper row" {
  var rng = random.new(1)
  name = each("Mame Coumba Bang et Ndèye Aïda", "Serigne Babacar Sy Ndèye Aïda Sène")
  paint = Livery.invent(edit rng).hull_paint(Hull.invent(edit rng), name)
  expect paint.last() is some(:placed(_, plate)) and gap_between(plate) > 0.3
}
