import ./geometry { Point, xy }
import ./printout
import ./samples { either_shore, front_of, hull_at_limits, pieces_of }

// The box around each piece, where it lies on its sheet.
fn boxes_on(page: Sheet) -> List<(Point, Point)> {
  offsets = page.offsets()
  bounds = page.pieces().map(card => card.bounds())
  List.filled_by(bounds.size, at => (bounds[at].0 + offsets[at], bounds[at].1 + offsets[at]))
}

test "pieces keep clear of each other, and of the margins of A4 and US Letter" (sea: Sea) {
  for page in either_shore(sea).sheets() { printout.expect_clear(boxes_on(page)) }
}

test "any crew fits on the sheet with the largest hull, above a fleet's label" (sea: Sea) {
  shape = hull_at_limits(reach: :most, lift: :most, sweep: :least)
  boxes = boxes_on(Kit { ..Kit("Ndar", sea, haulers: each(3..=10)), shape }.sheets()[0])
  printout.expect_clear(boxes)
  expect boxes.all(((low, _)) => low.y > 22.0)
}

test "the size of the crew changes no piece but theirs and their rope" (
  sea: Sea,
  variation: u8,
  haulers: Haulers,
) {
  five = Kit("Ndar", sea, variation).sheets()
  chosen = Kit("Ndar", sea, variation, haulers).sheets()
  expect chosen[1..] == five[1..] and chosen[0].pieces().size == five[0].pieces().size
  for card in five[0].pieces() {
    expect card.name is "Crew" | "Rope and sled" | "Towline" or chosen[0].pieces().has(card)
  }
}

test "every wave ends level with the sand" (sea: Sea) {
  kit = either_shore(sea)
  for row in tray.Row.all {
    outline = kit.wave(row).outline
    expect outline.filter(point => point.x == 250.0).max_by(point => point.y) == xy(250.0, 28.0)
  }
}

test "a shore in front of another differs only in its far wave, and in having no sky" (sea: Sea) {
  pieces = pieces_of(Kit("Ndar", sea)).filter(card => not card.name.starts_with("Sky over"))
  in_front = pieces_of(Kit("Ndar", sea, place: front_of(2)))
  expect in_front.size == pieces.size
  for at, card in pieces {
    lowered = in_front[at]
    if card.name != "Floor and far wave" {
      expect lowered == card
      continue
    }

    seams = card.seams.filter(seam => seam.name != "M2")
    expect lowered == Piece { ..card, seams, outline: lowered.outline, paint: lowered.paint }
    for step, point in card.outline {
      cut = lowered.outline[step]
      expect if point.y > 28.0 { cut.x == point.x and cut.y <= 28.0 } else { cut == point }
    }
  }
}
