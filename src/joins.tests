// Where a picture runs from one piece onto another, these tests compare the colours on the two
// sides of the join. They take them from the written sheets, glue patches and all.
import vectors { Vec3 }
import ./geometry { Line, Point, curve, xy }
import ./kit { Kit }
import ./piece { Piece, Seam }
import ./printout { Ink }
import ./sea { Sea, Weather }
import ./sheet { Sheet }

// A piece, and the page that it's on, without the lines that are cut or scored.
data Printed { card: Piece, page: List<Ink>, offset: Point }

fn Printed.new(sheets: [Sheet], name: Str) -> Printed {
  for sheet in sheets {
    at = sheet.pieces().find_where(card => card.name == name) else continue
    card = sheet.pieces()[at]
    page = printout.read_page(sheet.to_svg())
    offset = page.filter(ink => ink.is_cut())[at].lines[0][0] - card.outline[0]
    return Printed {
      card,
      page: page.filter(ink => not ink.is_cut() and not is_score(ink)),
      offset,
    }
  }

  panic("the kit has this piece")
}

fn is_score(ink: Ink) -> Bool {
  ink.pen is some(pen) and not pen.dashes.is_empty() and ink.colour is 0x20262b | 0xffffff
}

fn Printed.seam(self, name: Str) -> Seam {
  @card.seams.first_where(seam => seam.name == name) else panic("the piece has this seam")
}

fn Printed.colours_at(self, points: [Point]) -> List<Vec3<F64>> {
  printout.colours_at(@page, points.map(point => point + @offset))
}

// The colours along a line that's `aside` to the left of a seam, about every 0.1 mm.
fn Printed.beside(self, name: Str, aside: F64) -> List<Vec3<F64>> {
  Seam { from, to, .. } = @seam(name)
  left = (to - from).normalize_or_zero().perpendicular() * aside
  steps = geometry.steps_in(geometry.distance(from, to), 0.11)
  @colours_at(curve(steps, t => from.mix(to, 0.00071 + 0.99853 * t) + left))
}

const hair = 1e-9

fn expect_runs_on(one: [Vec3<F64>], other: [Vec3<F64>]) {
  expect one.size == other.size
  expect List.filled_by(one.size, at => at).filter(at => one[at] != other[at]) == []

  // Two bare edges would match too, so some chalk has to cross.
  expect one.count(colour => colour.x > one[0].x + 40.0 or colour.x < one[0].x - 40.0) >= 3
}

test "the sky runs on across its join, in any weather" {
  sheets = Kit("Ndar", Sea { weather: each(Weather.all), seed: u64(each(0..4)) }).sheets()
  expect_runs_on(
    Printed(sheets, "Sky over the sea").beside("M1", hair),
    Printed(sheets, "Sky over the town").beside("M1", -hair),
  )
}

test "the rope's strands run on across its splice, wherever the crew's size puts it" {
  sheets = Kit("Ndar", Sea { seed: u64(each(0..10)) }, haulers: each(5, 8, 9, 10)).sheets()
  expect_runs_on(
    Printed(sheets, "Towline").beside("D2", hair),
    Printed(sheets, "Rope and sled").beside("D2", -hair),
  )
}

test "the tide lines run onto each rail at its fold, and off it at its lip" {
  sheets = Kit("Ndar", Sea { seed: u64(each(0..10)) }).sheets()
  sand = Printed(sheets, "Beach")
  for (name, seam, inward) in [("Near rail", "L1", 1.0), ("Far rail", "L2", -1.0)] {
    rail = Printed(sheets, name)
    expect_runs_on(sand.beside(seam, -hair * inward), rail.beside(seam, hair * inward))

    // The hem is folded under, and the other 11 mm show.
    expect_runs_on(
      rail.beside(seam, (11.0 - hair) * inward),
      sand.beside(seam, (11.0 + hair) * inward),
    )
  }
}

// Points on a seam in the middle of each of a girdle's stripes, which lie around one of its ends.
fn in_girdle(seam: Seam) -> Line {
  [(seam.from, seam.to), (seam.to, seam.from)]
    .filter(((end, _)) => end.x.abs() == 30.0)
    .flat_map(((end, far)) => [0.3, 1.2].map(step => end + (far - end).normalize_or_zero() * step))
}

test "the girdles run over the deck from one side of the hull to the other" {
  sheets = Kit("Ndar", Sea {}, each(0..10)).sheets()
  (hull, deck) = (Printed(sheets, "Hull"), Printed(sheets, "Deck"))
  for name in ["B1", "B2", "B3", "B4", "B5", "B6"] {
    stripes = hull.colours_at(in_girdle(hull.seam(name)))
    expect stripes == deck.colours_at(in_girdle(deck.seam(name)).map(p => xy(p.x, p.y * 0.99)))
    expect stripes[0] != stripes[1]
  }
}
