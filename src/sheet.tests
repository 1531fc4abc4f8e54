// These tests measure the sheets as they're written.
import ./kit { Kit }
import ./printout { Ink, box_around, coincide, read_page }
import ./sea { Sea }

// A file has two decimal places, so a point may be this far from where it belongs.
const rounding = 0.008

// How far a piece was moved to where its cut is printed.
fn offset_of(card: Piece, cut: Ink) -> Point { cut.lines[0][0] - card.outline[0] }

// `printed` runs from the piece's ground colour to its cut.
fn expect_whole(card: Piece, printed: [Ink]) {
  cut = printed[printed.size - 1]
  offset = offset_of(card, cut)
  closed = ([card.outline] + card.holes).map(line => line + [line[0]])
  expect (card.name, coincide(cut.lines, closed, offset, rounding)) == (card.name, true)
  expect cut.clips.is_empty() and cut.pen == Pen { colour: 0, width: 0.15 }

  // Paint stays on its own card.
  for ink in printed[1..=printout.inks(card.paint).size] {
    expect coincide(ink.clips[0], [card.outline] + card.holes, offset, rounding)
  }

  // The name is drawn small and scaled up, along with its rounding.
  for at, drawn in printout.inks(card.printed()) {
    expect printed[at].colour == drawn.colour and (printed[at].pen is none) == (drawn.pen is none)
    expect (card.name, coincide(printed[at].lines, drawn.lines, offset, 0.05)) == (card.name, true)
  }

  // The lesson says that dashes fold away from you, and dots toward you.
  creases = printed.filter(ink => ink.colour == piece.ink and is_broken(ink))
  expect creases.size == card.folds.size
  for at, fold in card.folds {
    expect coincide(creases[at].lines, [[fold.from, fold.to]], offset, rounding)
    expect is_dotted(creases[at]) == (fold.crease is :valley)
  }
}

fn is_broken(ink: Ink) -> Bool { ink.pen is some(pen) and not pen.dashes.is_empty() }

fn is_dotted(ink: Ink) -> Bool { ink.pen is some(pen) and pen.dashes[0] < pen.width }

fn expect_clear(cuts: [Ink]) {
  boxes = cuts.map(cut => box_around(cut.lines[0]))
  for at, (low, high) in boxes {
    expect 16.0 <= low.x and high.x <= 281.0 and 8.0 <= low.y and high.y <= 192.0
    for (other_low, other_high) in boxes[..at] {
      expect low.x >= other_high.x + 4.0 or high.y <= other_low.y - 4.0
    }
  }
}

test "as it's written, each piece is whole, at true size, unmirrored and clear of the others" (
  sea: Sea,
  variation: u8,
) {
  set_time_limit(120s)
  for sheet in Kit("Ndèye Aïda", sea, variation).sheets() {
    printed = read_page(sheet.to_svg())
    ends = List.filled_by(printed.size, at => at).filter(at => printed[at].is_cut())
    expect ends.size == sheet.pieces().size
    expect_clear(ends.map(end => printed[end]))
    for at, card in sheet.pieces() {
      expect_whole(card, printed[..=ends[at]].last_items(printout.inks(card.printed()).size))
    }
  }
}

test "the ruler is 50 mm long, and the key shows dashes for away and dots for toward" {
  printed = read_page(Sheet { title: "Empty", rows: [] }.to_svg())
  [ruler] = printed.filter(ink => ink.colour == 0) else panic("there's one ruler")
  (low, high) = box_around(ruler.lines.flat_map(line => line))
  expect high.x - low.x == 50.0

  for (words, has_dots) in [("fold away", false), ("fold toward you", true)] {
    at = printed.find_where(ink => ink.spells(words))
    expect at is some(caption) and is_dotted(printed[caption - 1]) == has_dots
  }
}
