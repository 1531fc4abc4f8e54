// These tests measure the sheets as they're written.
import ./crew { Haulers }
import ./kit { Kit, Place }
import ./printout { Ink, box_around, coincide, read_page }
import ./sea { Sea }

// A file has two decimal places, so a point may be this far from where it belongs.
const rounding = 0.008

// How far a piece was moved to where its cut is printed.
fn offset_of(card: Piece, cut: Ink) -> Point { cut.lines[0][0] - card.outline[0] }

// `printed` runs from the piece's ground colour to its cut.
fn expect_whole(card: Piece, printed: [Ink]) {
  cut = printed[printed.size - 1]
  offset = offset_of(card, cut)
  closed = ([card.outline] + card.holes).map(line => line + [line[0]])
  expect (card.name, coincide(cut.lines, closed, offset, rounding)) == (card.name, true)
  expect cut.clips.is_empty() and cut.pen == Pen { colour: 0, width: 0.15 }

  // Paint stays on its own card.
  for ink in printed[1..=printout.inks(card.paint).size] {
    expect coincide(ink.clips[0], [card.outline] + card.holes, offset, rounding)
  }

  // The name is drawn small and scaled up, along with its rounding.
  for at, drawn in printout.inks(card.printed()) {
    expect printed[at].colour == drawn.colour and (printed[at].pen is none) == (drawn.pen is none)
    expect (card.name, coincide(printed[at].lines, drawn.lines, offset, 0.05)) == (card.name, true)
  }

  // The lesson says that dashes fold away from you, and dots toward you.
  creases = printed.filter(ink => ink.colour == piece.ink and is_broken(ink))
  expect creases.size == card.folds.size
  for at, fold in card.folds {
    expect coincide(creases[at].lines, [[fold.from, fold.to]], offset, rounding)
    expect is_dotted(creases[at]) == (fold.crease is :valley)
  }
}

fn is_broken(ink: Ink) -> Bool { ink.pen is some(pen) and not pen.dashes.is_empty() }

fn is_dotted(ink: Ink) -> Bool { ink.pen is some(pen) and pen.dashes[0] < pen.width }

test "as it's written, each piece is whole, at true size, unmirrored and clear of the others" (
  sea: Sea,
  variation: u8,
  haulers: Haulers,
) {
  set_time_limit(120s)
  for sheet in Kit("Ndèye Aïda", sea, variation, haulers).sheets() {
    printed = read_page(sheet.to_svg())
    ends = List.filled_by(printed.size, at => at).filter(at => printed[at].is_cut())
    expect ends.size == sheet.pieces().size
    printout.expect_clear(ends.map(end => box_around(printed[end].lines[0])))
    for at, card in sheet.pieces() {
      expect_whole(card, printed[..=ends[at]].last_items(printout.inks(card.printed()).size))
    }
  }
}

test "the ruler is 50 mm long, and the key shows dashes for away and dots for toward" {
  printed = read_page(Sheet { title: "Empty", rows: [] }.to_svg())
  [ruler] = printed.filter(ink => ink.colour == 0) else panic("there's one ruler")
  (low, high) = box_around(ruler.lines.flat_map(line => line))
  expect high.x - low.x == 50.0

  for (words, has_dots) in [("fold away", false), ("fold toward you", true)] {
    at = printed.find_where(ink => ink.spells(words))
    expect at is some(caption) and is_dotted(printed[caption - 1]) == has_dots
  }
}

test "a fleet's sheets give their place and their boat, clear of all else that's printed" (
  sea: Sea,
  variation: u8,
) {
  set_time_limit(120s)
  sheets = Kit("Ndèye Aïda", sea, variation, place: Place { number: 12, shores: 12 }).sheets()
  expect sheets[4].label is none
  for sheet in sheets[..4] {
    // The first ink is the paper, and paint is clipped to its own piece.
    printed = read_page(sheet.to_svg())
    at = printed.find_where(ink => ink.spells("Shore 12:")) else panic("the place is written")
    expect printed[at + 1].spells("NDÈYE AÏDA")
    [place, name] = printed[at..at + 2].map(ink => box_around(ink.lines.flat_map(line => line)))
      else panic("a label has two parts")
    expect 16.0 <= place.0.x and place.1.x + 2.0 < name.0.x
    expect [place, name].all(((low, high)) => 8.0 < low.y and high.y < 18.0)
    for ink in printed[1..at] + printed[at + 2..] {
      expect (ink.clips.first() else ink.lines).all(line => line.all(point => point.y > 22.0))
    }
  }
}

test "any name keeps within the margins of A4 and US Letter" (name: Text) {
  label = Label { place: 12, name: "{each("", "W", "Ç ", "ل", "漢").repeat(200)}N{name}" }
  :clipped(_, [_, :placed(frame, [letters])]) = label.printed() else panic("a label has a name")
  right = match letters {
    :text(_, width, _, _) => width
    :stroke(lines, _) => box_around(lines.flat_map(line => line)).1.x
    else => panic("a name is set or brushed")
  }

  expect frame.place(xy(right, 0.0)).x <= 281.0
}
