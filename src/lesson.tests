// These tests tie the lesson's letters to the seams, and to what's printed on the pieces.
import ./fleet
import ./piece { Piece, Seam }
import ./printout { Ink }
import ./roster { Boat }
import ./samples { front_of, pieces_of, plain_kit }
import ./sea { Sea }
import ./strength

// What the lesson tells the builder to glue, as a builder would understand it. The first piece has
// the seam's letter on it. So does the second if `is_on_both`, and otherwise it's glued on its
// blank side.
data Joint { step: Step, seams: Text, first: Text, second: Text, is_on_both: Bool }

fn joint(step: Step, seams: Str, first: Str, second: Str, is_on_both: Bool = true) -> Joint {
  Joint { step, seams, first, second, is_on_both }
}

const floor = "Floor and far wave"

const joints: List<Joint> = [
  joint(:hull, "A1 A2", "Hull", "Hull", false),
  joint(:hull, "B1 B2 B3 B4 B5 B6", "Deck", "Hull", false),
  joint(:keel, "C", "Keel", "Hull"),
  joint(:keel, "D1", "Towline", "Keel"),
  joint(:keel, "D2", "Rope and sled", "Towline", false),
  joint(:tabs, "E1 E2", "Keel", "Keeper"),
  joint(:waves, "F1", "Near wave", floor),
  joint(:waves, "F2", "Hiding wave", floor),
  joint(:waves, "F3", "Slotted wave", floor),
  joint(:waves, "G1", "Sea end", "Near wave"),
  joint(:waves, "G2", "Sea end", "Hiding wave"),
  joint(:waves, "G3", "Sea end", "Slotted wave"),
  joint(:waves, "G4", "Sea end", floor),
  joint(:waves, "G5", "Sea end", floor, false),
  joint(:beach, "H1 H2 H3", "Bank", "Beach", false),
  joint(:beach, "H4 H5 H6", "Land end", "Beach", false),
  joint(:beach, "J1", "Near wave", "Bank"),
  joint(:beach, "J2", "Hiding wave", "Bank"),
  joint(:beach, "J3", "Slotted wave", "Bank"),
  joint(:beach, "J4", floor, "Bank"),
  joint(:beach, "J5", "Bank", floor, false),
  joint(:crew, "K", "Crew", "Rope and sled"),
  joint(:crew, "L1", "Near rail", "Beach"),
  joint(:crew, "L2", "Far rail", "Beach"),
  joint(:sky, "M1", "Sky over the sea", "Sky over the town", false),
  joint(:sky, "M2", "Sky over the sea", floor, false),
  joint(:sky, "M3", "Sky over the town", "Beach", false),
]

fn lesson_at(place: Place?) -> Text { to_svg(Kit("Ndar", Sea {}, place: place)) }

// A to Z, alone or with a digit.
fn possible_letters() -> List<Text> {
  var letters = List<Text>()
  for c in "ABCDEFGHIJKLMNOPQRSTUVWXYZ".chars {
    letters.push("{c}")
    for digit in 0..=9 { letters.push("{c}{digit}") }
  }

  letters
}

// The letters that are written in a drawing, and where, from left to right.
fn letters_in(marks: [Mark]) -> List<(Text, Point)> {
  var found = List<(Text, Point)>()
  for ink in printout.inks(marks.filter(mark => mark is :stroke(_, _))) {
    for letter in possible_letters() {
      if ink.spells(letter) { found.push((letter, ink.middle())) }
    }
  }

  found.sorted_by(each => each.1.x)
}

fn letters_said(step: Step) -> List<Text> {
  separators = ascii_set(" \n(),.")
  possible_letters().filter(letter => words(step).split_in(separators).has(letter))
}

fn letters_sketched(step: Step) -> List<Text> {
  var chalk = Chalk(0)
  sketch(edit chalk, plain_kit(), step)
  letters_in(chalk.marks).map(each => each.0)
}

test "each seam joins the two pieces that the lesson joins with its letter" {
  var expected = List<(Text, Text)>(), found = List<(Text, Text)>()
  for glued in joints {
    for seam in glued.seams.words() { expected += [(seam, glued.first), (seam, glued.second)] }
  }

  for card in pieces_of(plain_kit()) { found += card.seams.map(seam => (seam.name, card.name)) }
  expect found.sorted() == expected.sorted()
}

test "a step names each of its own seams, and no other letter" {
  step = each(Step.all)
  seams = joints.filter(glued => glued.step == step).flat_map(glued => glued.seams.words().list())

  // A letter with no digit stands for all of its seams.
  letters = letters_said(step) + letters_sketched(step)
  expect letters.filter(letter => not seams.any(seam => seam.starts_with(letter))) == []
  expect seams.filter(seam => not letters.any(letter => seam.starts_with(letter))) == []
}

test "each letter stands by the words for its own pieces" {
  for (step, phrase) in [
    (Step.hull, "at the bow and the stern (A)"),
    (:hull, "the deck's flaps down and glue them inside (B)"),
    (:keel, "flap C under the hull"),
    (:keel, "the towline under that flap (D1)"),
    (:keel, "its other end on top of the rope (D2)"),
    (:tabs, "to the keeper (E)"),
    (:waves, "the others to the floor (F)"),
    (:waves, "the sea end double, and then to the waves (G). G5 goes under the floor"),
    (:beach, "the land end inside the other (H)"),
    (:beach, "the waves to the bank (J). J5 goes under the floor"),
    (:crew, "the crew to the sled (K)"),
    (:crew, "the hems to the sand (L)"),
    (:sky, "the two halves (M1)"),
  ] {
    expect words(step).words().list().join(" ").contains(phrase)
  }

  // The sketches run from the front to the back, or from the sea to the land.
  expect letters_sketched(:keel) == ["C", "D1", "D2"]
  expect letters_sketched(:waves) == ["F1", "F2", "F3"]
  expect letters_sketched(:crew) == ["L1", "K", "L2"]
  expect letters_sketched(:sky) == ["M2", "M1", "M3"]
}

// The bow and the stern are glued blank side to blank side, so A is in the waste beside them.
fn is_lettered(card: Piece, seam: Seam) -> Bool {
  not seam.name.starts_with("A") and joints.any(glued => {
    glued.seams.words().has(seam.name) and (glued.is_on_both or glued.first == card.name)
  })
}

test "a seam's letter is printed on its piece, beside the middle of that seam" {
  for card in pieces_of(plain_kit()) {
    printed = letters_in(card.printed())
    seams = card.seams.filter(seam => is_lettered(card, seam))
    in_waste: List<Text> = if card.name == "Hull" { ["A", "A", "A", "A"] } else { [] }
    expect printed.map(each => each.0).sorted() == in_waste + seams.map(seam => seam.name).sorted()
    for seam in seams {
      expect printed.any(((letter, place)) => {
        letter == seam.name
          and geometry.distance(place, seam.from.mix(seam.to, 0.5)) < 4.0
          and strength.encloses(card.outline, place)
      })
    }
  }
}

test "the boat's sheet has an A for each of the hull's four tips" {
  expect printout.read_page(plain_kit().sheets()[0].to_svg()).count(ink => ink.spells("A")) == 4
}

test "every letter that the lesson says or sketches can be found on a sheet" {
  printed = pieces_of(plain_kit()).flat_map(card => letters_in(card.printed())).map(each => each.0)
  named = Step.all.flat_map(step => letters_said(step) + letters_sketched(step))
  expect named.filter(letter => not printed.any(each => each.starts_with(letter))) == []
}

// The tips of the hull's cut: the farthest point to each side, above and below its middle.
fn tips_of(cut: Line) -> List<Point> {
  (low, high) = printout.box_around(cut)
  middle = low.mix(high, 0.5)
  [xy(-1.0, -1.0), xy(-1.0, 1.0), xy(1.0, -1.0), xy(1.0, 1.0)].map(corner => {
    half = cut.filter(point => (point.y - middle.y) * corner.y > 0.0)
    half.max_by(point => point.x * corner.x) else panic("the hull has two sides")
  })
}

test "on any hull, an A is in the waste beside each tip, clear of all else that's printed" (
  sea: Sea,
  variation: u32,
  haulers: crew.Haulers,
) {
  printed = printout.read_page(Kit("Ndar", sea, variation, haulers).sheets()[0].to_svg())
  cuts = printed.filter(ink => ink.is_cut()).map(ink => ink.lines[0])
  for tip in tips_of(cuts[0]) {
    letters = printed.filter(ink => ink.spells("A") and geometry.distance(ink.middle(), tip) < 7.0)
    expect letters.size == 1
    expect letters[0].colour == piece.ink and letters[0].clips.is_empty()

    // Paint is clipped to its own piece, so only the paper and the letter are within 1 mm of it.
    strokes = letters[0].lines.flat_map(line => line)
    around = strokes.flat_map(point => geometry.circle(point, 1.0))
    others = printed.filter(ink => ink != letters[0] and ink.clips.is_empty())
    expect printout.colours_at(others, strokes + around).all(colour => colour.x == 255.0)
    expect strokes.all(point => point.x >= 16.0)
  }
}

test "the deck goes as far below the top edge as the lesson says" {
  hull_card = plain_kit().shell()
  seam = hull_card.seams.first_where(seam => seam.name == "B2") else panic("the hull has B2")
  expect words(:hull).contains("4 mm below")
  expect strength.encloses(hull_card.outline, xy(0.0, seam.from.y + 3.99))
  expect not strength.encloses(hull_card.outline, xy(0.0, seam.from.y + 4.01))
}

test "each step's words fit above the next step, and none is lost" {
  shores = each(1..=12)
  text = words(each(Step.all), if shores > 1 { front_of(shores) } else { none })
  rows = wrap(text, column_width)
  expect rows.size <= 5 and rows.join(" ") == text.words().list().join(" ")
}

test "the written lesson has every step's words, in order and on the slate" {
  var rest = printout.read_page(to_svg(plain_kit()))
  for row in Step.all.flat_map(step => wrap(words(step), column_width)) {
    at = rest.find_where(ink => ink.spells(row)) else panic("the row is written")
    expect rest[at].lines.all(line => line.all(p => 8.0 < p.x < 289.0 and 8.0 < p.y < 202.0))
    rest.remove_range(0, at + 1)
  }
}

test "the lesson is the same for any crew" {
  expect to_svg(Kit("Ndar", Sea {}, haulers: each(3..=10))) == to_svg(plain_kit())
}

test "a fleet's lesson ends by saying which shore stands in front, and which takes the sky" {
  shores = each(2, 12)
  rows = wrap(words(:fleet, front_of(shores)), column_width)
  expect rows.join(" ").contains("Shore 1 stands in front")
  expect rows.join(" ").contains("Only shore {shores} takes the sky")

  printed = printout.read_page(lesson_at(front_of(shores)))
  start = printed.size - rows.size
  for at, row in rows { expect printed[start + at].spells(row) }
}

// All that's printed, but for the words of the two steps that say whose the sky is.
fn shared_part(place: Place?) -> List<Ink> {
  rows = [Step.sky, Step.fleet].flat_map(step => wrap(words(step, place), column_width))
  printout.read_page(lesson_at(place)).filter(ink => not rows.any(row => ink.spells(row)))
}

test "a fleet's lesson is a single shore's, but for saying whose the sky is" {
  shores = each(2, 12)
  expect shared_part(front_of(shores)) == shared_part(none)
  expect words(:sky, front_of(shores)).ends_with(words(:sky))
}

test "a fleet's step for the sky opens by naming the shore that takes it" {
  expect wrap(words(:sky, front_of(3)), column_width)
    .join(" ")
    .starts_with("Only shore 3, the farthest, takes the sky. Skip this step for the others.")
}

// The numbers that follow the word "shore".
fn shores_named(sentence: Str) -> List<Int> {
  said = sentence.lower_ascii().split_in(ascii_set(" \n,")).list()
  List
    .filled_by(said.size - 1, at => at)
    .filter(at => said[at] == "shore")
    .filter_map(at => said[at + 1].to_int())
}

test "a step that glues a piece which some shores lack opens by saying which shore has it" {
  shores = each(2..=12)
  boat = Boat { line_number: 1, name: "Ndar", sea: Sea {}, variation: 0 }
  pieces = fleet.kits(List.filled(shores, boat)).map(kit => pieces_of(kit).map(card => card.name))
  printed = printout.read_page(lesson_at(front_of(shores)))
  for glued in joints {
    places = List
      .filled_by(shores, at => at + 1)
      .filter(place => pieces[place - 1].has(glued.first) and pieces[place - 1].has(glued.second))
    if places.size == shores { continue }

    sentences = words(glued.step, front_of(shores)).split('.').list()
    expect (glued.seams, shores_named(sentences[0])) == (glued.seams, places)
    expect places == [shores] and sentences[1].contains("Skip this step")
    for row in wrap(words(glued.step, front_of(shores)), column_width) {
      expect printed.any(ink => ink.spells(row))
    }
  }
}
