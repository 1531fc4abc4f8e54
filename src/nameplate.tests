import random
import server/scenarios { read_file, run_command }
import ./hull { Hull, Side }
import ./kit { Kit, Place }
import ./main { files_for, with_tool }
import ./ornament { Livery, is_in_name_band, painted }
import ./printout
import ./samples { any_hull, hull_at_limits }
import ./sea { Sea }

// Which names are taken, and how they're sized and shortened.

test "a name that can't be painted is refused" {
  expect not is_paintable(each("", " \u{a0}", "\u{200b}", "a\u{1b}"))
  expect is_paintable(each("Ndèye Fatou", "الحمد لله", "<&>"))
}

test "a long name takes two rows" {
  expect rows_for(" Mame  Coumba Bang").map(row => row.text) == ["MAME COUMBA BANG"]
  expect rows_for("Serigne Babacar Sy et tous les enfants de Guet Ndar").size == 2
  expect is_legible("Serigne Babacar Sy et tous les enfants de Guet Ndar")
  expect not is_legible("W".repeat(60))
}

test "any name stays in its place" (name: Text) {
  for mark in paint(name, Band { bottom: -3.6, top: 4.0 }, 0, 0) {
    expect mark is :placed(frame, _) and frame.origin.x > -26.6 and frame.origin.y.abs() < 3.5
  }
}

test "the name is on both sides, with its top toward the gunwale, and isn't mirrored" {
  (_, marks) = painted(1)
  [:placed(near, near_name), :placed(far, far_name)] = marks.last_items(2) else panic("no names")
  expect near_name == far_name and not near_name.is_empty()
  expect near.origin.y > 5.0 and near.up.y > 0.0 and near.across.cross(near.up) > 0.0
  expect far.origin.y < -5.0 and far.up.y < 0.0 and far.across.cross(far.up) > 0.0
}

// The name, in just the room that `other` takes.
fn shortened_to_fit(name: Str, other: Str) -> Text {
  shortened(name, :left_to_right, Row(other, :left_to_right).width).text
}

test "a name is shortened only if it won't fit, and never inside a character" {
  expect shortened_to_fit("MAME COUMBA", "MAME COUMBA") == "MAME COUMBA"
  expect shortened_to_fit("MAME COUMBA", "MAME CO...") == "MAME CO..."
  expect shortened_to_fit("MAME COUMBA", "MAME ...") == "MAME..."
  expect shortened_to_fit("E\u{301}".repeat(9), "EE...") == "E\u{301}E\u{301}..."
  expect shortened("الحمد لله", :right_to_left, 4.1).text == "الح..."
}

// Two rows, as they're painted on a hull.

// The lowest and highest paint in a row of the name or its shadow, at each place along it.
data Span { x: F64, low: F64, high: F64 }

fn spans(mark: Mark) -> List<Span> {
  :placed(frame, [letters]) = mark else panic("a row has a place")
  unit: List<Span> = match letters {
    :stroke(lines, pen) => lines.flat_map(line => line.map(point => {
      Span { x: point.x, low: point.y - pen.width / 2.0, high: point.y + pen.width / 2.0 }
    }))
    :clipped([box], [:text(_, length, _, _)]) => {
      (low, high) = printout.box_around(box)
      [0.0, length / 2.0, length].map(x => Span { x, low: low.y, high: high.y })
    }
    else => panic("a row is brushed, or else clipped, since the viewer's font may reach any height")
  }

  unit.map(span => {
    (low, high) = (frame.place(xy(span.x, span.low)), frame.place(xy(span.x, span.high)))
    Span { x: low.x, low: low.y, high: high.y }
  })
}

// The clear height between the two rows of a name.
fn gap_between(plate: [Mark]) -> F64 {
  expect plate.size == 4
  foot = plate[..2].flat_map(spans).min_by(span => span.low) else panic("a row has paint")
  head = plate[2..].flat_map(spans).max_by(span => span.high) else panic("a row has paint")
  foot.low - head.high
}

fn plate_size(plate: [Mark]) -> F64 {
  [.., :placed(frame, _)] = plate else panic("a row has a place")
  frame.up.y
}

test "the accents of a name's lower row stand clear of the upper row" {
  var rng = random.new(1)
  name = each("Mame Coumba Bang et Ndèye Aïda", "Serigne Babacar Sy Ndèye Aïda Sène")
  marks = Livery.invent(edit rng).hull_paint(Hull.invent(edit rng), name)
  expect marks.last() is some(:placed(_, plate)) and gap_between(plate) > 0.3
}

fn expect_rows_fit(shape: Hull, name: Str) {
  var rng = random.new(1)
  marks = Livery.invent(edit rng).hull_paint(shape, name)
  for side, mark in marks.last_items(2) {
    :placed(frame, plate) = mark else panic("a name has a place")
    expect (name, gap_between(plate) > 0.1 * plate_size(plate)) == (name, true)
    expect is_legible(name) == (plate_size(plate) >= 1.5)

    for span in plate.flat_map(spans) {
      for y in [span.low, span.high] {
        is_inside = is_in_name_band(shape, Side.all[side], frame.place(xy(span.x, y)))
        expect (name, is_inside) == (name, true)
      }
    }
  }
}

// Between them, these have every accent, and each character that reaches above or below a capital.
// From "Ễ" on, they put their row in the viewer's font.
const endings = "E È É Ê Ñ Ï Ç Ḉ Ŋ Ŋ̧ Q , ; ( ) / .\u{0327} Ễ Œ Ș ي أَ Ệ̣̣̃̃̃"

// Each row begins and ends with its own ending.
fn two_rows(upper: Str, lower: Str, length: Int) -> Text {
  [upper, lower].map(ending => "{ending}{"M".repeat(length)}{ending}").join(" ")
}

test "any two rows stand apart, and inside the band of the hull that bends it most" {
  shape = hull_at_limits(reach: :least, lift: :most, sweep: :least)
  for upper in endings.words() {
    for lower in endings.words() { expect_rows_fit(shape, two_rows(upper, lower, 19)) }
  }
}

test "two rows of any length stand apart, and inside the band of any hull" (
  seed: u64,
  upper: u8,
  lower: u8,
  length: u8,
) {
  all = endings.words().list()
  name = two_rows(all[Int(upper) % all.size], all[Int(lower) % all.size], 19 + Int(length))
  expect_rows_fit(any_hull(seed), name)
}

// Which way a name runs.

// The words of each text element in a file, and whether a viewer would run them from right to left.
fn texts_in(svg: Str) -> List<(Text, Bool)> {
  var found = List<(Text, Bool)>(), groups: List<Bool> = [false]
  for tag in svg.split('<') {
    (opening, words) = tag.cut('>')
    is_reversed = groups.last() == true or opening.contains("direction='rtl'")
    match opening.words().first() else "" {
      "g" => groups.push(is_reversed)
      "/g" => _ = groups.pop()
      "text" => found.push((words else "", is_reversed))
      else => {}
    }
  }

  found
}

test "an Arabic name's closing mark is at its left, on both sides of the hull" with scenarios {
  with_tool(() => {
    expect run_command("'الحمد لله!' calm out").exit_code == 0
    expect texts_in(read_file("out/1-boat.svg") else "") == List.filled(4, ("الحمد لله!", true))
  })
}

test "every row of a name runs the way of its first letter, wherever it's painted" {
  // In the longer names, the second row would run the other way if it stood alone.
  (name, is_reversed, rows_set) = each(
    ("2027 (שלום)!", true, 1),
    ("{"الحمد لله ".repeat(2)}{"Ndar 2027! ".repeat(4)}", true, 2),
    ("{"الحمد لله! ".repeat(30)}", true, 2),
    ("Ndar الحمد لله!", false, 1),
    ("{"Ndar ".repeat(8)}{"الحمد لله!".repeat(2)}", false, 1),
  )
  for (file, svg) in files_for(Kit(name, Sea {}, place: Place { number: 2, shores: 2 })) {
    texts = texts_in(svg)
    expect (file, texts.all(text => text.1 == is_reversed)) == (file, true)

    // Brushed letters only run from left to right, so no row of a reversed name may be brushed. The
    // hull has each row and its shadow on both sides, and the sheet has a label.
    if file == "02-1-boat.svg" { expect texts.size == 4 * rows_set + 1 }
    if file != "5-sky.svg" { expect not texts.is_empty() }
  }
}

// By their codes in ISO 15924.
const reversed_scripts = """
  Adlm Arab Armi Avst Chrs Cprt Elym Gara Hatr Hebr Hung Khar Lydi Mand Mani Mend Merc Mero Narb
  Nbat Nkoo Orkh Ougr Palm Phli Phlp Phnx Prti Rohg Samr Sarb Sidt Sogd Sogo Syrc Thaa Yezi
  """

test "a name runs from right to left just when its first letter is of such a script" {
  set_time_limit(120s)
  for code in 0..0x20000 {
    c = Char.of(u32(code)) else continue
    if not unicode.is_letter(c) { continue }

    // The tatweel is shared by several of those scripts.
    is_reversed = c == 'ـ' or reversed_scripts.words().has(unicode.script(c).label)
    svg = drawing.to_svg("", xy(1.0, 1.0), [caption("«1 {c} Aل»", 99.0, 0)])
    expect (c, texts_in(svg).map(text => text.1)) == (c, [is_reversed])
  }
}
