// These tests take a ruler to the saved files. Their figures are the README's, and they find the
// pieces by their shapes, so that they take no measurement from the code.
import server/scenarios { read_file, run_command }
import ./geometry { Line, Point, distance, rectangle, turned, xy }
import ./main { with_tool }
import ./printout { box_around }
import ./reader/reader
import ./strength
import ./swell

// Each piece's outline and then its holes, from the bottom left of the box around it.
fn saved_pieces(file: Str) -> List<List<Line>> {
  svg = read_file("out/{file}") else panic("the sheet was saved")
  printout.read_page(svg).filter(ink => ink.is_cut()).map(cut => {
    corner = box_around(cut.lines[0]).0
    cut.lines.map(line => line.map(point => point - corner))
  })
}

fn is_about(length: F64, expected: F64) -> Bool { (length - expected).abs() < 0.011 }

// The heights of the slot's lower and upper edges.
fn edges_at(cut: Line, x: F64) -> (F64, F64) {
  var heights = List<F64>()
  for at in 1..cut.size {
    (a, b) = (cut[at - 1], cut[at])
    if (a.x <= x) != (b.x <= x) { heights.push(a.mix(b, (x - a.x) / (b.x - a.x)).y) }
  }

  [one, other] = heights else panic("a slot has two edges")
  (min(one, other), max(one, other))
}

fn centre_at(cut: Line, x: F64) -> Point {
  (lower, upper) = edges_at(cut, x)
  xy(x, (lower + upper) / 2.0)
}

// The slot, measured from the seaward foot of its wave, which has 7 mm flaps below and beside it.
fn saved_slot() -> Line {
  [[outline, cut]] =
    saved_pieces("2-waves.svg").filter(cuts => cuts.size > 1) else panic("one wave has one slot")
  expect is_about(box_around(outline).1.x, 264.0)
  cut.map(point => point - xy(7.0, 7.0))
}

// Where the two tabs begin and end along the keel. Their tips are half a millimetre above its foot.
fn saved_tabs() -> List<F64> {
  [[keel]] = saved_pieces("1-boat.svg").filter(cuts => is_about(box_around(cuts[0]).1.x, 45.0))
    else panic("one piece is as long as a keel")
  keel[1..].filter(point => is_about(point.y, 0.5)).map(point => point.x).sorted_by(x => x)
}

const days: List<Text> = ["glassy", "1m,6s,choppy", "long-heavy-rollers", "storm"]

test "the saved slot is the day's swell, 228 mm long and 5.2 mm high" with scenarios {
  words = each(days)
  with_tool(() => {
    expect run_command("Ndar {words} out").exit_code == 0
    cut = saved_slot()
    (low, high) = box_around(cut)
    expect is_about(low.x, 14.0) and is_about(high.x, 242.0)

    track = swell.slot_for(reader.read_sea(words))
    for x in 14_500..242_000 by 500 {
      (lower, upper) = edges_at(cut, F64(x) / 1000.0)
      expect is_about(upper - lower, 5.2)
      expect is_about((lower + upper) / 2.0, F64(track.height_nm(x)) / 1e6)
    }
  })
}

test "the saved keel rides the saved slot all the way home, with room to spare" with scenarios {
  words = each(days)
  with_tool(() => {
    expect run_command("Ndar {words} out").exit_code == 0
    cut = saved_slot()
    [a, b, c, d] = saved_tabs() else panic("two tabs have four edges")
    spacing = (c + d - a - b) / 2.0
    expect is_about(spacing, 40.0)

    // Each tab is given 0.45 mm above and below, which is three times what its card needs.
    corners = rectangle(a, -0.45, b, 0.45) + rectangle(c, -0.45, d, 0.45)
    var rear = centre_at(cut, 17.0)
    for x in 58..=238 {
      front = centre_at(cut, F64(x))
      while distance(rear, front) > spacing { rear = centre_at(cut, rear.x + 0.05) }
      boat = turned(front, (front - rear).normalize_or_zero())
      for corner in corners {
        expect strength.encloses(cut, boat.place(corner - xy((c + d) / 2.0, 0.0)))
      }
    }
  })
}

test "the saved keeper takes both tabs, and can't slip through the slot" with scenarios {
  with_tool(() => {
    expect run_command("Ndar calm out").exit_code == 0
    [a, b, c, d] = saved_tabs() else panic("two tabs have four edges")
    [[outline, left, right]] =
      saved_pieces("1-boat.svg").filter(cuts => cuts.size > 1) else panic("one piece has two slits")
    size = box_around(outline).1
    for (slit, from, to) in [(left, a, b), (right, c, d)] {
      (low, high) = box_around(slit)
      shift = (size.x - d) / 2.0
      expect low.x < from + shift - 0.2 and to + shift + 0.2 < high.x and high.y - low.y > 0.5
      expect min(low.y, size.y - high.y) > 5.2
    }
  })
}
