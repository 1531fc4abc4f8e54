// The assembly lesson, chalked on one slate. Its sketches show this kit's own hull and swell.
import ./chalk { Chalk, white }
import ./crew
import ./drawing { Mark, Pen }
import ./geometry { Frame, Line, Point, rectangle, shifted, xy }
import ./hull
import ./kit { Kit, Place }
import ./lettering
import ./sheet { page }
import ./sky
import ./swell

const preface = """
  Print at 100% on card of about 200 g. Cut on the black lines, with a knife for the slot and
  the two slits. Score each fold: dashes fold away from you, and dots toward you. Glue goes on
  pale patches, or behind a dark flap. Like letters meet.
  """

table Step | title: Str {
  hull     | "Close the hull"
  keel     | "Hang the keel and the rope"
  tabs     | "Put her to sea"
  waves    | "Raise the waves"
  beach    | "Build the beach"
  crew     | "Call the crew"
  sky      | "Hang the sky"
  haul     | "Bring her home"
  fleet    | "Gather a fleet"
}

// Two steps are worded differently for a shore that has a `place` in a fleet.
fn words(step: Step, place: Place? = none) -> Text {
  match step {
    :hull => """
      Fold the sides up, paint outward. Beyond the dotted lines, glue them back to back at the bow
      and the stern (A). Fold the deck's flaps down and glue them inside (B), 4 mm below the
      middle of the top edge.
      """
    :keel => """
      Glue the back of flap C under the hull, with its fold on the patch's long edge. Glue the
      towline under that flap (D1), pointing to the bow, and work its crease loose. Glue its other
      end on top of the rope (D2).
      """
    :tabs => """
      With the bow toward the sand, pass both tabs through the slot from the chalked side, and
      then through the keeper from its white side. Glue them down to the keeper (E). No glue on
      the wave! She should slide loosely.
      """
    :waves => """
      Fold the far wave up. Glue the others to the floor (F), with the boat and her rope behind
      the hiding wave. Glue the sea end double, and then to the waves (G). G5 goes under the
      floor.
      """
    :beach => """
      Fold the beach's sides down. Glue the bank inside the end with the tide lines, and the land
      end inside the other (H). Glue the waves to the bank (J). J5 goes under the floor.
      """
    :crew => """
      Glue the crew to the sled (K), facing the boat, and lay it on the sand. Fold each rail's
      pale hem right under. Glue only the hems to the sand (L), so that the free lips lie over the
      sled.
      """
    :sky if place is some(Place { shores, .. }) => """
      Only shore {shores}, the farthest, takes the sky. Skip this step for the others.
      {words(:sky)}
      """
    :sky => """
      Join the two halves (M1), so that the bridge meets. Glue them behind the far wave and the
      beach, with the top of the pale band level with the sand.
      """
    :haul => """
      Let it all dry. Hold the beach, and draw the crew slowly up the sand. Feel her lift, hang,
      dip, glide and settle. To go out again, slide the boat back by her hull.
      """
    :fleet if place is some(Place { shores, .. }) => """
      Shore 1 stands in front, with the rest close behind it in order, sand to sand. Only shore
      {shores} takes the sky. At each join, glue a tie across the two land ends, and another across
      the two sea ends.
      """
    :fleet => """
      Stand each new shore close in front of the last, sand to sand, and leave off its sky. Glue a
      tie across the two land ends, and another across the two sea ends.
      """
  }
}

const column_width = 82.0
const text_size = 2.25
const leading = 3.9

fn wrap(text: Str, width: F64) -> List<Text> {
  var rows = List<Text>(), row = ""
  for word in text.words() {
    longer = if row.is_empty() { "{word}" } else { "{row} {word}" }
    if lettering.label(longer).width * text_size <= width {
      row = longer
    } else {
      rows.push(replace(edit row, "{word}"))
    }
  }

  rows + [row]
}

// Small writing is one clean stroke, since the grain of chalk would blur it.
fn write(edit chalk: Chalk, text: Str, x: F64, y: F64, width: F64 = column_width) {
  for at, row in wrap(text, width) {
    strokes = lettering.label(row).at(x, y - leading * F64(at), text_size)
    chalk.marks.push(:stroke(strokes, Pen { colour: white, width: 0.28, opacity: 0.92 }))
  }
}

// Draws lines that are written as "0,0 5,0|2,1 2,4".
fn trace_lines(edit chalk: Chalk, source: Str, width: F64 = 0.5, pressure: F64 = 1.0) {
  lines = source.split('|').map(line => line.words().map(pair => {
    [x, y] = pair.split(',').filter_map(part => part.to_float()) else panic("a point has x and y")
    xy(x, y)
  }))

  chalk.draw(lines, width, pressure)
}

fn arrow(edit chalk: Chalk, from: Point, to: Point) {
  back = (from - to).normalize_or_zero() * 1.8
  aside = back.perpendicular() * 0.5
  chalk.draw([[from, to], [to + back + aside, to, to + back - aside]], 0.35)
}

fn notes(edit chalk: Chalk, labels: [(Str, Int, Int)]) {
  for (text, x, y) in labels { write(edit chalk, text, F64(x), F64(y)) }
}

// The painted boat, with its origin between its tabs.
fn pirogue(kit: Kit, frame: Frame) -> Mark { :placed(frame, [kit.near_side()]) }

fn slot_with_boat(edit chalk: Chalk, kit: Kit, frame: Frame, progress: Int) {
  cut = kit.wave(:slotted).holes[0]
  chalk.draw([frame.place_all(cut + [cut[0]])], 0.25)
  pose = swell.pose(kit.track, progress)
  chalk.marks.push(:placed(frame, [pirogue(kit, pose)]))
  for x in [-20.0, 20.0] {
    chalk.draw([frame.place_all(pose.place_all([xy(x, 0.0), xy(x, hull.keel_depth)]))], 0.7)
  }
}

// Each sketch fits in a column's width, and 24 mm of height.
fn sketch(edit chalk: Chalk, kit: Kit, step: Step) {
  match step {
    :hull => {
      chalk.marks.push(pirogue(kit, shifted(38.0, -3.5, 0.44)))
      deck = hull.deck_edge(:near) + hull.deck_edge(:far).reversed()
      chalk.draw([shifted(38.0, 20.0, 0.44).place_all(deck)])
      arrow(edit chalk, xy(38.0, 16.0), xy(38.0, 10.5))
      notes(edit chalk, [("A", 4, 6), ("A", 72, 6), ("B", 37, 19)])
    }
    :keel => {
      chalk.marks.push(pirogue(kit, shifted(34.0, 5.5, 0.42)))
      trace_lines(edit chalk, "24.5,9.5 24.5,5.5 27.5,5.5 28,2 40,2 40.5,5.5 43.5,5.5 43.5,9.5")
      trace_lines(edit chalk, "30,8.8 33,8.8 58,5.4|55,4.4 80,1")
      notes(edit chalk, [("C", 21, 6), ("D1", 30, 5), ("D2", 53, 0), ("rope", 71, 5)])
    }
    :tabs => {
      slot_with_boat(edit chalk, kit, shifted(0.0, 3.0, 0.2), 100_000)
      trace_lines(edit chalk, "58,23 58,15 64,15 64,23|64,15 64,4")
      trace_lines(edit chalk, "64,9 69.5,9 69.5,5.5", 0.8)
      trace_lines(edit chalk, "66,0 66,7.5|66,10.5 66,18|68,4.5 68,8|68,10 68,13.5", 0.5, 0.7)
      notes(edit chalk, [("keel", 55, 9), ("wave", 68, 17), ("keeper", 70, 11), ("E", 71, 5)])
    }
    :waves => {
      trace_lines(edit chalk, "8,1 68,1 68,23|8,10 8,2 14,2|30,15 30,2 36,2|42,19 42,2 48,2")
      trace_lines(edit chalk, "32,22 32,13 40.5,13 40.5,22|40.5,13 40.5,6|40.5,9 44,9", 0.8)
      notes(edit chalk, [("F1", 10, 4), ("F2", 32, 4), ("F3", 45, 4), ("near", 4, 12)])
      notes(edit chalk, [("hiding", 18, 14), ("slotted", 44, 16), ("far", 70, 19)])
    }
    :beach => {
      trace_lines(edit chalk, "22,2 62,2 62,12 22,12 22,2|22,12 28,20 68,20 62,12")
      trace_lines(edit chalk, "8,2 8,12 14,20 14,10 8,2|74,2 74,12 80,20 80,10 74,2")
      trace_lines(edit chalk, "25,2 27,12 32,16 33,20|30,2 32,12 37,16 38,20", 0.3, 0.7)
      arrow(edit chalk, xy(15.5, 10.0), xy(20.5, 10.0))
      arrow(edit chalk, xy(72.0, 10.0), xy(66.0, 10.0))
      notes(edit chalk, [("bank", 2, 19), ("H", 17, 13), ("H", 69, 13), ("J", 10, 10)])
    }
    :crew => {
      trace_lines(
        edit chalk,
        "4,4 76,4|22,5.5 10,5.5 9,6.5 10,7.5 31,7.5|58,5.5 70,5.5 71,6.5 70,7.5 49,7.5",
      )
      trace_lines(edit chalk, "25,5.6 55,5.6|36,23 36,7.2 45,7.2", 0.8)
      notes(edit chalk, [("rail", 16, 10), ("rail", 58, 10), ("crew", 38, 19), ("K", 40, 9)])
      notes(edit chalk, [("L1", 14, 0), ("sled", 36, 0), ("L2", 62, 0)])
    }
    :sky => {
      trace_lines(edit chalk, "4,2 76,2 76,22 4,22 4,2|40,2 40,22|4,7 76,7")
      for at in [xy(14.0, 15.0), xy(27.0, 17.0), xy(60.0, 15.0)] { sky.gull(edit chalk, at, 5.0) }
      notes(edit chalk, [("M1", 42, 13), ("M2", 20, 3), ("M3", 56, 3)])
    }
    :haul => {
      slot_with_boat(edit chalk, kit, shifted(0.0, 2.0, 0.22), 190_000)
      trace_lines(edit chalk, "48,8 60,9.2", 0.35)
      chalk.marks.push(:placed(shifted(60.0, 9.2, 0.32), crew.figures(kit.sea, crew.usual).paint))
      arrow(edit chalk, xy(62.0, 5.0), xy(80.0, 5.0))
    }
    :fleet => {
      trace_lines(
        edit chalk,
        "2,3 62,3 77,21 17,21 2,3 2,0 62,0 77,18 77,21|62,0 62,3|7,9 67,9|12,15 72,15",
        0.4,
        0.7,
      )
      trace_lines(edit chalk, "65.5,5.7 68.5,9.3|70.5,11.7 73.5,15.3", 1.2)
      for at in [xy(30.0, 15.0), xy(46.0, 9.0), xy(22.0, 3.0)] {
        chalk.marks.push(pirogue(kit, shifted(at.x, at.y, 0.19)))
      }

      notes(edit chalk, [("ties", 73, 6)])
    }
  }
}

pub fn to_svg(kit: Kit) -> Text {
  title = "Bringing the Pirogue Home"
  var board = Chalk(kit.sea.seed)
  board.marks.push(:fill([rectangle(0.0, 0.0, page.x, page.y)], 0x37414a))
  board.draw(lettering.label(title).at(17.0, 194.0, 5.4), 0.7)
  write(edit board, preface, 138.0, 199.0, 142.0)

  for at, step in Step.all {
    var panel = Chalk(kit.sea.seed +% u64(at))
    panel.draw(lettering.label("{at + 1}  {step.title}").at(0.0, 27.5, 3.2), 0.45)
    sketch(edit panel, kit, step)
    write(edit panel, words(step, kit.place), 0.0, -5.5)
    corner = shifted(17.0 + 90.5 * F64(at % 3), 151.5 - 60.5 * F64(at / 3))
    board.marks.push(:placed(corner, panel.marks))
  }

  drawing.to_svg(title, page, board.marks)
}
