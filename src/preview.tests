// These tests read back the picture of a shore or a fleet.
import ./fleet
import ./geometry { Line }
import ./printout
import ./reader/reader
import ./roster { Boat }
import ./sea { Sea }
import ./sight
import ./strength

fn fleet_on(seas: [Sea]) -> List<Kit> {
  fleet.kits(seas.map(sea => Boat { line_number: 1, name: "Ndar", sea, variation: none }))
}

// Where a part of a shore is in the picture, in each frame of the animation.
fn frames_of(part: Drawing, drawn: Mark) -> List<Frame> {
  :placed(table, marks) = drawn else panic("a shore is placed on the table")
  for mark in marks {
    if mark is :moving(frames, inner) and inner == part {
      return frames.map(frame => frame.moved(table.origin))
    }
  }

  panic("the shore has this part")
}

// The outlines of a shore's four waves, which are the only cards with so many corners. The first of
// the five is the floor.
fn waves_of(drawn: Mark) -> List<Line> {
  cards = printout.inks([drawn]).filter(ink => ink.pen is none and ink.lines[0].size > 250)
  expect cards.size == 5
  cards[1..].map(ink => ink.lines[0])
}

test "the shores are joined as they're cut, from the back, with one sky behind them" {
  kits = fleet_on([Sea { height: 4 }, Sea { height: 0 }, Sea { weather: :moon }])
  for at, drawn in joined_shores(kits).reversed() {
    far_wave = waves_of(drawn)[0]
    corner = xy(35.0, 18.0) + recede * 60.0 * F64(at + 1)
    expect printout.coincide([far_wave], [kits[at].sheets()[2].pieces()[0].outline], corner, 1e-9)

    skies = printout.inks([drawn]).count(ink => ink.colour == 0x59646d and ink.clips.is_empty())
    expect skies == if at == 2 { 2 } else { 0 }
  }
}

test "each crew hauls its own boat, and is never in step with its neighbours" {
  kits = fleet_on(List.filled_by(12, at => Sea { height: at / 3 }))
  var in_front = List<Frame>()
  for at, drawn in joined_shores(kits).reversed() {
    poses = frames_of(boat(kits[at]), drawn)
    for step, sled in frames_of(crew_on_sled(kits[at]), drawn) {
      expect 210.0 < sled.origin.x - poses[step].origin.x < 220.0
    }

    // A shore is drawn 15 mm to the right of the one in front.
    expect at == 0 or poses.size == in_front.size
    for step, other in in_front {
      expect (poses[step].origin.x - 15.0 - other.origin.x).abs() > 40.0
    }

    in_front = poses
  }
}

test "no wave in the picture hides the name's band on the shore behind" (sea: Sea, behind: Sea) {
  set_time_limit(120s)
  kits = fleet_on([each(sea, Sea { ..sea, height: 4, is_choppy: true }), behind])
  [back, front] = joined_shores(kits) else panic("there are two shores")
  band = frames_of(boat(kits[1]), back).flat_map(pose => pose.place_all(sight.band_edge))
  for outline in waves_of(front) {
    crest = printout.box_around(outline).1.y
    expect not band.any(point => point.y <= crest and strength.encloses(outline, point))
  }
}

test "the picture shows the whole of the chosen crew, and nothing covers them as she lands" {
  kit = Kit("Ndar", Sea {}, haulers: each(3..=10))
  landed = [swell.pose(kit.track, slot.landing)]
  marks = scene(kit, landed)
  at = marks.find_where(mark => mark is :moving(_, inner) and inner == crew_on_sled(kit))
    else panic("the shore has a crew")
  :moving([frame], figures) = marks[at] else panic("there's one pose")
  bodies = printout.inks(figures, frame)
    .filter(ink => ink.pen is some(pen) and [0.42, 0.7].has(pen.width) and pen.opacity == 0.5)
  expect bodies.size == 2 * kit.haulers

  covers = printout.inks(marks[at + 1..]).filter(ink => ink.pen is none)
  for body in bodies {
    points = body.lines.flat_map(line => line)
    expect points.all(point => body.clips.all(clip => strength.encloses(clip[0], point)))
    expect printout.colours_at(covers, points) == printout.colours_at([], points)
  }
}

test "the picture shows the whole haul, and starts with the bow lifted" (sea: Sea) {
  poses = hauls([Kit("Ndar", sea)])[0]
  expect poses[0].across.y > 0.0
  expect poses.any(pose => pose.origin.x == 38.0) and poses.any(pose => pose.origin.x > 218.0)
}

test "the picture takes its width from the window" {
  svg = to_svg([Kit("Ndèye Aïda", reader.read_sea("1 m at 6 s, choppy"), 2)])
  root = svg.cut('>').0
  expect root.contains("width='100%'") and root.contains("viewBox='0 0 580 165'")
}

test "the shore and the crew stay inside the picture for the whole haul" (
  sea: Sea,
  haulers: Haulers,
) {
  var points = rectangle(0.0, 0.0, 2.0 * half_length, sand_height)
  points += points.map(point => point + recede * depth)
  for pose in haul(Kit("Ndar", sea)) {
    tail = crew.sled_position(pose) + crew.sled_length(haulers)
    points.push(xy(tail, sand_height) + recede * depth)
  }

  points += standing(0.0, depth).place_all(sky.halves(sea).1.outline)
  for shores in 1..=12 {
    size = picture_size(shores, haulers)
    for at in 0..shores {
      expect on_table(at)
        .place_all(points)
        .all(point => 0.0 < point.x < size.x and 0.0 < point.y < size.y)
    }
  }
}
