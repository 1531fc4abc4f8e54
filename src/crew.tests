import ./geometry { Frame, distance }
import ./printout { box_around }
import ./shore
import ./slot { Slot }
import ./strength
import ./swell

test "neither the crew nor their strip is frail" (sea: Sea) {
  haulers = each(3..=10)
  expect strength.weak_point(figures(sea, haulers)) is none
  expect strength.weak_point(strip(sea, haulers)) is none
}

// The chalk's main lines of one width, without the dust and the threads around them.
fn lines_drawn(card: Piece, width: F64) -> List<List<Line>> {
  printout.inks(card.paint)
    .filter(ink => ink.pen is some(pen) and pen.width == width and pen.opacity == 0.5)
    .map(ink => ink.lines)
}

fn touches(line: Line, point: Point) -> Bool {
  any at in 1..line.size { printout.distance_to(line[at - 1], line[at], point) < 0.1 }
}

test "there are as many haulers as were asked for, each with both hands on the rope" (sea: Sea) {
  haulers = each(3..=10)
  card = figures(sea, haulers)
  (bodies, limbs) = (lines_drawn(card, 0.42), lines_drawn(card, 0.7))
  [[rope]] = lines_drawn(card, 0.45) else panic("there's one rope")
  expect bodies.size == haulers and limbs.size == haulers
  for at in 0..haulers {
    [shirt, head] = bodies[at] else panic("a hauler has a shirt and a head")
    [leg, _, arm, other_arm] = limbs[at] else panic("a hauler has four limbs")
    expect touches(rope, arm[2]) and touches(rope, other_arm[2])
    expect (leg[3].x - (2.7 + 11.6 * F64(at))).abs() < 1e-9

    // A robe comes down to the knees.
    expect (box_around(shirt).0.y < 7.0) == (at % 2 == 1)

    // Nobody is cut through.
    for point in shirt + head + limbs[at].flat_map(limb => limb) {
      expect strength.encloses(card.outline, point)
    }
  }

  // The slack falls to the sand behind the last heel.
  tail = rope[rope.size - 1]
  expect tail.y == 1.0 and tail.x > limbs[haulers - 1][1][2].x + 5.0
  expect rope[1..].all(point => strength.encloses(card.outline, point))
}

test "haulers are added and dropped at the landward end, and the rest stay as they are" (sea: Sea) {
  haulers = each(3..=10)
  common = min(haulers, 5)
  for width in [0.42, 0.7] {
    expect lines_drawn(figures(sea, haulers), width)[..common]
      == lines_drawn(figures(sea, 5), width)[..common]
  }
}

test "the crew piece and the sled are 11.6 mm longer for each hauler, and begin where they did" {
  (haulers, length) = each((3, 44.8), (4, 56.4), (5, 68.0), (6, 79.6), (10, 126.0))
  (low, high) = figures(Sea {}, haulers).bounds()
  expect low.x == 0.0 and (high.x - length).abs() < 1e-9

  sled = strip(Sea {}, haulers)
  expect (sled.bounds().1.x - 217.0 - length).abs() < 1e-9
  expect sled.seams.any(seam => seam.name == "K" and seam.from.x == 217.0)
}

const lip = xy(shore.half_length, shore.sand_height)

const forefoot = xy(hull.stem + 12.5, hull.keel_depth + 9.2)

test "the first five stay on the sand, and every step back brings the boat on" (sea: Sea) {
  track = swell.slot_for(sea)
  var last = shore.half_length
  for progress in slot.launch..=slot.landing by 1000 {
    sled = sled_position(swell.pose(track, progress))
    expect last + 0.5 < sled and sled + sled_length(5) <= 2.0 * shore.half_length
    last = sled
  }
}

// The force that the slot puts on a tab for each unit of pressure between them: up from the lower
// edge or down from the upper, and in either case dragging backward.
fn contact(track: Slot, x: Int, side: F64, friction: F64) -> Point {
  along = (swell.point_at(track, x + 500) - swell.point_at(track, x - 500)).normalize_or_zero()
  along.perpendicular() * side - along * friction
}

// A drawer that's pulled off centre wedges, and no harder pull frees it. This balances the forces
// on a sliding boat, and returns the share of the pull that's left over to move it.
fn spare_pull(track: Slot, progress: Int, tied_at: Point, friction: F64) -> F64 {
  pose = swell.pose(track, progress)
  rear = track.rear_tab(progress)
  front = swell.point_at(track, progress)
  pull = (xy(sled_position(pose), shore.sand_height) - tied_at).normalize_or_zero()
  over_lip = (lip - tied_at).normalize_or_zero()
  rope = if tied_at.x < lip.x and over_lip.y > pull.y { over_lip } else { pull }

  twist = (tied_at - front).cross(rope)
  rear_force = contact(track, rear, twist.sign(), friction)
  load = rope - rear_force * (twist / (swell.point_at(track, rear) - front).cross(rear_force))
  normal = contact(track, progress, 1.0, 0.0)
  load.cross(normal) - friction * load.dot(normal).abs()
}

// When the bow dips, the rope bends around the front of the bottom, or even the tip of the spur.
fn pulled_at(pose: Frame) -> Point {
  var point = pose.place(hull.hitch)
  for corner in pose.place_all([xy(hull.shoulder, hull.keel_depth), forefoot]) {
    toward = if point.y < lip.y { lip } else { xy(sled_position(pose), lip.y) }
    if corner.x < toward.x and (toward - point).cross(corner - point) < 0.0 { point = corner }
  }

  point
}

fn least_spare_pull(sea: Sea, tied_at: fn(Frame) -> Point) -> F64 {
  track = swell.slot_for(sea)
  var least = 1.0
  for progress in slot.launch..=slot.landing by 1000 {
    least = min(least, spare_pull(track, progress, tied_at(swell.pose(track, progress)), 0.5))
  }

  least
}

test "the rope never wedges the boat, even on card with a friction of 0.5" {
  kind = Sea { height: each(0..=4), rhythm: each(sea.Rhythm.all), is_choppy: each(false, true) }
  for seed in 0..100 {
    expect least_spare_pull(Sea { ..kind, seed: u64(seed) }, pulled_at) > 0.1
  }
}

test "a rope tied at the front of the bottom would wedge it" {
  seas =
    List.filled_by(100, seed => Sea { height: 4, rhythm: :long, is_choppy: true, seed: u64(seed) })
  knot = xy(hull.shoulder, hull.keel_depth)
  expect seas.any(choppy => least_spare_pull(choppy, pose => pose.place(knot)) < 0.0)
}

test "the towline's end doesn't butt against the edge of the sand" {
  // With the front tab at 211 mm, the splice nears the edge, and the rope is bent down over it.
  knot = swell.pose(swell.slot_for(Sea {}), 211_000).place(hull.hitch)
  expect 55.0 < distance(knot, lip) < 63.0 and knot.y < lip.y - 2.0

  // A patch on its upper side would put the towline underneath, with its cut end leading.
  patches = towline(Sea {}, 5).guides.filter(mark => mark is :fill(_, _))
  expect patches.all(patch => patch is :fill([area], _) and area.all(point => point.x <= 0.0))
}
