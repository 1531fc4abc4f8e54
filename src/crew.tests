import ./geometry { Frame, distance }
import ./shore
import ./slot { Slot }
import ./strength
import ./swell

test "neither the crew nor their strip is frail" (sea: Sea) {
  expect strength.weak_point(figures(sea)) is none and strength.weak_point(strip(sea)) is none
}

const lip = xy(shore.half_length, shore.sand_height)

const forefoot = xy(hull.stem + 12.5, hull.keel_depth + 9.2)

test "the crew stay on the sand, and every step back brings the boat on" (sea: Sea) {
  track = swell.slot_for(sea)
  var last = shore.half_length
  for progress in slot.launch..=slot.landing by 1000 {
    sled = sled_position(swell.pose(track, progress))
    expect last + 0.5 < sled and sled + sled_length <= 2.0 * shore.half_length
    last = sled
  }
}

// The force that the slot puts on a tab for each unit of pressure between them: up from the lower
// edge or down from the upper, and in either case dragging backward.
fn contact(track: Slot, x: Int, side: F64, friction: F64) -> Point {
  along = (swell.point_at(track, x + 500) - swell.point_at(track, x - 500)).normalize_or_zero()
  along.perpendicular() * side - along * friction
}

// A drawer that's pulled off centre wedges, and no harder pull frees it. This balances the forces
// on a sliding boat, and returns the share of the pull that's left over to move it.
fn spare_pull(track: Slot, progress: Int, tied_at: Point, friction: F64) -> F64 {
  pose = swell.pose(track, progress)
  rear = track.rear_tab(progress)
  front = swell.point_at(track, progress)
  pull = (xy(sled_position(pose), shore.sand_height) - tied_at).normalize_or_zero()
  over_lip = (lip - tied_at).normalize_or_zero()
  rope = if tied_at.x < lip.x and over_lip.y > pull.y { over_lip } else { pull }

  twist = (tied_at - front).cross(rope)
  rear_force = contact(track, rear, twist.sign(), friction)
  load = rope - rear_force * (twist / (swell.point_at(track, rear) - front).cross(rear_force))
  normal = contact(track, progress, 1.0, 0.0)
  load.cross(normal) - friction * load.dot(normal).abs()
}

// When the bow dips, the rope bends around the front of the bottom, or even the tip of the spur.
fn pulled_at(pose: Frame) -> Point {
  var point = pose.place(hull.hitch)
  for corner in pose.place_all([xy(hull.shoulder, hull.keel_depth), forefoot]) {
    toward = if point.y < lip.y { lip } else { xy(sled_position(pose), lip.y) }
    if corner.x < toward.x and (toward - point).cross(corner - point) < 0.0 { point = corner }
  }

  point
}

fn least_spare_pull(sea: Sea, tied_at: fn(Frame) -> Point) -> F64 {
  track = swell.slot_for(sea)
  var least = 1.0
  for progress in slot.launch..=slot.landing by 1000 {
    least = min(least, spare_pull(track, progress, tied_at(swell.pose(track, progress)), 0.5))
  }

  least
}

test "the rope never wedges the boat, even on card with a friction of 0.5" {
  kind = Sea { height: each(0..=4), rhythm: each(sea.Rhythm.all), is_choppy: each(false, true) }
  for seed in 0..100 {
    expect least_spare_pull(Sea { ..kind, seed: u64(seed) }, pulled_at) > 0.1
  }
}

test "a rope tied at the front of the bottom would wedge it" {
  seas =
    List.filled_by(100, seed => Sea { height: 4, rhythm: :long, is_choppy: true, seed: u64(seed) })
  knot = xy(hull.shoulder, hull.keel_depth)
  expect seas.any(choppy => least_spare_pull(choppy, pose => pose.place(knot)) < 0.0)
}

test "the towline's end doesn't butt against the edge of the sand" {
  // With the front tab at 211 mm, the splice nears the edge, and the rope is bent down over it.
  knot = swell.pose(swell.slot_for(Sea {}), 211_000).place(hull.hitch)
  expect 55.0 < distance(knot, lip) < 63.0 and knot.y < lip.y - 2.0

  // A patch on its upper side would put the towline underneath, with its cut end leading.
  patches = towline(Sea {}).guides.filter(mark => mark is :fill(_, _))
  expect patches.all(patch => patch is :fill([area], _) and area.all(point => point.x <= 0.0))
}
