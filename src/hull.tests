import ./printout
import ./samples { Limit, any_hull, hull_at_limits, pose_through }
import ./sea { Sea }
import ./shore
import ./strength

test "no hull is frail" (seed: u64) { expect strength.weak_point(any_hull(seed).shell()) is none }

fn extreme_hull() -> Hull {
  hull_at_limits(each(Limit.all), each(Limit.all), each(Limit.all), has_spur: each(false, true))
}

test "nor are the hulls at the ends of every range" {
  expect strength.weak_point(extreme_hull().shell()) is none
}

test "the small pieces aren't frail" {
  expect strength.weak_point(each(deck(), keel(), keeper())) is none
}

test "the deck's flaps stay inside the sides" (seed: u64) {
  profile = any_hull(seed).profile()
  for along in [2.5 - stem, stem - 2.5] {
    expect strength.encloses(profile, xy(along, deck_height - piece.flap_depth))
  }
}

fn ground_at(x: F64) -> F64 {
  if x > 249.0 { shore.sand_height } else if x < 1.0 { shore.sea_end_height } else { 0.3 }
}

test "riding low in the slot, the boat clears the floor, the sea end and the beach" (
  sea: Sea,
  seed: u64,
) {
  track = swell.slot_for(sea)
  profile = any_hull(seed).profile()
  var points = keeper().outline + keel().outline.filter(point => point.y <= 0.0)
  for at in 1..profile.size {
    points += curve(4, t => profile[at - 1].mix(profile[at], t) + xy(0.0, keel_depth))
  }

  for progress in slot.launch..=slot.landing by 1000 {
    for point in swell.pose(track, progress).place_all(points) {
      expect point.y - millimetres(slot.half_height) > ground_at(point.x) + 1.0
    }
  }
}

// Whether both tabs, of card 0.3 mm thick, are inside the slot.
fn fits(track: slot.Slot, pose: Frame) -> Bool {
  pose.place_all([xy(-22.5, 0.0), xy(-17.5, 0.0), xy(17.5, 0.0), xy(22.5, 0.0)]).all(edge => {
    x = (edge.x * 1000.0).to_int() else panic("a place is finite")
    (edge.y - swell.point_at(track, x).y).abs() <= 2.45
  })
}

// The slot is far higher than a tab is thick, so the boat can pitch 7° more than its centre line.
test "however its tabs sit in the slot, the boat clears the floor, the sea end and the beach" (
  sea: Sea,
  seed: u64,
) {
  track = swell.slot_for(sea)
  shape = any_hull(seed)
  stern = shape.stern.underside().map(point => xy(-point.x, point.y))
  points = keeper().outline
    + keel().outline.filter(point => point.y <= 0.0)
    + (shape.bow.underside() + stern).map(point => point + xy(0.0, keel_depth))
  play = curve(8, t => xy(0.0, 4.8 * t - 2.4))
  for progress in slot.launch..=slot.landing by 1000 {
    rear = swell.point_at(track, track.rear_tab(progress))
    front = swell.point_at(track, progress)
    poses = play
      .flat_map(a => play.map(b => pose_through(rear + a, front + b)))
      .filter(pose => fits(track, pose))
    expect poses.size > 9
    for pose in poses {
      expect pose.place_all(points).all(point => point.y > ground_at(point.x))
    }
  }
}

test "the letters keep 1 mm from the cut on the hulls at the ends of every range" {
  shell = extreme_hull().shell()
  letters = printout.inks(shell.guides).filter(ink => ink.spells("A"))
  for point in letters.flat_map(ink => ink.lines.flat_map(line => line)) {
    expect not geometry.circle(point, 1.0).any(near => strength.encloses(shell.outline, near))
  }

  expect letters.size == 4
}
