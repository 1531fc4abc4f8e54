import ./printout
import ./sea { Sea }
import ./shore
import ./strength

fn any_hull(seed: u64) -> Hull {
  var rng = random.new(seed)
  Hull.invent(edit rng)
}

test "no hull is frail" (seed: u64) { expect strength.weak_point(any_hull(seed).shell()) is none }

fn extreme_hull() -> Hull {
  has_spur = each(false, true)
  (reach, lift) = (each(0.0, 1.0), each(0.0, 1.0))
  bow = End { reach: 72.0 + 9.0 * reach, lift: 9.0 + 6.0 * lift, has_spur }
  stern = End { reach: 66.0 + 6.0 * reach, lift: 7.5 + 4.0 * lift, has_spur }
  Hull { bow, stern, sweep: each(1.9, 2.4) }
}

test "nor are the hulls at the ends of every range" {
  expect strength.weak_point(extreme_hull().shell()) is none
}

test "the small pieces aren't frail" {
  expect strength.weak_point(each(deck(), keel(), keeper())) is none
}

test "the deck's flaps stay inside the sides" (seed: u64) {
  profile = any_hull(seed).profile()
  for along in [2.5 - stem, stem - 2.5] {
    expect strength.encloses(profile, xy(along, deck_height - piece.flap_depth))
  }
}

test "riding low in the slot, the boat clears the floor, the sea end and the beach" (
  sea: Sea,
  seed: u64,
) {
  track = swell.slot_for(sea)
  profile = any_hull(seed).profile()
  var points = keeper().outline + keel().outline.filter(point => point.y <= 0.0)
  for at in 1..profile.size {
    points += curve(4, t => profile[at - 1].mix(profile[at], t) + xy(0.0, keel_depth))
  }

  for progress in slot.launch..=slot.landing by 1000 {
    for point in swell.pose(track, progress).place_all(points) {
      ground = if point.x > 249.0 {
        shore.sand_height
      } else if point.x < 1.0 {
        shore.sea_end_height
      } else {
        0.3
      }

      expect point.y - millimetres(slot.half_height) > ground + 1.0
    }
  }
}

test "the letters keep 1 mm from the cut on the hulls at the ends of every range" {
  shell = extreme_hull().shell()
  letters = printout.inks(shell.guides).filter(ink => ink.spells("A"))
  for point in letters.flat_map(ink => ink.lines.flat_map(line => line)) {
    expect not geometry.circle(point, 1.0).any(near => strength.encloses(shell.outline, near))
  }

  expect letters.size == 4
}
