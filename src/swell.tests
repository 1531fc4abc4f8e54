import ./sea { Level }

// The front tab's height and the boat's pitch in degrees, at each millimetre of the haul.
data Step { height: F64, pitch: F64 }

fn ride(sea: Sea) -> List<Step> {
  track = slot_for(sea)
  List.filled_by(181, step => {
    progress = slot.launch + step * 1000
    pitch = pose(track, progress).across.y.asin().to_degrees()
    Step { height: point_at(track, progress).y, pitch }
  })
}

fn every_kind_of_sea(seed: u64) -> List<Sea> {
  var seas = List<Sea>()
  for height in 0..=4 {
    for rhythm in Rhythm.all {
      for is_choppy in [false, true] { seas.push(Sea { height, rhythm, is_choppy, seed }) }
    }
  }

  seas
}

test "the bow lifts, hangs, dips, glides and settles, in that order" (seed: u64) {
  for sea in every_kind_of_sea(seed) {
    steps = ride(sea)
    crest = steps[..100].find_max_by(step => step.height) else panic("no steps")
    expect steps[0].pitch == 0.0
    expect steps[..=crest].any(step => step.pitch > 3.0)
    expect steps[..100].count(step => step.height > steps[crest].height - 1.0) >= 6
    expect steps[crest..140].any(step => step.pitch < -3.0)
    expect steps[100..=145].all(step => step.height == 14.0)
    expect steps[140..=145].all(step => step.pitch == 0.0)
    expect steps[170].height > steps[180].height + 1.0
    expect steps[176..].all(step => step.height == 21.0)
  }
}

fn tallest(sea: Sea) -> Int { slot_for(sea).heights[..200].max() else panic("no heights") }

test "a heavier sea has a taller wave" (sea: Sea, other: Level) {
  if other > sea.height { expect tallest(Sea { ..sea, height: other }) > tallest(sea) }
}

fn crest_count(description: Str) -> Int {
  var heights = copy slot_for(sea.from_words(description)).heights[..200]
  heights.dedup()
  var crests = 0
  for at in 1..heights.size - 1 {
    if heights[at] > max(heights[at - 1], heights[at + 1]) { crests += 1 }
  }

  crests
}

test "a short sea has more crests than a long one, and chop adds ripples" {
  expect crest_count("calm and long") == 1
  expect crest_count("calm and short") == 3
  expect crest_count("calm, long and choppy") > 5
}

test "seas of the same kind, in different words, have different slots" {
  for sea in every_kind_of_sea(0) {
    slots = List.filled_by(20, seed => slot_for(Sea { ..sea, seed: u64(seed) }).heights)
    expect Set.of(slots).size == 20
  }
}

// The most that two rides differ in the front tab's height, in millimetres.
fn apart(a: Slot, b: Slot) -> F64 {
  var most = 0
  for at in 58..=238 { most = max(most, (a.heights[at] - b.heights[at]).abs()) }
  millimetres(most)
}

// How far apart two kinds of sea have to be, in any words. A millimetre is over three thicknesses
// of card, and is taken to be plain to the hand. Where this asks for less, see NOTES.md.
fn least_apart(a: Sea, b: Sea) -> F64 {
  if a.height != b.height {
    return if min(a.height, b.height) >= 3 { 0.5 } else { 1.0 }
  }

  if is_length_felt(a.height, a.rhythm, b.rhythm) { return 1.0 }
  if a.is_choppy != b.is_choppy { 0.3 } else { 0.0 }
}

fn is_length_felt(height: Level, a: Rhythm, b: Rhythm) -> Bool {
  a != b and (height == 0 or (height <= 2 and (a is :long or b is :long)))
}

fn expect_rides_apart(seed: u64, other_seed: u64) {
  others = every_kind_of_sea(other_seed).map(other => (other, slot_for(other)))
  for sea in every_kind_of_sea(seed) {
    track = slot_for(sea)
    for (other, other_track) in others {
      expect (sea, other, apart(track, other_track) >= least_apart(sea, other))
        == (sea, other, true)
    }
  }
}

test "another height, length or chop moves the ride by enough to feel" (seed: u64, other: u64) {
  expect_rides_apart(seed, other)

  // With one seed, luck can't supply the difference.
  expect_rides_apart(seed, seed)
}

test "chop swings the boat above and below its smooth ride, by a thickness of card" (seed: u64) {
  for sea in every_kind_of_sea(seed).filter(sea => sea.is_choppy) {
    choppy = slot_for(sea).heights
    smooth = slot_for(Sea { ..sea, is_choppy: false }).heights
    var swings = List
      .filled_by(slot.stations, at => choppy[at] - smooth[at])
      .filter(ripple => ripple.abs() >= 300)
      .map(ripple => ripple.sign())
    swings.dedup()

    // A heavy wave's faces are already as steep as the slot allows, which eases most ripples away.
    expect swings.size >= if sea.height >= 3 { 2 } else { 3 }
  }
}

test "most pairs of descriptions of the same kind of sea are half a millimetre apart" {
  for sea in every_kind_of_sea(0) {
    slots = List.filled_by(60, seed => slot_for(Sea { ..sea, seed: u64(seed) }))
    felt = slots.sum(a => slots.count(b => apart(a, b) >= 0.5))
    expect (sea, 2 * felt > 60 * 59) == (sea, true)
  }
}

test "a big sea's length and chop can be felt" {
  (one, other) = each(
    ("huge short waves", "huge long waves"),
    ("4 m at 6 s", "4 m at 14 s"),
    ("3 m at 6 s", "3 m at 10 s"),
    ("heavy short swell", "heavy steady swell"),
    ("huge choppy waves", "huge waves"),
  )
  expect apart(slot_for(sea.from_words(one)), slot_for(sea.from_words(other))) >= 1.0
}
