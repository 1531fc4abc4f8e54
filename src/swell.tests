import ./reader/reader
import ./sea { Level }

// The front tab's height and the boat's pitch in degrees, at each millimetre of the haul.
data Step { height: F64, pitch: F64 }

fn ride(sea: Sea) -> List<Step> {
  track = slot_for(sea)
  List.filled_by(181, step => {
    progress = slot.launch + step * 1000
    pitch = pose(track, progress).across.y.asin().to_degrees()
    Step { height: point_at(track, progress).y, pitch }
  })
}

fn every_kind_of_sea(seed: u64) -> List<Sea> {
  var seas = List<Sea>()
  for height in 0..=4 {
    for rhythm in Rhythm.all {
      for is_choppy in [false, true] { seas.push(Sea { height, rhythm, is_choppy, seed }) }
    }
  }

  seas
}

test "the bow lifts, hangs, dips, glides and settles, in that order" (seed: u64) {
  for sea in every_kind_of_sea(seed) {
    steps = ride(sea)
    crest = steps[..100].find_max_by(step => step.height) else panic("no steps")
    expect steps[0].pitch == 0.0
    expect steps[..=crest].any(step => step.pitch > 3.0)
    expect steps[..100].count(step => step.height > steps[crest].height - 1.0) >= 6
    expect steps[crest..140].any(step => step.pitch < -3.0)
    expect steps[100..=145].all(step => step.height == 14.0)
    expect steps[140..=145].all(step => step.pitch == 0.0)
    expect steps[170].height > steps[180].height + 1.0
    expect steps[176..].all(step => step.height == 21.0)
  }
}

fn tallest(sea: Sea) -> Int { slot_for(sea).heights[..200].max() else panic("no heights") }

test "a heavier sea has a taller wave, and a towering one is 14 mm above the lull" (
  seed: u64,
  other_seed: u64,
) {
  others = every_kind_of_sea(other_seed).map(other => (other.height, tallest(other)))
  for sea in every_kind_of_sea(seed) {
    top = tallest(sea)
    expect others.all(((height, other_top)) => height <= sea.height or other_top > top)
    if sea.height == 4 { expect top - slot_for(sea).heights[180] >= 14_000 }
  }
}

// How many millimetres of the big wave are above half of its height.
fn breadth(sea: Sea) -> Int {
  heights = slot_for(sea).heights
  crest = heights[..200].find_max_by(height => height) else panic("no heights")
  half = (heights[crest] + heights[180]) / 2
  var from = crest, to = crest
  while heights[from - 1] > half { from -= 1 }
  while heights[to] > half { to += 1 }
  to - from
}

test "a longer sea's big wave is broader, by more than the measure's 2 mm of doubt" (
  seed: u64,
  other_seed: u64,
) {
  for sea in every_kind_of_sea(seed) {
    for other in every_kind_of_sea(other_seed) {
      if other.height == sea.height and Int(other.rhythm) > Int(sea.rhythm) {
        expect (sea, other, breadth(other) > breadth(sea) + 2) == (sea, other, true)
      }
    }
  }
}

// How far each crest stands above the higher of the two troughs beside it.
fn crests_in(heights: [Int]) -> List<Int> {
  var line = copy heights
  line.dedup()
  var found = List<Int>()
  for at in 1..line.size - 1 {
    if line[at] < max(line[at - 1], line[at + 1]) { continue }
    var before = at, after = at
    while before > 0 and line[before - 1] < line[before] { before -= 1 }
    while after < line.size - 1 and line[after + 1] < line[after] { after += 1 }
    found.push(line[at] - max(line[before], line[after]))
  }

  found
}

// Anything under 3 mm is taken for a ripple, from where the rear tab starts as far as the beach.
fn ripples_in(height_at: fn(Place) -> Int) -> List<Int> {
  crests_in(List.filled_by(183, at => height_at((18 + at) * 1000))).filter(crest => crest < 3_000)
}

test "a choppy sea has three ripples that a tab can follow, and a smooth one has none" (seed: u64) {
  for sea in every_kind_of_sea(seed) {
    track = slot_for(sea)
    cut = ripples_in(x => track.height_nm(x) / 1000)

    // A level tab rests on the highest point under its 5 mm, so it skates over a short ripple.
    felt = ripples_in(x => {
      under = List.filled_by(11, step => track.height_nm(x - 2_500 + step * 500) / 1000)
      under.max() else panic("a tab has a width")
    })

    if sea.is_choppy {
      expect (sea, cut.count(ripple => ripple >= 800) >= 3) == (sea, true)
      expect (sea, felt.count(ripple => ripple >= 800) >= 3) == (sea, true)
    } else {
      expect (sea, cut) == (sea, [])
    }
  }
}

fn crest_count(description: Str) -> Int {
  crests_in(slot_for(reader.read_sea(description)).heights[..200].map(height => Int(height))).size
}

test "a short sea has more crests than a long one, and chop adds ripples" {
  expect crest_count("calm and long") == 1
  expect crest_count("calm and short") == 3
  expect crest_count("calm, long and choppy") > 5
}

test "seas of the same kind, in different words, have different slots" {
  for sea in every_kind_of_sea(0) {
    slots = List.filled_by(20, seed => slot_for(Sea { ..sea, seed: u64(seed) }).heights)
    expect Set.of(slots).size == 20
  }
}

// The most that two slots differ in height where a tab rides, in millimetres.
fn apart(a: Slot, b: Slot) -> F64 {
  var most = 0
  for at in 18..=238 { most = max(most, (a.heights[at] - b.heights[at]).abs()) }
  millimetres(most)
}

fn expect_rides_apart(seed: u64, other_seed: u64) {
  others = every_kind_of_sea(other_seed).map(other => (other, slot_for(other)))
  for sea in every_kind_of_sea(seed) {
    track = slot_for(sea)
    for (other, other_track) in others {
      if other.summary() == sea.summary() { continue }
      expect (sea, other, apart(track, other_track) >= 1.0) == (sea, other, true)
    }
  }
}

test "another height, length or chop moves the ride by a millimetre" (seed: u64, other: u64) {
  expect_rides_apart(seed, other)

  // With one seed, luck can't supply the difference.
  expect_rides_apart(seed, seed)
}

test "a big sea's length and chop can be felt" {
  (one, other) = each(
    ("huge short waves", "huge long waves"),
    ("4 m at 6 s", "4 m at 14 s"),
    ("3 m at 6 s", "3 m at 10 s"),
    ("heavy short swell", "heavy steady swell"),
    ("huge choppy waves", "huge waves"),
  )
  expect apart(slot_for(reader.read_sea(one)), slot_for(reader.read_sea(other))) >= 1.0
}
