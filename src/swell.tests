import ./sea { Level }

// The front tab's height and the boat's pitch in degrees, at each millimetre of the haul.
data Step { height: F64, pitch: F64 }

fn ride(sea: Sea) -> List<Step> {
  track = slot_for(sea)
  List.filled_by(181, step => {
    progress = slot.launch + step * 1000
    pitch = pose(track, progress).across.y.asin().to_degrees()
    Step { height: point_at(track, progress).y, pitch }
  })
}

fn every_kind_of_sea(seed: u64) -> List<Sea> {
  var seas = List<Sea>()
  for height in 0..=4 {
    for rhythm in Rhythm.all {
      for is_choppy in [false, true] { seas.push(Sea { height, rhythm, is_choppy, seed }) }
    }
  }

  seas
}

test "the bow lifts, hangs, dips, glides and settles, in that order" (seed: u64) {
  for sea in every_kind_of_sea(seed) {
    steps = ride(sea)
    crest = steps[..100].find_max_by(step => step.height) else panic("no steps")
    expect steps[0].pitch == 0.0
    expect steps[..=crest].any(step => step.pitch > 3.0)
    expect steps[..100].count(step => step.height > steps[crest].height - 1.0) >= 6
    expect steps[crest..140].any(step => step.pitch < -3.0)
    expect steps[100..=145].all(step => step.height == 14.0)
    expect steps[140..=145].all(step => step.pitch == 0.0)
    expect steps[170].height > steps[180].height + 1.0
    expect steps[176..].all(step => step.height == 21.0)
  }
}

fn tallest(sea: Sea) -> Int { slot_for(sea).heights[..200].max() else panic("no heights") }

test "a heavier sea has a taller wave" (sea: Sea, other: Level) {
  if other > sea.height { expect tallest(Sea { ..sea, height: other }) > tallest(sea) }
}

fn crest_count(description: Str) -> Int {
  var heights = copy slot_for(sea.from_words(description)).heights[..200]
  heights.dedup()
  var crests = 0
  for at in 1..heights.size - 1 {
    if heights[at] > max(heights[at - 1], heights[at + 1]) { crests += 1 }
  }

  crests
}

test "a short sea has more crests than a long one, and chop adds ripples" {
  expect crest_count("calm and long") == 1
  expect crest_count("calm and short") == 3
  expect crest_count("calm, long and choppy") > 5
}

test "seas of the same kind, in different words, have different slots" {
  for sea in every_kind_of_sea(0) {
    slots = List.filled_by(20, seed => slot_for(Sea { ..sea, seed: u64(seed) }).heights)
    expect Set.of(slots).size == 20
  }
}
