import ./printout
import ./strength

test "no sea makes a wave frail" (sea: Sea) {
  track = swell.slot_for(sea)
  for row in Row.all { expect strength.weak_point(wave(row, sea, track)) is none }
  expect strength.weak_point(wave(:far, sea, track, is_farthest: false)) is none
}

test "the slot can't be seen from the front, from up to 30° above it" (sea: Sea) {
  track = swell.slot_for(sea)
  screen = wave(:screen, sea, track)
  rise = (Row.slotted.depth - Row.screen.depth) * 30.0.to_radians().tan()
  for point in wave(:slotted, sea, track).holes[0] {
    expect strength.encloses(screen.outline, point)
    expect strength.encloses(screen.outline, point + xy(0.0, rise))
  }
}

test "the tabs stay inside the slot as it's really cut, all the way home" (sea: Sea) {
  track = swell.slot_for(sea)
  cut = wave(:slotted, sea, track).holes[0]
  corners = rectangle(17.5, -0.15, 22.5, 0.15) + rectangle(-22.5, -0.15, -17.5, 0.15)
  for progress in slot.launch..=slot.landing by 1000 {
    expect swell.pose(track, progress)
      .place_all(corners)
      .all(point => strength.encloses(cut, point))
  }
}

fn distance_to(lines: [Line], point: Point) -> F64 {
  var least = F64.infinity()
  for line in lines {
    for at in 1..line.size {
      least = min(least, printout.distance_to(line[at - 1], line[at], point))
    }
  }

  least
}

// The proof measures straight up, before the piece is put together. This measures the finished
// piece in every direction, to its edge or to a fold, so it also covers what holds the band's ends.
test "there's 7 mm of card all around the slot, and 10 mm as far as the beach" (sea: Sea) {
  card = wave(:slotted, sea, swell.slot_for(sea))
  var edges: List<Line> = [card.outline + [card.outline[0]]]
  for fold in card.folds { edges.push([fold.from, fold.to]) }

  [cut] = card.holes else panic("nothing but the slot is cut from it")
  for point in cut {
    expect 14.0 <= point.x <= 242.0
    expect distance_to(edges, point) >= if point.x <= 200.0 { 10.0 } else { 7.0 }
  }
}

test "a lowered wave has crests, each with a curl under it and chalk along it" (sea: Sea) {
  card = wave(:far, sea, swell.slot_for(sea), is_farthest: false)
  top = card.outline.filter(point => 0.0 <= point.x <= 195.0 and point.y > 14.0)
  crests = List
    .filled_by(top.size - 2, at => at + 1)
    .filter(at => top[at].y > max(max(top[at - 1].y, top[at + 1].y), 23.5))
    .map(at => top[at])
  expect crests.size >= 3

  // A curl winds around an eye of bare slate.
  printed = printout.inks(card.paint)
  eyes = printed.filter(ink => ink.pen is none)
  for crest in crests {
    expect eyes.any(eye => geometry.distance(eye.middle(), crest) < 7.0)
    expect printout.colours_at(printed, [crest - xy(0.0, 1.0)])[0].x > 160.0
  }

  expect eyes.all(eye => eye.lines[0].all(point => strength.encloses(card.outline, point)))
}
