import ./strength

test "no sea makes a wave frail" (sea: Sea) {
  track = swell.slot_for(sea)
  for row in Row.all { expect strength.weak_point(wave(row, sea, track)) is none }
}

test "the slot can't be seen from the front, from up to 30° above it" (sea: Sea) {
  track = swell.slot_for(sea)
  screen = wave(:screen, sea, track)
  rise = (Row.slotted.depth - Row.screen.depth) * 30.0.to_radians().tan()
  for point in wave(:slotted, sea, track).holes[0] {
    expect strength.encloses(screen.outline, point)
    expect strength.encloses(screen.outline, point + xy(0.0, rise))
  }
}

test "the tabs stay inside the slot as it's really cut, all the way home" (sea: Sea) {
  track = swell.slot_for(sea)
  cut = wave(:slotted, sea, track).holes[0]
  corners = rectangle(17.5, -0.15, 22.5, 0.15) + rectangle(-22.5, -0.15, -17.5, 0.15)
  for progress in slot.launch..=slot.landing by 1000 {
    expect swell.pose(track, progress)
      .place_all(corners)
      .all(point => strength.encloses(cut, point))
  }
}
