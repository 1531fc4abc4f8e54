import ./strength

test "no sea makes a wave frail" (sea: Sea) {
  track = swell.slot_for(sea)
  for row in Row.all { expect strength.weak_point(wave(row, sea, track)) is none }
}

test "the slot can't be seen from the front, from up to 30° above it" (sea: Sea) {
  track = swell.slot_for(sea)
  screen = wave(:screen, sea, track)
  rise = (Row.slotted.depth - Row.screen.depth) * 30.0.to_radians().tan()
  for point in wave(:slotted, sea, track).holes[0] {
    expect strength.encloses(screen.outline, point)
    expect strength.encloses(screen.outline, point + xy(0.0, rise))
  }
}
