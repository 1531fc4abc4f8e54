fn step_up_at(station: Int) -> Slot {
  wanted: List<Height> = List.filled_by(stations, at => if at < station { 12_000 } else { 34_000 })
  Slot.following(wanted)
}

test "a cliff is eased into a ramp" {
  slot = step_up_at(100)
  expect slot.heights[99..102] == [12_000, 12_420, 12_840]
  expect slot.height_nm(99_500) == 12_210_000
  expect slot.heights[250] == 34_000
}

test "the tabs draw together, seen from above, as the boat climbs" {
  slot = step_up_at(100)
  expect slot.rear_tab(90_000) == 50_000
  expect slot.rear_tab(145_000) == 145_000 - 36_880  // 40 mm times the cosine of 22.8°
}
