// The name, in just the room that `other` takes.
fn shortened_to_fit(name: Str, other: Str) -> Text {
  shortened(name, :left_to_right, Row(other, :left_to_right).width).text
}

test "a name is shortened only if it won't fit, and never inside a character" {
  expect shortened_to_fit("MAME COUMBA", "MAME COUMBA") == "MAME COUMBA"
  expect shortened_to_fit("MAME COUMBA", "MAME CO...") == "MAME CO..."
  expect shortened_to_fit("MAME COUMBA", "MAME ...") == "MAME..."
  expect shortened_to_fit("E\u{301}".repeat(9), "EE...") == "E\u{301}E\u{301}..."
  expect shortened("الحمد لله", :right_to_left, 4.1).text == "الح..."
}

test "a long name takes two rows" {
  expect rows_for(" Mame  Coumba Bang").map(row => row.text) == ["MAME COUMBA BANG"]
  expect rows_for("Serigne Babacar Sy et tous les enfants de Guet Ndar").size == 2
  expect is_legible("Serigne Babacar Sy et tous les enfants de Guet Ndar")
  expect not is_legible("W".repeat(60))
}

test "any name stays in its place" (name: Text) {
  for mark in paint(name, Band { bottom: -3.6, top: 4.0 }, 0, 0) {
    expect mark is :placed(frame, _) and frame.origin.x > -26.6 and frame.origin.y.abs() < 3.5
  }
}
