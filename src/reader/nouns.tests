import ../sea { Level }
import ./wordings { Clause, height_in, measures, pick, reading }

test "a strong wind or a high tide gives no height, in either language" {
  expect height_in(each("strong wind", "high tide", "vent fort", "marée haute")) == "moderate"
  expect height_in(each("vent très fort", "haute marée", "pluie forte", "high tides")) == "moderate"
}

test "a wind or a tide gives no height in the plural either" {
  expect height_in(each("vents forts", "marées hautes", "gros vents", "petites brises"))
    == "moderate"
}

test "a French adjective goes with its own noun, even with no comma" {
  expect height_in(each("mer calme vent fort", "mer calme marée haute vagues courtes")) == "calm"
  expect height_in(each("sans vent forte houle", "grosse houle petite brise")) == "heavy"
}

test "the words of a tide table aren't about the sea" {
  expect height_in("heavy surf, low water 0.3 m, visibility 500 m") == "heavy"
  expect height_in("mer calme, pleine mer 1,6 m, basse mer 0,8 m, visibilité 500 m") == "calm"
  expect height_in(each("high water", "low water", "pleine mer", "basse mer")) == "moderate"

  // Any other water is still the sea.
  expect height_in(each("calm sea, rough water", "calm sea, water high", "calme, grosse mer"))
    == "heavy"
}

test "a tide table's name is read as high tide is, wherever it stands" (
  earlier: Clause,
  later: Clause,
  link: u8,
  level: Level,
) {
  name = each("High water", "low-water", "high waters", "pleine mer", "Basse mer", "basses mers")
  start = each("", earlier.written(), "{earlier.written()},", "sea calm")
  figure = "{pick("of : at à and ,", link)} {measures[level]}"
  end = each("", later.written(), "{figure} {later.written()}", "{figure} long swell")
  expect reading("{start} {name} {end}") == reading("{start} high tide {end}")
}
