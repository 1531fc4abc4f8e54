import ../sea { Level }
import ./reader { read_sea }
import ./wordings {
  Clause, adjectives, breaks, dashes, height_in, measures, pick, prepositions, ranges, reading,
  stops, weather_nouns,
}

test "à ends a phrase, and a, a colon and a decimal point don't" {
  expect height_in("grosse houle À la douce aube") == "heavy"
  expect height_in("huge waves a little low") == "gentle"
  expect height_in("calm sea, tide: 1.6 m") == "calm"
  expect height_in("calm sea, tide 1,6 m") == "calm"
}

test "a pasted forecast's lines, brackets and dashes end its phrases" {
  expect height_in(each("Sea: calm\nTide: 1.6 m", "calm sea, tide (1.6 m)")) == "calm"
  expect reading("calm sea — strong northerly wind") == "a calm swell, steady, choppy, in sunshine"
  expect height_in("swell at 0.8 m (tide 1.6 m)") == "gentle"
  expect reading("no fish - rain") == "a moderate swell, steady, smooth, in rain"

  // These end nothing.
  expect height_in(each("calm sea, 1 – 2 m tide", "calm sea, 1 m - 2 m tide")) == "calm"
  expect height_in(each("strong-wind", "strong -wind", "strong- wind")) == "moderate"
}

// Words that reach for their neighbours, and so are read differently if a phrase ends between.
const scraps: List<Text> = [
  "calm sea",
  "huge waves",
  "strong",
  "high",
  "water 3 m off",
  "wind",
  "tide",
  "tide at",
  "no",
  "very",
  "rain",
  "grey",
  ", light",
  "0.8 m swell",
  "1.6 m off",
]

test "a line break, a bracket or a dash ends a phrase just as and does" (picks: List<u8>) {
  parts = picks.map(at => scraps[Int(at) % scraps.size])
  expect reading(parts.join(each(breaks))) == reading(parts.join(" and "))
}

test "a dash inside a range ends nothing" {
  (low, high) = each(("1", "2 m"), ("0,5 m", "3 m"), ("2ft", ".9m"))
  (before, after) = each(("calm sea,", "tide"), ("not", ""), ("calm, tide at", "long swell"))
  expect reading("{before} {low}{each(dashes)}{high} {after}")
    == reading("{before} {low}-{high} {after}")
}

test "a figure straight after tide at is the tide's, even if the sea hasn't been named" {
  expect reading("0.8 m at 14 s, high tide at 1.6 m")
    == "a gentle swell, long and slow, smooth, in sunshine"
  expect reading(each("Calm, tide at 1.6 m", "calme, marée à 1,6 m"))
    == "a calm swell, steady, smooth, in sunshine"
  expect reading(each("tide at 3 m", "3 m at 10 s, cloud at 300 m"))
    == "a heavy swell, steady, smooth, in sunshine"
}

test "a range straight after tide at is the tide's too" {
  expect height_in(each("calm, tide at 1-2 m", "calm, tide at 1 to 2 m")) == "calm"
  expect height_in("calm, tide at 1-2 m long swell") == "calm"
  expect height_in("tide at 1-2 m") == "heavy"
}

test "a figure for the wind, the tide or the weather ranks the same with at or à as without" (
  other: Clause,
  opening: u8,
  noun: u8,
) {
  (before, after) = each((other.written(), ""), ("", other.written()))
  name = pick("{weather_nouns} harmattan alizés", noun)
  start = "{before} {pick("{stops} {prepositions}", opening)} {name}"
  end = "{each(measures + ranges)} {each("", "forte")} {after}"
  expect height_in("{start} {each("at", "à")} {end}") == height_in("{start} {end}")
}

test "such a figure never overrules a height that I gave, even with no comma beside the sea" (
  noun: u8,
  given: Level,
  level: Level,
) {
  mine = each(adjectives[given], measures[given])
  theirs = "{pick(weather_nouns, noun)} {each("at", "à")} {each(measures[level], ranges[level])}"
  description = each(
    "{mine}, {theirs}",
    "{theirs}, {mine}",
    "{mine} swell {theirs}",
    "{mine}, {theirs} long swell",
    "{theirs} {mine} swell",
  )
  expect read_sea(description).height == given
}
