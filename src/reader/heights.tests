import ./reader { read_sea }
import ./wordings { adjectives, height_in, measures, pick, reading, sea_nouns, weather_nouns }

test "the tide's figure doesn't overrule a named sea in the same phrase" {
  expect height_in(each("calm sea (tide 1.6 m)", "mer calme - marée haute 1,6 m")) == "calm"
  expect height_in(each("calm sea / tide 1.6 m", "mer calme marée haute 1,6 m")) == "calm"
  expect height_in("Swell: 0.8 m\nTide: 1.6 m") == "gentle"
  expect height_in("calm sea wind 10 metres per second") == "calm"

  // These figures are the sea's.
  expect height_in(each("small waves light wind 3 m swell", "small wind swell 3 m")) == "heavy"
  expect height_in(each("calm sea (tide 1.6 m) surf 3 m", "waves no wind 3 m")) == "heavy"
}

test "no figure for the wind or the tide changes a named sea's height, whatever parts the two" (
  noun: u8,
  level: Level,
  later: List<(u8, u8, u8, Level)>,
) {
  mine = pick(sea_nouns, noun)
  var description =
    each("{adjectives[level]} {mine}", "{measures[level]} {mine}", "{mine}: {measures[level]}")
  partings = [" ", "\n", " - ", " — ", " (", ": ", " / ", ", ", " and ", " at "]
  for (parting, name, link, figure) in later {
    description.add("{partings[Int(parting) % partings.size]}{pick(weather_nouns, name)}")
    description.add(" {pick("- : of about at à", link)} {measures[figure]}")
  }

  expect read_sea(description).height == level
}

test "glassy and still give way to another height in their phrase" {
  expect reading("big glassy waves at dawn") == "a heavy swell, steady, smooth, under a low sun"
  expect height_in(each("big waves still coming", "3 m glassy swell", "still big")) == "heavy"

  // Otherwise they mean calm.
  expect height_in(each("glassy", "still water", "big waves, glassy sea", "big, still")) == "calm"
  expect height_in(each("glassy sea light wind", "still sea / tide 1.6 m")) == "calm"
}

test "wherever glassy or still stands in a phrase, any other height there is kept" {
  given = each(adjectives + measures + ["not rough", "very big"])
  word = each("glassy", "still", "very still", "not glassy")
  phrase =
    each("{word} {given} waves", "{given} {word} waves", "{given} waves {word}", "{given} {word}")
  expect height_in(phrase) == height_in(given)
}

test "a glassy sea doesn't give way to the tide's figure, on either side of it" {
  theirs = "{each("tide", "high water", "marée haute", "visibility:")} {each(measures)}"
  mine = each("glassy sea", "sea: still /")
  expect height_in(each("{theirs} {mine}", "{mine} {theirs}")) == "calm"
  expect height_in("light wind 3 m glassy swell") == "heavy"
}
