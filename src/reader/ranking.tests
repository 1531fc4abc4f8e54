import ./reader { read_sea }
import ./wordings {
  Clause, Remark, adjectives, height_in, measures, pick, prepositions, reading, sea_nouns, stops,
}

test "words about the air or the tide don't set the waves' height" {
  expect read_sea("huge surf, light wind, low tide").height == 4
  expect read_sea("calm under heavy rain").height == 0
}

test "words about the wind, the tide or the light don't overrule the sea" {
  expect reading("mer calme, vent fort") == "a calm swell, steady, choppy, in sunshine"
  expect reading("huge waves at first light") == "a towering swell, steady, smooth, in sunshine"
  expect reading("calm, strong northerly wind") == "a calm swell, steady, choppy, in sunshine"
  expect reading("swell 0.8 m at 14 s, tide 1.6 m")
    == "a gentle swell, long and slow, smooth, in sunshine"
  expect reading("3 m at first light") == "a heavy swell, steady, smooth, in sunshine"
  expect reading("calm sea at dawn, huge waves at night, light chop")
    == "a towering swell, steady, choppy, by moonlight"
  expect height_in("calm after the storm") == "towering"
  expect height_in("calm sea after the storm") == "calm"
}

test "a sea that I've named keeps the height that I gave it" (
  earlier: List<Clause>,
  noun: u8,
  level: Level,
  is_figure: Bool,
  later: List<(u8, Remark)>,
) {
  endings = "{stops} {prepositions}"
  var description = earlier.map(clause => clause.written()).join("")
  description.add(each("", " no boats", " very cold"))
  description.add(" {pick(endings, noun / 8)} {pick(sea_nouns, noun)} ")
  description.add(if is_figure { measures[level] } else { adjectives[level] })
  for (ending, remark) in later {
    description.add(" {pick(endings, ending)} {remark.written()}")
  }

  expect read_sea(description).height == level
}
