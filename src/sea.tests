fn reading(description: Str) -> Text { from_words(description).summary() }

expect reading("Long heavy rollers at dawn")
  == "a heavy swell, long and slow, smooth, under a low sun"

expect reading("mer très agitée, clapot") == "a towering swell, steady, choppy, in sunshine"
expect reading("storm") == "a towering swell, steady, choppy, in rain"
expect reading("the colour of pewter") == "a moderate swell, steady, smooth, in sunshine"

test "a forecast's figures are read" {
  expect reading("2,5m at 14 s") == "a heavy swell, long and slow, smooth, in sunshine"
  expect reading("3 ft, 6 seconds") == "a gentle swell, short and quick, smooth, in sunshine"
  expect from_words("calm, wind 9 m/s").height == 0
}

test "a negation reaches only the next word that means something" {
  expect reading("no wind, big waves") == "a heavy swell, steady, smooth, in sunshine"
  expect reading("not very rough but choppy") == "a gentle swell, steady, choppy, in sunshine"
  expect from_words("no fish. Huge surf").height == 4
}

test "words about the air or the tide don't set the waves' height" {
  expect from_words("huge surf, light wind, low tide").height == 4
  expect from_words("calm under heavy rain").height == 0
}

test "the words set the seed, and case and punctuation don't" {
  expect from_words("Calm,  grey!") == from_words("calm grey")
  expect from_words("calm grey").seed != from_words("calm green").seed
}

test "any text can be read" (description: Text) { _ = from_words(description) }

// The sheets depend on the words only through their Sea, so a spoiled one can be printed again by a
// later version for as long as these hold.
test "the seed comes from the same plain words in every version" {
  for (description, words) in [
    ("Petites vagues À marée haute", "petites vagues a maree haute"),
    ("Swell: 1,5m at 14 s; tide .5 m!", "swell 1.5 m at 14 s tide 5 m"),
    ("Mer d’huile, après (les) gros rouleaux", "mer d huile apres les gros rouleaux"),
  ] {
    expect from_words(description).seed == fnv.hash_64(words)
  }
}

test "a negation of the length, the chop or the sky reaches past in, after or au, but not a colon" {
  expect reading("never in fog, not after rollers, pas au vent")
    == "a moderate swell, steady, smooth, in sunshine"
  expect reading("no fish: rain") == "a moderate swell, steady, smooth, in rain"
}

fn height(description: Str) -> Text { height_phrases[from_words(description).height] }

test "words about the wind, the tide or the light don't overrule the sea" {
  expect reading("mer calme, vent fort") == "a calm swell, steady, choppy, in sunshine"
  expect reading("huge waves at first light") == "a towering swell, steady, smooth, in sunshine"
  expect reading("calm, strong northerly wind") == "a calm swell, steady, choppy, in sunshine"
  expect reading("swell 0.8 m at 14 s, tide 1.6 m")
    == "a gentle swell, long and slow, smooth, in sunshine"
  expect reading("3 m at first light") == "a heavy swell, steady, smooth, in sunshine"
  expect reading("calm sea at dawn, huge waves at night, light chop")
    == "a towering swell, steady, choppy, by moonlight"
  expect height("calm after the storm") == "towering"
  expect height("calm sea after the storm") == "calm"
}

test "a strong wind or a high tide gives no height, in either language" {
  expect height(each("strong wind", "high tide", "vent fort", "marée haute")) == "moderate"
}
