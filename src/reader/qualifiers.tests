import ./reader { read_sea }
import ./wordings { height_in, measures, pick, ranges, reading }

test "a negation reaches only the next word that means something" {
  expect reading("no wind, big waves") == "a heavy swell, steady, smooth, in sunshine"
  expect reading("not very rough but choppy") == "a gentle swell, steady, choppy, in sunshine"
  expect read_sea("no fish. Huge surf").height == 4
}

test "a negation of the length, the chop or the sky reaches past in, after or au, but not a colon" {
  expect reading("never in fog, not after rollers, pas au vent")
    == "a moderate swell, steady, smooth, in sunshine"
  expect reading("no fish: rain") == "a moderate swell, steady, smooth, in rain"
}

test "another phrase's negation doesn't reach a named sea" {
  expect height_in("no boats in heavy surf") == "heavy"
  expect height_in("not in the least rough") == "gentle"
  expect height_in("mer pas tout à fait calme") == "moderate"
}

test "aren't and ni say no" {
  expect height_in("the waves aren't big") == "gentle"
  expect reading("mer calme, sans vent ni pluie") == "a calm swell, steady, smooth, in sunshine"
}

test "each plain way of saying not means the same, for the height, the chop and the sky" {
  negation =
    each("no isn't wasn't aren't weren’t never without neither nor pas sans ni".words().list())
  word = each("calm", "huge", "long", "choppy", "smooth", "rain", "nuit")
  expect reading("{negation} {word}") == reading("not {word}")
  expect reading("{negation} {word}") != reading(word)
}

test "a denial carries on past or and ou" {
  expect reading(each("no wind or rain", "pas de vent ou de pluie", "never in fog or rain or wind"))
    == "a moderate swell, steady, smooth, in sunshine"
  expect reading("no big waves or rain") == "a gentle swell, steady, smooth, in sunshine"

  // It goes no further than the word that's joined, and starts only from one that's denied.
  expect reading(each("no wind or cloud this evening", "no wind, fog or dusk", "no fish, or dusk"))
    == "a moderate swell, steady, smooth, under a low sun"
  expect height_in(each("no boats in heavy surf or big waves", "no more than 2 or 3 m")) == "heavy"
}

test "words that are joined by or are each denied, as if the denial were repeated" (
  picks: List<u8>,
) {
  words = picks.map(at => pick("calm huge long short choppy smooth wind rain fog nuit storm", at))
  (denial, link) = each(("no", "or"), ("not a", "or a"), ("sans", "ou"), ("pas de", "ou de"))
  expect reading("{denial} {words.join(" {link} ")}")
    == reading("{denial} {words.join(" {denial} ")}")

  // With nothing to carry, it's no more than a word between them.
  expect reading(words.join(" {link} ")) == reading(words.join(" then "))
}

test "a hedge doesn't turn a figure into another height" {
  expect height_in(each("houle d'à peu près 3 m", "not quite 3 m", "very nearly 3 m")) == "heavy"
  expect height_in(each("swell no more than 0.3 m", "barely 0.3 m", "pas plus de 0,3 m")) == "calm"
  expect height_in(each("no 3 m waves today", "it isn't 3 m", "sea not 2-3 m", "not 2-3 m"))
    == "gentle"
}

test "a figure gives its own height or length, whatever qualifier stands off from it" {
  qualifier =
    each("no not without never hardly barely pas sans peu very really très".words().list())
  between = each("more than", "quite", "plus de", "près", "boats")
  figure = each(measures + ranges + ["6 s", "14 secondes"])
  expect reading("swell {qualifier} {between} {figure}") == reading("swell {figure}")
}
