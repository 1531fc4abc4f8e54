import ./reader

fn reading(description: Str) -> Text { reader.read_sea(description).summary() }

test "un peu changes nothing, before any word that's known" {
  before = each("", "vent", "mer calme,", "pas")
  for (_, words) in vocabulary + vocabulary_with_plurals {
    for word in words.words() {
      expect (word, reading("{before} Un peu {word}")) == (word, reading("{before} {word}"))
    }
  }
}
