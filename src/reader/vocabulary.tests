import ./reader

fn reading(description: Str) -> Text { reader.read_sea(description).summary() }

test "un peu changes nothing, before any word that's known" {
  before = each("", "vent", "mer calme,", "pas")
  known = (vocabulary + vocabulary_with_plurals).map(entry => entry.1).join(" ")
  for word in "{known} [".words() {
    expect (word, reading("{before} Un peu {word}")) == (word, reading("{before} {word}"))
  }
}
