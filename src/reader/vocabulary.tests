import ./wordings { height_in, reading }

test "French plurals are understood" {
  expect reading("vagues énormes et longues")
    == "a towering swell, long and slow, smooth, in sunshine"
  expect reading("petites vagues à marée haute") == "a gentle swell, steady, smooth, in sunshine"
  expect reading("grosses vagues") == "a heavy swell, steady, smooth, in sunshine"
  expect reading("gros rouleaux") == "a heavy swell, long and slow, smooth, in sunshine"
  expect reading("petit clapot") == "a gentle swell, steady, choppy, in sunshine"
}

test "every French word for height or length counts the same in each of its forms" {
  french = """
    calme plate huile douce petite légère léger belle moyenne modérée grosse forte fort haute agitée
    énorme massive déchaînée tempête courte rapide régulière long longue lente
    """
  var forms: List<(Text, Text)> = [
    ("grosse", "gros"),
    ("petite", "petit"),
    ("petite", "petits"),
    ("rollers", "rouleaux"),
  ]
  for word in french.words() { forms.push((word, "{word}s")) }

  // One of these two days differs from whatever the word says.
  day = each("calm and short", "huge and long")
  qualifier = each("", "très", "pas de")
  for (known, form) in forms {
    expect reading("{day}, {qualifier} {form}") == reading("{day}, {qualifier} {known}")
  }
}

test "an English word means nothing more with an s" {
  expect reading("harbour lights, mud flats, highs and lows, storms, gross") == reading("")
}

test "un peu denies nothing, and peu alone does" {
  expect reading("houle de 80 cm, un peu de clapot")
    == "a gentle swell, steady, choppy, in sunshine"
  expect height_in("mer un peu agitée") == "heavy"
  expect height_in("mer peu agitée") == "gentle"
}

test "un peu changes nothing, before any word that's known" {
  before = each("", "vent", "mer calme,", "pas")
  known = (vocabulary + vocabulary_with_plurals).map(entry => entry.1).join(" ")
  for word in "{known} [".words() {
    expect (word, reading("{before} Un peu {word}")) == (word, reading("{before} {word}"))
  }
}
