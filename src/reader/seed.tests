import ./reader { read_sea }

test "the words set the seed, and case and punctuation don't" {
  expect read_sea("Calm,  grey!") == read_sea("calm grey")
  expect read_sea("calm grey").seed != read_sea("calm green").seed
}

// The hull and its painting depend on the words only through the seed, so a later version gives the
// same boat for as long as these hold.
test "the seed comes from the same plain words in every version" {
  for (description, words) in [
    ("Petites vagues À marée haute", "petites vagues a maree haute"),
    ("Swell: 1,5m at 14 s; tide .5 m!", "swell 1.5 m at 14 s tide 5 m"),
    ("Mer d’huile, après (les) gros rouleaux", "mer d huile apres les gros rouleaux"),
    ("«Mer calme»… ~1m/14s — gris", "«mer calme»… ~1 m/14 s — gris"),
  ] {
    expect read_sea(description).seed == fnv.hash_64(words)
  }
}
