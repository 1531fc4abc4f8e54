import ../sea { Level }
import ./reader { read_sea }
import ./wordings {
  Clause, Remark, adjectives, breaks, height_in, measures, pick, prepositions, reading, sea_nouns,
  stops, verbs, weather_nouns,
}

test "a figure after at or à doesn't overrule a named sea, if it's for the wind or the tide" {
  expect height_in("calm sea, tide at 1.6 m") == "calm"
  expect height_in("mer calme, vent à 10 mètres par seconde") == "calm"
  expect height_in("swell at 0.8 m, tide coming in at 1.6 m") == "gentle"
  expect height_in("calm sea at dawn, building at 3 m") == "heavy"
  expect height_in("calm sea, light wind, 3 m") == "heavy"
}

test "a figure is the tide's when the tide was the last thing named" {
  expect height_in(each("calm sea, tide between 1 m and 2 m", "calm, tide at about 1.6 m"))
    == "calm"
  expect reading("0,8 m à 14 s, marée haute à 1,6 m")
    == "a gentle swell, long and slow, smooth, in sunshine"

  // A comma or the sea's name ends that.
  expect height_in(each("calm sea, tide 1.6 m, rising to 2 m", "calm, wind swell at 3 m"))
    == "heavy"
}

test "the weather's figures never overrule my height, however many phrases they run on for" (
  noun: u8,
  given: Level,
  later: List<(u8, Level)>,
) {
  mine = each(adjectives[given], measures[given], "{adjectives[given]} sea")
  var theirs = pick(weather_nouns, noun)
  for (link, level) in later {
    theirs.add(" {pick("and but with et mais avec {prepositions}", link)} about {measures[level]}")
  }

  expect read_sea(each("{mine}, {theirs}", "{mine} and {theirs}", "{theirs}; {mine}")).height
    == given
}

test "the sea keeps a height that a dash, a bracket or at parts from its name" {
  expect height_in(each("swell at 0.8 m tide 1.6 m", "Swell — 0.8 m | Tide — 1.6 m")) == "gentle"
  expect height_in(each("Sea - calm\nWind - strong", "sea (calm), big crowds")) == "calm"

  // Otherwise, such a phrase ranks as it does after "and".
  expect height_in(each("3 m, sea (calm)", "big, waves — light northerly wind")) == "heavy"
  expect height_in(each("waves (first light) huge", "waves at first light, huge")) == "towering"
}

test "a forecast of labels and values keeps the sea's height, however it's laid out" (
  noun: u8,
  level: Level,
  link: u8,
  later: List<(u8, u8, Level)>,
) {
  label = breaks[Int(link) % breaks.size]
  (mine, theirs, partings) = each(
    ("{label}{adjectives[level]}", adjectives, ["\n", ", ", " and "]),
    ("{label}{adjectives[level]}", measures, ["\n", ", ", " | "]),
    ("{label}{measures[level]}", measures, ["\n", " ", " | "]),
    (" at {measures[level]}", measures, ["\n", " ", " | "]),
  )

  var description = "{pick(sea_nouns, noun)}{mine}"
  for (parting, name, given) in later {
    description.add("{partings[Int(parting) % 3]}{pick(weather_nouns, name)}")
    description.add("{if parting < 128 { label } else { ": " }}{theirs[given]}")
  }

  expect read_sea(description).height == level
}

test "a height that I say the sea is beats later remarks about other things" {
  expect reading("The sea at Saint-Louis is calm, and the gulls fly high")
    == "a calm swell, steady, smooth, in sunshine"
  expect reading("The waves are long and huge, and the boats look small")
    == "a towering swell, long and slow, smooth, in sunshine"
  expect reading("La mer à Guet Ndar est grosse, et les pirogues semblent petites")
    == "a heavy swell, steady, smooth, in sunshine"

  // The height that counts comes after the verb, and the wind may come after the height.
  expect height_in("The sea in the big bay is grey and calm, with a huge crowd") == "calm"
  expect height_in("The sea at Ndar is calm despite the wind, and the gulls fly high") == "calm"

  // The sea's name or a figure for it still wins, and so does an earlier phrase that outranks it.
  for other in ["heavy surf", "3 m"] {
    expect height_in(each("The sea at Ndar is calm, {other}", "{other}, the sea at Ndar is calm"))
      == "heavy"
  }

  // With no verb, or with a comma, a full stop or the wind in the way, the later height wins.
  expect reading("waves at first light, huge") == "a towering swell, steady, smooth, in sunshine"
  start = each(
    "It is the sea at Ndar looking",
    "The sea, at Ndar, is",
    "The sea is grey. It looks",
    "The sea is grey with wind and",
    "The sea at high water and the bay are",
  )
  expect height_in("{start} calm, and the gulls fly high") == "heavy"
}

test "no remark changes the height that I say the sea is, whatever stands around the verb" (
  earlier: List<Clause>,
  noun: u8,
  verb: u8,
  level: Level,
  later: List<(u8, Remark)>,
) {
  links = "and but with et mais avec ( — : {prepositions}"
  place = each("", "{pick(links, noun / 8)} Ndar", "{pick(links, noun / 8)} the big bay")
  look = each("", "grey {pick(links, verb / 4)}")
  given = each(adjectives[level], measures[level])
  statement = "{pick(sea_nouns, noun)} {place} {pick(verbs, verb)} {look} {given} today"
  remarks = later.map(((ending, remark)) => {
    " {pick("{stops} {prepositions}", ending)} {remark.written()}"
  })

  start = earlier.map(clause => clause.written()).join("")
  expect height_in("{start}. {statement}{remarks.join("")}") == height_in("{start}. {statement}")
  if not place.contains("big") {
    expect read_sea("{statement}{remarks.join("")}").height == level
  }
}
