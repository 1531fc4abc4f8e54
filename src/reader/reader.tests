import unicode
import ../sea { Level }
import ./wordings {
  Clause, Remark, adjectives, breaks, dashes, height_in, measures, pick, prepositions, ranges,
  reading, sea_nouns, stops, verbs, weather_nouns,
}

expect reading("Long heavy rollers at dawn")
  == "a heavy swell, long and slow, smooth, under a low sun"

expect reading("mer très agitée, clapot") == "a towering swell, steady, choppy, in sunshine"
expect reading("storm") == "a towering swell, steady, choppy, in rain"
expect reading("the colour of pewter") == "a moderate swell, steady, smooth, in sunshine"

test "a forecast's figures are read" {
  expect reading("2,5m at 14 s") == "a heavy swell, long and slow, smooth, in sunshine"
  expect reading("3 ft, 6 seconds") == "a gentle swell, short and quick, smooth, in sunshine"
  expect read_sea("calm, wind 9 m/s").height == 0
}

test "a towering sea is announced with its length and its chop" {
  expect reading("4 m at 6 s") == "a towering swell, short and quick, smooth, in sunshine"
  expect reading("4 m at 14 s") == "a towering swell, long and slow, smooth, in sunshine"
  expect reading("huge choppy waves") == "a towering swell, steady, choppy, in sunshine"
}

test "a negation reaches only the next word that means something" {
  expect reading("no wind, big waves") == "a heavy swell, steady, smooth, in sunshine"
  expect reading("not very rough but choppy") == "a gentle swell, steady, choppy, in sunshine"
  expect read_sea("no fish. Huge surf").height == 4
}

test "words about the air or the tide don't set the waves' height" {
  expect read_sea("huge surf, light wind, low tide").height == 4
  expect read_sea("calm under heavy rain").height == 0
}

test "any text can be read" (description: Text) { _ = read_sea(description) }

test "a negation of the length, the chop or the sky reaches past in, after or au, but not a colon" {
  expect reading("never in fog, not after rollers, pas au vent")
    == "a moderate swell, steady, smooth, in sunshine"
  expect reading("no fish: rain") == "a moderate swell, steady, smooth, in rain"
}

test "words about the wind, the tide or the light don't overrule the sea" {
  expect reading("mer calme, vent fort") == "a calm swell, steady, choppy, in sunshine"
  expect reading("huge waves at first light") == "a towering swell, steady, smooth, in sunshine"
  expect reading("calm, strong northerly wind") == "a calm swell, steady, choppy, in sunshine"
  expect reading("swell 0.8 m at 14 s, tide 1.6 m")
    == "a gentle swell, long and slow, smooth, in sunshine"
  expect reading("3 m at first light") == "a heavy swell, steady, smooth, in sunshine"
  expect reading("calm sea at dawn, huge waves at night, light chop")
    == "a towering swell, steady, choppy, by moonlight"
  expect height_in("calm after the storm") == "towering"
  expect height_in("calm sea after the storm") == "calm"
}

test "a strong wind or a high tide gives no height, in either language" {
  expect height_in(each("strong wind", "high tide", "vent fort", "marée haute")) == "moderate"
  expect height_in(each("vent très fort", "haute marée", "pluie forte", "high tides")) == "moderate"
}

test "a French adjective goes with its own noun, even with no comma" {
  expect height_in(each("mer calme vent fort", "mer calme marée haute vagues courtes")) == "calm"
  expect height_in(each("sans vent forte houle", "grosse houle petite brise")) == "heavy"
}

test "a figure for the wind, the tide or the weather ranks the same with at or à as without" (
  other: Clause,
  opening: u8,
  noun: u8,
) {
  (before, after) = each((other.written(), ""), ("", other.written()))
  name = pick("{weather_nouns} harmattan alizés", noun)
  start = "{before} {pick("{stops} {prepositions}", opening)} {name}"
  end = "{each(measures + ranges)} {each("", "forte")} {after}"
  expect height_in("{start} {each("at", "à")} {end}") == height_in("{start} {end}")
}

test "such a figure never overrules a height that I gave, even with no comma beside the sea" (
  noun: u8,
  given: Level,
  level: Level,
) {
  mine = each(adjectives[given], measures[given])
  theirs = "{pick(weather_nouns, noun)} {each("at", "à")} {each(measures[level], ranges[level])}"
  description = each(
    "{mine}, {theirs}",
    "{theirs}, {mine}",
    "{mine} swell {theirs}",
    "{mine}, {theirs} long swell",
    "{theirs} {mine} swell",
  )
  expect read_sea(description).height == given
}

test "the weather's figures never overrule my height, however many phrases they run on for" (
  noun: u8,
  given: Level,
  later: List<(u8, Level)>,
) {
  mine = each(adjectives[given], measures[given], "{adjectives[given]} sea")
  var theirs = pick(weather_nouns, noun)
  for (link, level) in later {
    theirs.add(" {pick("and but with et mais avec {prepositions}", link)} about {measures[level]}")
  }

  expect read_sea(each("{mine}, {theirs}", "{mine} and {theirs}", "{theirs}; {mine}")).height
    == given
}

test "a sea that I've named keeps the height that I gave it" (
  earlier: List<Clause>,
  noun: u8,
  level: Level,
  is_figure: Bool,
  later: List<(u8, Remark)>,
) {
  endings = "{stops} {prepositions}"
  var description = earlier.map(clause => clause.written()).join("")
  description.add(each("", " no boats", " very cold"))
  description.add(" {pick(endings, noun / 8)} {pick(sea_nouns, noun)} ")
  description.add(if is_figure { measures[level] } else { adjectives[level] })
  for (ending, remark) in later {
    description.add(" {pick(endings, ending)} {remark.written()}")
  }

  expect read_sea(description).height == level
}

test "no figure for the wind or the tide changes a named sea's height, whatever parts the two" (
  noun: u8,
  level: Level,
  later: List<(u8, u8, u8, Level)>,
) {
  mine = pick(sea_nouns, noun)
  var description =
    each("{adjectives[level]} {mine}", "{measures[level]} {mine}", "{mine}: {measures[level]}")
  partings = [" ", "\n", " - ", " — ", " (", ": ", " / ", ", ", " and ", " at "]
  for (parting, name, link, figure) in later {
    description.add("{partings[Int(parting) % partings.size]}{pick(weather_nouns, name)}")
    description.add(" {pick("- : of about at à", link)} {measures[figure]}")
  }

  expect read_sea(description).height == level
}

test "a figure after at or à doesn't overrule a named sea, if it's for the wind or the tide" {
  expect height_in("calm sea, tide at 1.6 m") == "calm"
  expect height_in("mer calme, vent à 10 mètres par seconde") == "calm"
  expect height_in("swell at 0.8 m, tide coming in at 1.6 m") == "gentle"
  expect height_in("calm sea at dawn, building at 3 m") == "heavy"
  expect height_in("calm sea, light wind, 3 m") == "heavy"
}

test "the tide's figure doesn't overrule a named sea in the same phrase" {
  expect height_in(each("calm sea (tide 1.6 m)", "mer calme - marée haute 1,6 m")) == "calm"
  expect height_in(each("calm sea / tide 1.6 m", "mer calme marée haute 1,6 m")) == "calm"
  expect height_in("Swell: 0.8 m\nTide: 1.6 m") == "gentle"
  expect height_in("calm sea wind 10 metres per second") == "calm"

  // These figures are the sea's.
  expect height_in(each("small waves light wind 3 m swell", "small wind swell 3 m")) == "heavy"
  expect height_in(each("calm sea (tide 1.6 m) surf 3 m", "waves no wind 3 m")) == "heavy"
}

test "a figure straight after tide at is the tide's, even if the sea hasn't been named" {
  expect reading("0.8 m at 14 s, high tide at 1.6 m")
    == "a gentle swell, long and slow, smooth, in sunshine"
  expect reading(each("Calm, tide at 1.6 m", "calme, marée à 1,6 m"))
    == "a calm swell, steady, smooth, in sunshine"
  expect reading(each("tide at 3 m", "3 m at 10 s, cloud at 300 m"))
    == "a heavy swell, steady, smooth, in sunshine"
}

test "a range straight after tide at is the tide's too" {
  expect height_in(each("calm, tide at 1-2 m", "calm, tide at 1 to 2 m")) == "calm"
  expect height_in("calm, tide at 1-2 m long swell") == "calm"
  expect height_in("tide at 1-2 m") == "heavy"
}

test "a figure is the tide's when the tide was the last thing named" {
  expect height_in(each("calm sea, tide between 1 m and 2 m", "calm, tide at about 1.6 m"))
    == "calm"
  expect reading("0,8 m à 14 s, marée haute à 1,6 m")
    == "a gentle swell, long and slow, smooth, in sunshine"

  // A comma or the sea's name ends that.
  expect height_in(each("calm sea, tide 1.6 m, rising to 2 m", "calm, wind swell at 3 m"))
    == "heavy"
}

test "the words of a tide table aren't about the sea" {
  expect height_in("heavy surf, low water 0.3 m, visibility 500 m") == "heavy"
  expect height_in("mer calme, pleine mer 1,6 m, basse mer 0,8 m, visibilité 500 m") == "calm"
  expect height_in(each("high water", "low water", "pleine mer", "basse mer")) == "moderate"

  // Any other water is still the sea.
  expect height_in(each("calm sea, rough water", "calm sea, water high", "calme, grosse mer"))
    == "heavy"
}

test "a tide table's name is read as high tide is, wherever it stands" (
  earlier: Clause,
  later: Clause,
  link: u8,
  level: Level,
) {
  name = each("High water", "low-water", "high waters", "pleine mer", "Basse mer", "basses mers")
  start = each("", earlier.written(), "{earlier.written()},", "sea calm")
  figure = "{pick("of : at à and ,", link)} {measures[level]}"
  end = each("", later.written(), "{figure} {later.written()}", "{figure} long swell")
  expect reading("{start} {name} {end}") == reading("{start} high tide {end}")
}

test "a pasted forecast's lines, brackets and dashes end its phrases" {
  expect height_in(each("Sea: calm\nTide: 1.6 m", "calm sea, tide (1.6 m)")) == "calm"
  expect reading("calm sea — strong northerly wind") == "a calm swell, steady, choppy, in sunshine"
  expect height_in("swell at 0.8 m (tide 1.6 m)") == "gentle"
  expect reading("no fish - rain") == "a moderate swell, steady, smooth, in rain"

  // These end nothing.
  expect height_in(each("calm sea, 1 – 2 m tide", "calm sea, 1 m - 2 m tide")) == "calm"
  expect height_in(each("strong-wind", "strong -wind", "strong- wind")) == "moderate"
}

// Words that reach for their neighbours, and so are read differently if a phrase ends between.
const scraps: List<Text> = [
  "calm sea",
  "huge waves",
  "strong",
  "high",
  "water 3 m off",
  "wind",
  "tide",
  "tide at",
  "no",
  "very",
  "rain",
  "grey",
  ", light",
  "0.8 m swell",
  "1.6 m off",
]

test "a line break, a bracket or a dash ends a phrase just as and does" (picks: List<u8>) {
  parts = picks.map(at => scraps[Int(at) % scraps.size])
  expect reading(parts.join(each(breaks))) == reading(parts.join(" and "))
}

test "a dash inside a range ends nothing" {
  (low, high) = each(("1", "2 m"), ("0,5 m", "3 m"), ("2ft", ".9m"))
  (before, after) = each(("calm sea,", "tide"), ("not", ""), ("calm, tide at", "long swell"))
  expect reading("{before} {low}{each(dashes)}{high} {after}")
    == reading("{before} {low}-{high} {after}")
}

test "the sea keeps a height that a dash, a bracket or at parts from its name" {
  expect height_in(each("swell at 0.8 m tide 1.6 m", "Swell — 0.8 m | Tide — 1.6 m")) == "gentle"
  expect height_in(each("Sea - calm\nWind - strong", "sea (calm), big crowds")) == "calm"

  // Otherwise, such a phrase ranks as it does after "and".
  expect height_in(each("3 m, sea (calm)", "big, waves — light northerly wind")) == "heavy"
  expect height_in(each("waves (first light) huge", "waves at first light, huge")) == "towering"
}

test "a forecast of labels and values keeps the sea's height, however it's laid out" (
  noun: u8,
  level: Level,
  link: u8,
  later: List<(u8, u8, Level)>,
) {
  label = breaks[Int(link) % breaks.size]
  (mine, theirs, partings) = each(
    ("{label}{adjectives[level]}", adjectives, ["\n", ", ", " and "]),
    ("{label}{adjectives[level]}", measures, ["\n", ", ", " | "]),
    ("{label}{measures[level]}", measures, ["\n", " ", " | "]),
    (" at {measures[level]}", measures, ["\n", " ", " | "]),
  )

  var description = "{pick(sea_nouns, noun)}{mine}"
  for (parting, name, given) in later {
    description.add("{partings[Int(parting) % 3]}{pick(weather_nouns, name)}")
    description.add("{if parting < 128 { label } else { ": " }}{theirs[given]}")
  }

  expect read_sea(description).height == level
}

test "glassy and still give way to another height in their phrase" {
  expect reading("big glassy waves at dawn") == "a heavy swell, steady, smooth, under a low sun"
  expect height_in(each("big waves still coming", "3 m glassy swell", "still big")) == "heavy"

  // Otherwise they mean calm.
  expect height_in(each("glassy", "still water", "big waves, glassy sea", "big, still")) == "calm"
  expect height_in(each("glassy sea light wind", "still sea / tide 1.6 m")) == "calm"
}

test "wherever glassy or still stands in a phrase, any other height there is kept" {
  given = each(adjectives + measures + ["not rough", "very big"])
  word = each("glassy", "still", "very still", "not glassy")
  phrase =
    each("{word} {given} waves", "{given} {word} waves", "{given} waves {word}", "{given} {word}")
  expect height_in(phrase) == height_in(given)
}

test "a glassy sea doesn't give way to the tide's figure, on either side of it" {
  theirs = "{each("tide", "high water", "marée haute", "visibility:")} {each(measures)}"
  mine = each("glassy sea", "sea: still /")
  expect height_in(each("{theirs} {mine}", "{mine} {theirs}")) == "calm"
  expect height_in("light wind 3 m glassy swell") == "heavy"
}

test "à ends a phrase, and a, a colon and a decimal point don't" {
  expect height_in("grosse houle À la douce aube") == "heavy"
  expect height_in("huge waves a little low") == "gentle"
  expect height_in("calm sea, tide: 1.6 m") == "calm"
  expect height_in("calm sea, tide 1,6 m") == "calm"
}

test "another phrase's negation doesn't reach a named sea" {
  expect height_in("no boats in heavy surf") == "heavy"
  expect height_in("not in the least rough") == "gentle"
  expect height_in("mer pas tout à fait calme") == "moderate"
}

test "aren't and ni say no" {
  expect height_in("the waves aren't big") == "gentle"
  expect reading("mer calme, sans vent ni pluie") == "a calm swell, steady, smooth, in sunshine"
}

test "each plain way of saying not means the same, for the height, the chop and the sky" {
  negation =
    each("no isn't wasn't aren't weren’t never without neither nor pas sans ni".words().list())
  word = each("calm", "huge", "long", "choppy", "smooth", "rain", "nuit")
  expect reading("{negation} {word}") == reading("not {word}")
  expect reading("{negation} {word}") != reading(word)
}

test "a hedge doesn't turn a figure into another height" {
  expect height_in(each("houle d'à peu près 3 m", "not quite 3 m", "very nearly 3 m")) == "heavy"
  expect height_in(each("swell no more than 0.3 m", "barely 0.3 m", "pas plus de 0,3 m")) == "calm"
  expect height_in(each("no 3 m waves today", "it isn't 3 m", "sea not 2-3 m", "not 2-3 m"))
    == "gentle"
}

expect reading("Hs=3m T=14s") == "a heavy swell, long and slow, smooth, in sunshine"

test "a figure gives its own height or length, whatever qualifier stands off from it" {
  qualifier =
    each("no not without never hardly barely pas sans peu very really très".words().list())
  between = each("more than", "quite", "plus de", "près", "boats")
  figure = each(measures + ranges + ["6 s", "14 secondes"])
  expect reading("swell {qualifier} {between} {figure}") == reading("swell {figure}")
}

test "a figure may begin with its decimal point" {
  expect height_in("calm sea, tide .5 m") == "calm"
  expect height_in("swell .5 m") == "gentle"
  expect height_in("calm.5 m") == "towering"
}

test "a word counts when a quotation mark, a dash or a symbol touches it" {
  expect height_in(each("«mer calme»", "‘calm’ sea", "~.3 m", "\".3 m\"")) == "calm"
  expect height_in(each("“huge” waves", "huge… and grey", "3–4 m", "~4m", "huge🌊")) == "towering"
  expect height_in("houle 3\u{202f}m") == "heavy"
  expect reading("3m/14s—choppy") == "a heavy swell, long and slow, choppy, in sunshine"

  // A mark still keeps a word from the one beyond it, and a speed is no height.
  expect height_in(each("sea calm — wind 10 knots", "calm, 10 m/s", "calm, 30 ft/sec")) == "calm"
}

// Every space, punctuation mark and symbol in Unicode.
fn marks() -> List<Char> {
  List
    .filled_by(0x20000, code => u32(code))
    .filter_map(code => Char.of(code))
    .filter(c => c.is_space() or unicode.is_punctuation_or_symbol(c))
}

test "no space, mark or symbol hides the word or the figure that it touches" {
  set_time_limit(120s)
  for c in marks() {
    expect (c, reading("{c}huge{c}long{c}choppy{c}dawn{c}"))
      == (c, "a towering swell, long and slow, choppy, under a low sun")

    // These two can be decimal points.
    if c is '.' | ',' { continue }
    expect (c, reading("{c}.8 m{c}14 s{c}"))
      == (c, "a gentle swell, long and slow, smooth, in sunshine")
    if c is ';' | '!' | '?' | '…' | ':' | '\u{37e}' { continue }
    expect (c, height_in("calm, tide at {c}1{c}2 m")) == (c, "calm")
  }
}

test "a character that can't be seen hides no word" {
  c = each('\u{ad}', '\u{200b}', '\u{200e}', '\u{2060}', '\u{fe0f}', '\u{feff}')
  expect height_in("{c}tow{c}ering{c} sea") == "towering"
}

test "French plurals are understood" {
  expect reading("vagues énormes et longues")
    == "a towering swell, long and slow, smooth, in sunshine"
  expect reading("petites vagues à marée haute") == "a gentle swell, steady, smooth, in sunshine"
  expect reading("grosses vagues") == "a heavy swell, steady, smooth, in sunshine"
  expect reading("gros rouleaux") == "a heavy swell, long and slow, smooth, in sunshine"
  expect reading("petit clapot") == "a gentle swell, steady, choppy, in sunshine"
}

test "every French word for height or length counts the same in each of its forms" {
  french = """
    calme plate huile douce petite légère léger belle moyenne modérée grosse forte fort haute agitée
    énorme massive déchaînée tempête courte rapide régulière long longue lente
    """
  var forms: List<(Text, Text)> = [
    ("grosse", "gros"),
    ("petite", "petit"),
    ("petite", "petits"),
    ("rollers", "rouleaux"),
  ]
  for word in french.words() { forms.push((word, "{word}s")) }

  // One of these two days differs from whatever the word says.
  day = each("calm and short", "huge and long")
  qualifier = each("", "très", "pas de")
  for (known, form) in forms {
    expect reading("{day}, {qualifier} {form}") == reading("{day}, {qualifier} {known}")
  }
}

test "a wind or a tide gives no height in the plural either" {
  expect height_in(each("vents forts", "marées hautes", "gros vents", "petites brises"))
    == "moderate"
}

test "an English word means nothing more with an s" {
  expect reading("harbour lights, mud flats, highs and lows, storms, gross") == reading("")
}

test "a figure may be in centimetres" {
  expect height_in(each("houle de 80 cm", "80cm", "50 centimètres")) == "gentle"
  expect height_in(each("calm sea, tide at 160 cm", "calm, 200 cm/s")) == "calm"
}

test "each figure in centimetres is read as the same figure in metres is" {
  (before, after) = each(("", ""), ("not", "waves"), ("calm, tide at", "long swell"))
  for cm in 0..=400 {
    metres = "{cm / 100}.{(cm % 100).zero_pad(2)}"
    expect (cm, reading("{before} {cm} cm {after}")) == (cm, reading("{before} {metres} m {after}"))
  }
}

test "un peu denies nothing, and peu alone does" {
  expect reading("houle de 80 cm, un peu de clapot")
    == "a gentle swell, steady, choppy, in sunshine"
  expect height_in("mer un peu agitée") == "heavy"
  expect height_in("mer peu agitée") == "gentle"
}

test "a denial carries on past or and ou" {
  expect reading(each("no wind or rain", "pas de vent ou de pluie", "never in fog or rain or wind"))
    == "a moderate swell, steady, smooth, in sunshine"
  expect reading("no big waves or rain") == "a gentle swell, steady, smooth, in sunshine"

  // It goes no further than the word that's joined, and starts only from one that's denied.
  expect reading(each("no wind or cloud this evening", "no wind, fog or dusk", "no fish, or dusk"))
    == "a moderate swell, steady, smooth, under a low sun"
  expect height_in(each("no boats in heavy surf or big waves", "no more than 2 or 3 m")) == "heavy"
}

test "words that are joined by or are each denied, as if the denial were repeated" (
  picks: List<u8>,
) {
  words = picks.map(at => pick("calm huge long short choppy smooth wind rain fog nuit storm", at))
  (denial, link) = each(("no", "or"), ("not a", "or a"), ("sans", "ou"), ("pas de", "ou de"))
  expect reading("{denial} {words.join(" {link} ")}")
    == reading("{denial} {words.join(" {denial} ")}")

  // With nothing to carry, it's no more than a word between them.
  expect reading(words.join(" {link} ")) == reading(words.join(" then "))
}

test "no waves is a calm sea" {
  expect reading(
    each(
      "no waves",
      "Pas de vagues",
      "no waves, no wind or rain",
      "no waves or rain",
      "no wind or waves",
      "pas de vent ou de vagues",
    )
  ) == "a calm swell, steady, smooth, in sunshine"

  // These deny only one kind of wave.
  expect height_in(each("no big waves", "no waves big enough to surf", "pas de vagues trop hautes"))
    == "gentle"
  expect reading("pas de vagues longues") == reading("")

  // It needs no more words than these.
  expect height_in(each("waves", "sun or waves", "no swell", "océan déchaîné")) == "moderate"
}

test "no waves counts as calm sea does, whatever is said around it" (
  earlier: List<Clause>,
  later: List<Clause>,
) {
  start = earlier.map(clause => clause.written()).join("")
  remark = each(
    "",
    "this evening",
    "tide 1.6 m",
    "light wind",
    "heavy fog",
    "glassy",
    "big swell",
    "over 3 m",
  )
  end = "{remark} {later.map(clause => clause.written()).join("")}"
  expect reading("{start} {each("no waves", "pas de vagues")} {end}")
    == reading("{start} calm sea {end}")
}

test "high or tall straight after a measured height gives no height of its own" {
  expect reading("waves 30 cm high") == "a calm swell, steady, smooth, in sunshine"
  expect reading("huge waves 5 m high at 14 s")
    == "a towering swell, long and slow, smooth, in sunshine"
  expect height_in(each("waves 1 ft tall", "a 30-cm-high swell", "calm sea, 20 cm high")) == "calm"

  // These still name the tide.
  expect height_in(each("calm sea, 3 m high tide", "calm sea, 3 m high water")) == "calm"

  // None of these is straight after a height.
  expect height_in(each("waves 14 s high", "waves 30 cm then high", "1 m/s high waves")) == "heavy"

  // With the word between, these two figures are no range.
  expect height_in("swell 3 m high – 0.4 m low tide") == "heavy"
}

test "a figure counts the same when it's called high or tall, wherever it stands" (
  earlier: Clause,
  later: Clause,
  level: Level,
) {
  figure = each(measures[level], ranges[level], "{30 + 90 * level} cm")
  start = each(
    "",
    "huge waves",
    "not",
    "calm sea light wind",
    "sea (",
    "calm, tide at",
    earlier.written(),
  )
  end = each("", "swell", "glassy sea", "high tide", "low water 1 m", later.written())
  expect reading("{start} {figure} {each("high", "Tall")} {end}")
    == reading("{start} {figure} {end}")
}

test "metres followed directly by centimetres are one figure" {
  expect reading(each("2 m 30 cm", "2m30cm", "a 2-metre 30-centimetre high swell"))
    == "a heavy swell, steady, smooth, in sunshine"
  expect reading("houle de 3 m 60 cm, marée à 1 m 20 cm")
    == "a towering swell, steady, smooth, in sunshine"

  // These are two figures, and the later wins.
  expect height_in(each("0.5 m-80 cm", "0.5 m – 80 cm", "2 m, 80 cm", "2 m / 80 cm", "6 ft 80 cm"))
    == "gentle"

  // A speed adds nothing.
  expect height_in("1 m 90 cm/s") == "gentle"
}

// Each is a figure in metres and centimetres, and then their sum in metres.
fn split_figure(whole: Int, cm: Int, gaps: (Str, Str, Str)) -> (Text, Text) {
  ("{whole}{gaps.0}m{gaps.1}{cm}{gaps.2}cm", "{whole + cm / 100}.{(cm % 100).zero_pad(2)} m")
}

test "metres and centimetres add up, on both sides of every step in height" {
  gaps = each((" ", " ", " "), ("", " ", ""), ("", "", ""), ("", "", " "))
  for whole in 0..=4 {
    for cm in 0..=130 {
      (split, sum) = split_figure(whole, cm, gaps)
      expect (split, height_in(split)) == (split, height_in(sum))
    }
  }
}

test "metres and centimetres count as their sum does, whoever they belong to" (
  earlier: Clause,
  later: Clause,
  level: Level,
  cm: u8,
) {
  (split, sum) = split_figure(level, cm, (" ", " ", " "))
  start =
    each("", "not", "calm, tide at", "huge waves wind", "sea at", "10 cm –", earlier.written())
  end = each("", "high", "swell", "long swell", "– 4 m tide", later.written())
  expect reading("{start} {split} {end}") == reading("{start} {sum} {end}")
}

test "a height that I say the sea is beats later remarks about other things" {
  expect reading("The sea at Saint-Louis is calm, and the gulls fly high")
    == "a calm swell, steady, smooth, in sunshine"
  expect reading("The waves are long and huge, and the boats look small")
    == "a towering swell, long and slow, smooth, in sunshine"
  expect reading("La mer à Guet Ndar est grosse, et les pirogues semblent petites")
    == "a heavy swell, steady, smooth, in sunshine"

  // The height that counts comes after the verb, and the wind may come after the height.
  expect height_in("The sea in the big bay is grey and calm, with a huge crowd") == "calm"
  expect height_in("The sea at Ndar is calm despite the wind, and the gulls fly high") == "calm"

  // The sea's name or a figure for it still wins, and so does an earlier phrase that outranks it.
  for other in ["heavy surf", "3 m"] {
    expect height_in(each("The sea at Ndar is calm, {other}", "{other}, the sea at Ndar is calm"))
      == "heavy"
  }

  // With no verb, or with a comma, a full stop or the wind in the way, the later height wins.
  expect reading("waves at first light, huge") == "a towering swell, steady, smooth, in sunshine"
  start = each(
    "It is the sea at Ndar looking",
    "The sea, at Ndar, is",
    "The sea is grey. It looks",
    "The sea is grey with wind and",
    "The sea at high water and the bay are",
  )
  expect height_in("{start} calm, and the gulls fly high") == "heavy"
}

test "no remark changes the height that I say the sea is, whatever stands around the verb" (
  earlier: List<Clause>,
  noun: u8,
  verb: u8,
  level: Level,
  later: List<(u8, Remark)>,
) {
  links = "and but with et mais avec ( — : {prepositions}"
  place = each("", "{pick(links, noun / 8)} Ndar", "{pick(links, noun / 8)} the big bay")
  look = each("", "grey {pick(links, verb / 4)}")
  given = each(adjectives[level], measures[level])
  statement = "{pick(sea_nouns, noun)} {place} {pick(verbs, verb)} {look} {given} today"
  remarks = later.map(((ending, remark)) => {
    " {pick("{stops} {prepositions}", ending)} {remark.written()}"
  })

  start = earlier.map(clause => clause.written()).join("")
  expect height_in("{start}. {statement}{remarks.join("")}") == height_in("{start}. {statement}")
  if not place.contains("big") {
    expect read_sea("{statement}{remarks.join("")}").height == level
  }
}

test "each wording that README.md offers in place of a misread one works" {
  (wording, meant) = each(
    ("no boats, heavy surf", "heavy"),
    ("calm sea, tide about 1.6 m", "calm"),
    ("heavy surf, high tide 1.6 m, low tide 0.4 m", "heavy"),
    ("waves huge, tide 0.3 m", "towering"),
    ("huge waves, light chop", "towering"),
    ("swell 3 m, 0.4 m low tide", "heavy"),
    ("huge waves, light breeze", "towering"),
    ("calm sea, boats far offshore", "calm"),
    ("swell at 6 s, hot", "short and quick"),
    ("no wind, choppy sea", "choppy"),
    ("houle de 3,50 m", "towering"),
    ("the sea isn't rough", "gentle"),
    ("calm sea at sunset", "under a low sun"),
  )
  expect reading(wording).contains(meant)
}
