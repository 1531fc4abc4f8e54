// Reads a description of the day's sea, in plain English or French.
import unicode
import ../sea { Level, Sea }
import ./nouns { Subject, named_by }
import ./ranking { Report }
import ./seed
import ./vocabulary { Meaning, is_one_of, meanings }

// These mean calm only if their phrase gives no other height, as "big glassy waves" does.
const yielding_words = "glassy still"

// Every dash is written as `dash`, and every line break, bracket or dash that ends a phrase as
// `gap`.
const dash = "–"
const gap = "["

// A hyphen before a digit is written as this, so that "0.5 m-80 cm" isn't taken for a sum.
const hyphen = "\u{2010}"

const metre_units = "m metre metres meter meters"
const centimetre_units = "cm centimetre centimetres centimeter centimeters"

// Each of these starts a new phrase. After a preposition, the topic may still be the same.
const stop_words = ", {gap} and but with et mais avec"
const preposition_words = "at in under after before à au par sous apres avant"

const verb_words = "is are est sont"

// Splits text into lower-case words, numbers, colons, and a "," for each other break in a sentence.
// "1,5m" becomes "1.5" and "m". Accents are dropped, except from "à", which isn't the English "a".
fn tokens(description: Str) -> List<Text> {
  chars = unicode.nfd(unicode.lower(description)).char_list()
  var spaced = ""
  for at, c in chars {
    follows_digit = at > 0 and chars[at - 1].is_digit()
    precedes_digit = chars.get(at + 1) is some(next) and next.is_digit()
    begins_word = at == 0 or chars[at - 1].is_space() or chars[at - 1] is ':' | '('
    if precedes_digit and ((c is '.' | ',' and follows_digit) or (c == '.' and begins_word)) {
      spaced.add(".")
    } else if c is '.' | ',' | ';' | '!' | '?' {
      spaced.add(" , ")
    } else if c is ':' {
      spaced.add(" : ")
    } else if c is '\u{300}' {
      spaced.push_char(c)
    } else if c is '-' | '\'' | '’' | '"' | '(' | ')' | '\u{a0}' {
      spaced.add(" ")
    } else if c is not '\u{300}'..='\u{36f}' {
      if follows_digit and not c.is_digit() { spaced.add(" ") }
      spaced.push_char(c)
    }
  }

  spaced.words()
    .map(word => if word == "a\u{300}" { "à" } else { word.replace("\u{300}", "") })
    .filter(word => not word.is_empty())
}

fn is_punctuation(token: Str) -> Bool { token is "," | ":" }

// Gives every other mark or symbol a word of its own, so that it hides none that it touches.
fn with_marks_apart(description: Str) -> Text {
  chars = description.char_list()
  var spaced = ""
  for at, c in chars {
    stands_alone = 0 < at < chars.size - 1 and chars[at - 1].is_space() and chars[at + 1].is_space()
    precedes_digit = chars.get(at + 1) is some(next) and next.is_digit()
    match c {
      '.' | ',' => spaced.push_char(c)
      '…' => spaced.add(" ; ")
      '\n'..='\r' | '\u{85}' | '\u{2028}' | '\u{2029}' => spaced.add(" {gap} ")
      '(' | ')' | '[' | ']' | '{' | '}' => spaced.add(" {gap} ")
      '–' | '—' => spaced.add(" {dash} ")
      '-' | '\u{2010}' | '\u{2011}' if stands_alone => spaced.add(" {dash} ")
      '-' | '\u{2010}' | '\u{2011}' if precedes_digit => spaced.add(" {hyphen} ")
      '“' | '”' | '‘' | '«' | '»' | '\u{2010}' | '\u{2011}' => spaced.add(" ")
      _ if c.is_space() => spaced.add(" ")
      _ if unicode.is_punctuation_or_symbol(c) => spaced.add(" {c} ")
      _ => if not unicode.is_default_ignorable(c) { spaced.push_char(c) }
    }
  }

  spaced
}

fn is_number(word: Str) -> Bool { word.to_float() is not none }

fn is_mark(word: Str) -> Bool {
  not is_punctuation(word)
    and word != gap
    and not is_number(word)
    and word.chars.any(unicode.is_punctuation_or_symbol)
}

// Whether these are the two sides of a range, such as "1 – 2 m", "9 kt – 12 kt" or "2 ft – 1 m".
fn is_range(before: [Text], after: [Text]) -> Bool {
  if after is not [high, ..] or not is_number(high) { return false }
  match before {
    [.., low] if is_number(low) => true
    [.., low, unit] if is_number(low) => after.get(1) == unit
      or (measurement(before.last_items(2)) is some(:figure(_))
        and measurement(after) is some(:figure(_)))
    else => false
  }
}

// If the words begin with metres and then centimetres, returns their sum and the words after them.
fn leading_sum(words: [Text]) -> (F64, [Text])? {
  [number, second, ..] = words else return none
  metres = try number.to_float()

  // `tokens` leaves the "m30" of "2m30cm" as one word.
  unit_end = second.bytes.find_where(byte => byte.is_digit()) else second.size
  (digits, unit_at) = if unit_end < second.size {
    (second[unit_end..], 2)
  } else {
    ((try words.get(2))[..], 3)
  }

  centimetres = try digits.to_float()
  is_sum = metre_units.words().has(second[..unit_end])
    and centimetre_units.words().has(try words.get(unit_at))
    and not is_per_second(words[unit_at + 1..])
  if is_sum { (metres + centimetres / 100.0, words[unit_at + 1..]) } else { none }
}

// Writes "2 m 30 cm" as "2.3 m".
fn with_sums_joined(written: [Text]) -> List<Text> {
  var words = List<Text>(), rest = written
  while not rest.is_empty() {
    if leading_sum(rest) is some((metres, after)) {
      words += ["{metres}", "m"]
      rest = after
    } else {
      words.push(rest[0])
      rest = rest[1..]
    }
  }

  words
}

// A mark keeps "calm" from "wind" in "calm / wind", but "~1.6 m" and "1–2 m" are plain figures.
fn words_to_read(description: Str) -> List<Text> {
  written = with_sums_joined(tokens(with_marks_apart(description))).filter(word => word != hyphen)
  var words = List<Text>()
  for at, word in written {
    last: Text = words.last() else ""
    if is_number(word) and is_mark(last) { _ = words.pop() }

    if word == dash and not is_range(words, written[at + 1..]) {
      words.push(gap)
    } else if nouns.is_tide_table_name(last, word) {
      words.push("tide")
    } else if last == "un" and word == "peu" {
      _ = words.pop()  // It denies nothing, so "vent un peu fort" is read as "vent fort" is.
    } else {
      words.push(word)
    }
  }

  words
}

fn is_per_second(after_unit: [Text]) -> Bool {
  after_unit is ["/", per, ..] and is_one_of(per, "s sec second seconde")
}

// Reads a forecast's figure, such as 2 m or 14 s, if the words begin with one. 10 m/s isn't one.
fn measurement(words: [Text]) -> Meaning? {
  [number, unit, ..] = words else return none
  if is_per_second(words[2..]) { return none }

  amount = try number.to_float()
  match unit {
    _ if metre_units.words().has(unit) => :figure(level_of(amount))
    _ if centimetre_units.words().has(unit) => :figure(level_of(amount / 100.0))
    "ft" | "foot" | "feet" => :figure(level_of(amount * 0.3048))
    "s" | "sec" | "second" | "seconds" | "secondes" =>
      :rhythm(if amount < 8.0 { :short } else if amount < 12.0 { :steady } else { :long })
    else => none
  }
}

// In "waves 30 cm high", the last word only says what the figure measures.
const measuring_words = "high tall"

fn is_measuring_word(words: [Text], at: Int) -> Bool {
  measuring_words.words().has(words[at])
    and measurement(words[..at].last_items(2)) is some(:figure(_))
}

fn level_of(metres: F64) -> Level { [0.5, 1.25, 2.0, 3.5].count(step => metres >= step) }

// "Not rough" is gentle and "very rough" is towering.
table qualified(height: Level, is_negated: Bool, is_stressed: Bool) -> Level {
  0..=1 | true  | _    => 2
  _     | true  | _    => 1
  0..=1 | false | true => 0
  3..=4 | false | true => 4
  _     | _     | _    => height
}

data Word {
  text: Text,
  meanings: List<Meaning>,
  // The last thing named up to here, since the last comma, semicolon or end of a sentence.
  last_named: Subject,
  is_weather_figure: Bool,
  is_denied: Bool,
  // The sea's name and then a verb come before it, as in "the sea at Ndar is calm". No comma,
  // semicolon, end of a sentence or name of the weather has come since that name.
  follows_verb: Bool,
}

// The two words before a figure, or before the whole of a range such as "1-2 m" or "1 to 2 m".
fn lead_in(words: [Text]) -> [Text] {
  range_start = match words.last_items(2) {
    [low, "to"] if is_number(low) => 2
    [.., low] if is_number(low) => 1
    else => 0
  }

  words[..words.size - range_start].last_items(2)
}

// Whether the words begin with an adjective for the waves before them, as in "no waves big enough".
fn narrows_waves(after: [Text]) -> Bool {
  at = after.find_where(word => word is not "too" | "trop" and not meanings(word).has(:emphasis))
    else return false
  noun = after.get(at + 1) else ""
  meanings(after[at]).any(meaning => meaning is :height(2..=4) | :rhythm(_))
    and not nouns.is_known(noun)
}

// These are the waves of "no waves", "pas de vagues" and "no wind or waves".
fn means_all_waves(words: [Text], at: Int) -> Bool {
  is_one_of(words[at], "wave vague")
    and words[..at] is [.., "no" | "or" | "ou"] | [.., "pas" | "ou", "de"]
    and not narrows_waves(words[at + 1..])
}

// Each phrase begins with the word that ended the one before it.
fn phrases(words: [Text]) -> List<List<Word>> {
  var ended = List<List<Word>>(), phrase = List<Word>(), last_named = Subject.other
  var follows_verb = false
  for at, text in words {
    var found = if is_punctuation(text) { [Meaning.conjunction] } else { meanings(text) }
    if is_measuring_word(words, at) { found.clear() }
    if measurement(words[at..]) is some(meaning) { found.push(meaning) }
    if means_all_waves(words, at) { found.push(:all_waves) }

    if at > 0 and (stop_words.words().has(text) or preposition_words.words().has(text)) {
      ended.push(replace(edit phrase, []))
    }

    if text == "," or named_by(text) is not :other { last_named = named_by(text) }
    follows_verb = last_named is :sea and (follows_verb or verb_words.words().has(text))

    lead = lead_in(words[..at])
    is_weather_figure = found.any(meaning => meaning is :figure(_))
      and lead is [name, "at" | "à"]
      and named_by(name) is :weather
    is_denied =
      lead is [.., "no" | "not" | "pas"] or (lead is [verb, "t"] and meanings(verb).has(:negation))
    phrase.push(Word {
      text,
      meanings: found,
      last_named,
      is_weather_figure,
      is_denied,
      follows_verb,
    })
  }

  if not phrase.is_empty() { ended.push(phrase) }
  ended.flat_map(part_weather_from_sea)
}

// In "tide at 1.6 m long swell", the swell mustn't take the figure, so "at 1.6 m" stands alone.
fn part_weather_from_sea(phrase: List<Word>) -> List<List<Word>> {
  if phrase.find_where(word => word.is_weather_figure) is some(at) and subject_of(phrase) is :sea {
    return [phrase[..at + 2], phrase[at + 2..]]
  }

  [phrase]
}

fn subject_of(phrase: [Word]) -> Subject {
  if phrase.any(word => named_by(word.text) is :sea) { return :sea }
  if phrase.any(word => word.is_weather_figure or named_by(word.text) is :weather) {
    return :weather
  }

  :other
}

// In "no wind or rain", a denial is made at "wind", and "or" carries it to the next word.
type Denial = absent | made | carried

const articles = "a an any the de d du des la le l les un une"

fn Denial.after(self, word: Word, is_negated: Bool) -> Denial {
  match self {
    _ if word.meanings.has(:conjunction) => :absent
    :made if word.text is "or" | "ou" => :carried
    :made if named_by(word.text) is not :other => :made  // as in "no big waves or rain"
    :carried if word.is_qualifier() or articles.words().has(word.text) => :carried
    else => if is_negated { :made } else { :absent }
  }
}

// "Not" and "very" reach as far as the next word that means something.
data Qualifiers { is_negated: Bool = false, is_stressed: Bool = false, denial: Denial = :absent }

fn Qualifiers.move_past(edit self, word: Word) {
  @denial = @denial.after(word, @on(word).is_negated)
  if word.meanings.has(:negation) { @is_negated = true }
  if word.meanings.has(:emphasis) { @is_stressed = true }
  if word.meanings.any(meaning => meaning is not :negation | :emphasis) {
    self = Qualifiers { denial: @denial }
  }
}

// They don't change a figure, as in "no more than 3 m", unless it's flatly denied.
fn Qualifiers.on(self, word: Word) -> Qualifiers {
  if is_number(word.text) { return Qualifiers { is_negated: word.is_denied } }
  Qualifiers { ..self, is_negated: @is_negated or @denial is :carried }
}

fn Word.is_qualifier(self) -> Bool { @meanings.has(:negation) or @meanings.has(:emphasis) }

fn is_about_waves(phrase: [Word], at: Int, is_first_height: Bool) -> Bool {
  previous = phrase[..at].last_where(word => not word.is_qualifier())?.text else ""
  next = phrase.get(at + 1)?.text else ""

  // In "mer calme vent fort", the sea takes its adjective before the wind can.
  is_state_of_tide = phrase[at].text is "high" | "low" and next == "tide"
  if is_first_height and nouns.is_french_for_sea(previous) { return not is_state_of_tide }

  not nouns.takes_adjective_after(previous, phrase[at].text)
    and not nouns.takes_adjective_before(next)
}

// In "light wind 3 m swell" or "light wind 3 m high swell", the figure goes with the name after it.
fn measures_sea(from_figure: [Word]) -> Bool {
  next = from_figure[2..].first_where(word => not measuring_words.words().has(word.text))
  named_by(next?.text else "") is :sea
}

// A phrase's height, and where in the phrase the word that gives it is.
data Given { height: Level, at: Int }

// Within a phrase, the later height wins, but the tide's figure in "calm sea / tide 1.6 m" doesn't.
fn height_in(phrase: [Word], carried: Qualifiers, follows_sea: Bool) -> Given? {
  var given: Given? = none, qualifiers = carried, has_named_sea = follows_sea, has_left_sea = false
  var is_firm = false, is_measuring_other = false
  names_sea = subject_of(phrase) is :sea
  for at, word in phrase {
    if named_by(word.text) is not :other {
      is_measuring_other = names_sea and nouns.is_measured_in_metres(word.text)
    }

    match subject_of(phrase[at..=at]) {
      :sea => (has_named_sea, has_left_sea) = (true, false)
      :weather => has_left_sea = has_named_sea and given is not none
      :other => {}
    }

    if word.meanings.has(:all_waves) and qualifiers.on(word).is_negated {
      (given, is_firm) = (Given { height: 0, at }, true)
    }

    yields = yielding_words.words().has(word.text)
    for meaning in word.meanings {
      if yields and is_firm { continue }

      if meaning is :figure(_) and has_left_sea and not measures_sea(phrase[at..]) { continue }

      if meaning is :height(level) | :figure(level) and is_about_waves(phrase, at, given is none) {
        Qualifiers { is_negated, is_stressed, .. } = qualifiers.on(word)
        given = Given { height: qualified(level, is_negated, is_stressed), at }
        is_firm = not yields and not (is_measuring_other and meaning is :figure(_))
      }
    }

    qualifiers.move_past(word)
  }

  given
}

// Whether a phrase gives a height for the sea in the one before, as in "Sea - calm | Tide - 1.6 m"
// or "swell at 0.8 m tide 1.6 m".
fn completes_sea(phrase: [Word]) -> Bool {
  meant = phrase.filter(word => word.last_named is :sea).flat_map(word => word.meanings)
  match phrase[0].text {
    reader.gap => meant.any(meaning => meaning is :height(_) | :figure(_))
    "at" | "à" => meant.any(meaning => meaning is :figure(_))
    else => false
  }
}

// Where two words about the length, the chop or the sky disagree, the later one wins.
fn note(edit sea: Sea, meaning: Meaning, is_negated: Bool) {
  match meaning {
    :rhythm(rhythm) => if not is_negated { sea.rhythm = rhythm }
    :choppy(is_choppy) => sea.is_choppy = is_choppy != is_negated
    :weather(weather) => if not is_negated { sea.weather = weather }
    :height(_) | :figure(_) | :all_waves | :negation | :emphasis | :conjunction => {}
  }
}

pub fn read_sea(description: Str) -> Sea {
  var sea = Sea { seed: seed.of(description) }
  var reports = List<Report>(), topic = Subject.other, qualifiers = Qualifiers {}
  var is_beside_sea = false
  for phrase in phrases(words_to_read(description)) {
    names = subject_of(phrase)
    if names is not :other or not preposition_words.words().has(phrase[0].text) { topic = names }

    follows_sea = is_beside_sea and completes_sea(phrase)
    if names is not :other or phrase[0].text != gap { is_beside_sea = names is :sea }

    // The "not" of "not in the least rough" carries over. The "no" of "no boats in heavy surf"
    // can't.
    carried = if names is :sea { Qualifiers {} } else { qualifiers }
    if height_in(phrase, carried, follows_sea) is some(Given { height, at }) {
      has_figure = phrase.any(word => word.meanings.any(meaning => meaning is :figure(_)))
      is_weathers = names is :other and has_figure and phrase[0].last_named is :weather
      reports.push(Report {
        height,
        has_figure,
        names,
        topic: if is_weathers { :weather } else { topic },
        follows_sea,
        follows_verb: phrase[at].follows_verb,
      })
    }

    for word in phrase {
      for meaning in word.meanings { note(edit sea, meaning, qualifiers.on(word).is_negated) }
      qualifiers.move_past(word)
    }
  }

  if ranking.height(reports) is some(height) { sea.height = height }
  sea
}
