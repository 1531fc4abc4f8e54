// Reads a description of the day's sea, in plain English or French.
import ../sea { Level, Sea }
import ./figures
import ./nouns { Subject, named_by }
import ./ranking { Report }
import ./seed
import ./tokens { Token }
import ./vocabulary { Meaning }
import ./words

// These mean calm only if their phrase gives no other height, as "big glassy waves" does.
const yielding_words = "glassy still"

// Each of these starts a new phrase. After a preposition, the topic may still be the same.
const stop_words = "and but with et mais avec"
const preposition_words = "at in under after before à au par sous apres avant"

const verb_words = "is are est sont"

// "Not rough" is gentle and "very rough" is towering.
table qualified(height: Level, is_negated: Bool, is_stressed: Bool) -> Level {
  0..=1 | true  | _    => 2
  _     | true  | _    => 1
  0..=1 | false | true => 0
  3..=4 | false | true => 4
  _     | _     | _    => height
}

data Word {
  token: Token,
  text: Text,
  meanings: List<Meaning>,
  // The last thing named up to here, since the last comma, semicolon or end of a sentence.
  last_named: Subject,
  is_weather_figure: Bool,
  is_denied: Bool,
  // The sea's name and then a verb come before it, as in "the sea at Ndar is calm". No comma,
  // semicolon, end of a sentence or name of the weather has come since that name.
  follows_verb: Bool,
}

// Each phrase begins with the word that ended the one before it.
fn phrases(read_words: [words.Word]) -> List<List<Word>> {
  var ended = List<List<Word>>(), phrase = List<Word>(), last_named = Subject.other
  var follows_verb = false
  tokens = read_words.map(word => word.token)
  for at, word in read_words {
    text = word.spelling()
    if at > 0
        and (word.token is :stop | :gap
          or stop_words.words().has(text)
          or preposition_words.words().has(text)) {
      ended.push(replace(edit phrase, []))
    }

    if word.token is :stop or named_by(text) is not :other { last_named = named_by(text) }
    follows_verb = last_named is :sea and (follows_verb or verb_words.words().has(text))

    is_weather_figure = word.is_figure()
      and figures.lead_in(tokens[..at]) is [.., :word(name), :word("at" | "à")]
      and named_by(name) is :weather
    phrase.push(Word {
      token: word.token,
      text,
      meanings: word.meanings,
      last_named,
      is_weather_figure,
      is_denied: word.is_flatly_denied,
      follows_verb,
    })
  }

  if not phrase.is_empty() { ended.push(phrase) }
  ended.flat_map(part_weather_from_sea)
}

// In "tide at 1.6 m long swell", the swell mustn't take the figure, so "at 1.6 m" stands alone.
fn part_weather_from_sea(phrase: List<Word>) -> List<List<Word>> {
  if phrase.find_where(word => word.is_weather_figure) is some(at) and subject_of(phrase) is :sea {
    return [phrase[..at + 2], phrase[at + 2..]]
  }

  [phrase]
}

fn subject_of(phrase: [Word]) -> Subject {
  if phrase.any(word => named_by(word.text) is :sea) { return :sea }
  if phrase.any(word => word.is_weather_figure or named_by(word.text) is :weather) {
    return :weather
  }

  :other
}

// In "no wind or rain", a denial is made at "wind", and "or" carries it to the next word.
type Denial = absent | made | carried

const articles = "a an any the de d du des la le l les un une"

fn Denial.after(self, word: Word, is_negated: Bool) -> Denial {
  match self {
    _ if word.meanings.has(:conjunction) => :absent
    :made if word.text is "or" | "ou" => :carried
    :made if named_by(word.text) is not :other => :made  // as in "no big waves or rain"
    :carried if word.is_qualifier() or articles.words().has(word.text) => :carried
    else => if is_negated { :made } else { :absent }
  }
}

// "Not" and "very" reach as far as the next word that means something.
data Qualifiers { is_negated: Bool = false, is_stressed: Bool = false, denial: Denial = :absent }

fn Qualifiers.move_past(edit self, word: Word) {
  @denial = @denial.after(word, @on(word).is_negated)
  if word.meanings.has(:negation) { @is_negated = true }
  if word.meanings.has(:emphasis) { @is_stressed = true }
  if word.meanings.any(meaning => meaning is not :negation | :emphasis) {
    self = Qualifiers { denial: @denial }
  }
}

// They don't change a figure, as in "no more than 3 m", unless it's flatly denied.
fn Qualifiers.on(self, word: Word) -> Qualifiers {
  if word.token is :number(_) { return Qualifiers { is_negated: word.is_denied } }
  Qualifiers { ..self, is_negated: @is_negated or @denial is :carried }
}

fn Word.is_qualifier(self) -> Bool { @meanings.has(:negation) or @meanings.has(:emphasis) }

fn is_about_waves(phrase: [Word], at: Int, is_first_height: Bool) -> Bool {
  previous = phrase[..at].last_where(word => not word.is_qualifier())?.text else ""
  next = phrase.get(at + 1)?.text else ""

  // In "mer calme vent fort", the sea takes its adjective before the wind can.
  is_state_of_tide = phrase[at].text is "high" | "low" and next == "tide"
  if is_first_height and nouns.is_french_for_sea(previous) { return not is_state_of_tide }

  not nouns.takes_adjective_after(previous, phrase[at].text)
    and not nouns.takes_adjective_before(next)
}

// In "light wind 3 m swell" or "light wind 3 m high swell", the figure goes with the name after it.
fn measures_sea(from_figure: [Word]) -> Bool {
  next = from_figure[2..].first_where(word => not figures.is_measuring_word(word.token))
  named_by(next?.text else "") is :sea
}

// A phrase's height, and where in the phrase the word that gives it is.
data Given { height: Level, at: Int }

// Within a phrase, the later height wins, but the tide's figure in "calm sea / tide 1.6 m" doesn't.
fn height_in(phrase: [Word], carried: Qualifiers, follows_sea: Bool) -> Given? {
  var given: Given? = none, qualifiers = carried, has_named_sea = follows_sea, has_left_sea = false
  var is_firm = false, is_measuring_other = false
  names_sea = subject_of(phrase) is :sea
  for at, word in phrase {
    if named_by(word.text) is not :other {
      is_measuring_other = names_sea and nouns.is_measured_in_metres(word.text)
    }

    match subject_of(phrase[at..=at]) {
      :sea => (has_named_sea, has_left_sea) = (true, false)
      :weather => has_left_sea = has_named_sea and given is not none
      :other => {}
    }

    if word.meanings.has(:all_waves) and qualifiers.on(word).is_negated {
      (given, is_firm) = (Given { height: 0, at }, true)
    }

    yields = yielding_words.words().has(word.text)
    for meaning in word.meanings {
      if yields and is_firm { continue }

      if meaning is :figure(_) and has_left_sea and not measures_sea(phrase[at..]) { continue }

      if meaning is :height(level) | :figure(level) and is_about_waves(phrase, at, given is none) {
        Qualifiers { is_negated, is_stressed, .. } = qualifiers.on(word)
        given = Given { height: qualified(level, is_negated, is_stressed), at }
        is_firm = not yields and not (is_measuring_other and meaning is :figure(_))
      }
    }

    qualifiers.move_past(word)
  }

  given
}

// Whether a phrase gives a height for the sea in the one before, as in "Sea - calm | Tide - 1.6 m"
// or "swell at 0.8 m tide 1.6 m".
fn completes_sea(phrase: [Word]) -> Bool {
  meant = phrase.filter(word => word.last_named is :sea).flat_map(word => word.meanings)
  match phrase[0].token {
    :gap => meant.any(meaning => meaning is :height(_) | :figure(_))
    :word("at" | "à") => meant.any(meaning => meaning is :figure(_))
    else => false
  }
}

// Where two words about the length, the chop or the sky disagree, the later one wins.
fn note(edit sea: Sea, meaning: Meaning, is_negated: Bool) {
  match meaning {
    :rhythm(rhythm) => if not is_negated { sea.rhythm = rhythm }
    :choppy(is_choppy) => sea.is_choppy = is_choppy != is_negated
    :weather(weather) => if not is_negated { sea.weather = weather }
    :height(_) | :figure(_) | :all_waves | :negation | :emphasis | :conjunction => {}
  }
}

pub fn read_sea(description: Str) -> Sea {
  var sea = Sea { seed: seed.of(description) }
  var reports = List<Report>(), topic = Subject.other, qualifiers = Qualifiers {}
  var is_beside_sea = false
  for phrase in phrases(words.of(description)) {
    names = subject_of(phrase)
    if names is not :other or not preposition_words.words().has(phrase[0].text) { topic = names }

    follows_sea = is_beside_sea and completes_sea(phrase)
    if names is not :other or phrase[0].token is not :gap { is_beside_sea = names is :sea }

    // The "not" of "not in the least rough" carries over. The "no" of "no boats in heavy surf"
    // can't.
    carried = if names is :sea { Qualifiers {} } else { qualifiers }
    if height_in(phrase, carried, follows_sea) is some(Given { height, at }) {
      has_figure = phrase.any(word => word.meanings.any(meaning => meaning is :figure(_)))
      is_weathers = names is :other and has_figure and phrase[0].last_named is :weather
      reports.push(Report {
        height,
        has_figure,
        names,
        topic: if is_weathers { :weather } else { topic },
        follows_sea,
        follows_verb: phrase[at].follows_verb,
      })
    }

    for word in phrase {
      for meaning in word.meanings { note(edit sea, meaning, qualifiers.on(word).is_negated) }
      qualifiers.move_past(word)
    }
  }

  if ranking.height(reports) is some(height) { sea.height = height }
  sea
}
