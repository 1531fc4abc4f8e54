// Reads a description of the day's sea, in plain English or French.
import fnv
import unicode

pub type Level = Int where 0 <= it <= 4

pub table Rhythm | phrase: Str {
  short          | "short and quick"
  steady         | "steady"
  long           | "long and slow"
}

pub table Weather | phrase: Str {
  sun             | "in sunshine"
  low_sun         | "under a low sun"
  moon            | "by moonlight"
  haze            | "in haze"
  rain            | "in rain"
}

pub data Sea {
  height: Level = 2,
  rhythm: Rhythm = :steady,
  is_choppy: Bool = false,
  weather: Weather = :sun,
  // Every word goes into the seed, so even words that mean nothing here change the ride.
  seed: u64 = 0,
}

const height_phrases: List<Text> = ["calm", "gentle", "moderate", "heavy", "towering"]

pub fn Sea.summary(self) -> Text {
  surface = if @is_choppy { "choppy" } else { "smooth" }
  "a {height_phrases[@height]} swell, {@rhythm.phrase}, {surface}, {@weather.phrase}"
}

type Meaning =
  | height(Level)
  | rhythm(Rhythm)
  | choppy(Bool)
  | weather(Weather)
  | negation
  | emphasis
  | conjunction

// A word may have several meanings, as "storm" does.
const vocabulary: List<(Meaning, Text)> = [
  (:height(0), "calm flat glassy still mirror tiny asleep calme plate huile"),
  (
    :height(1),
    "gentle small low light soft slight quiet mild lazy douce petite legere leger belle",
  ),
  (:height(2), "moderate medium lively moyenne moderee"),
  (:height(3), "heavy big high large rough strong steep tall grosse forte fort haute agitee"),
  (:height(4), "huge towering wild enormous giant massive raging furious enorme dechainee"),
  (:height(4), "storm stormy gale tempest tempete"),
  (:rhythm(:short), "short quick fast close restless courte rapide"),
  (:rhythm(:steady), "steady regular reguliere"),
  (:rhythm(:long), "long slow rolling rollers lazy groundswell longue lente"),
  (:choppy(true), "chop choppy ripples rippled whitecaps confused messy windy gusty breezy clapot"),
  (:choppy(true), "storm stormy gale squall tempest tempete hachee"),
  (:choppy(false), "smooth glassy clean oily lisse huile"),
  (:choppy(true), "wind winds breeze gusts harmattan vent brise alize alizes"),
  (:weather(:sun), "sun sunny sunshine noon soleil midi"),
  (:weather(:low_sun), "dawn sunrise dusk sunset evening aube soir crepuscule"),
  (:weather(:moon), "night midnight moon moonlit moonlight stars nuit lune"),
  (:weather(:haze), "haze hazy mist misty fog foggy dust harmattan brume brouillard"),
  (:weather(:rain), "rain rainy squall storm stormy tempest pluie orage tempete"),
  (:negation, "no not without never hardly barely isn wasn pas sans peu aucun aucune"),
  (:emphasis, "very really extremely tres"),
  (:conjunction, "and but with just only under at et mais avec sous"),
]

// In "strong wind" or "low tide", the first word isn't about the waves.
const other_subjects =
  "wind winds breeze gusts air rain fog mist haze sun tide vent brise pluie brume"

fn meanings(word: Str) -> List<Meaning> {
  vocabulary.filter(entry => entry.1.words().has(word)).map(entry => entry.0)
}

// Splits text into lower-case words without accents, numbers, and a "," for each break in a
// sentence. "1,5m" becomes "1.5" and "m".
fn tokens(description: Str) -> List<Text> {
  chars = unicode.nfd(unicode.lower(description)).char_list()
  var spaced = ""
  for at, c in chars {
    follows_digit = at > 0 and chars[at - 1].is_digit()
    precedes_digit = chars.get(at + 1) is some(next) and next.is_digit()
    if c is '.' | ',' and follows_digit and precedes_digit {
      spaced.add(".")
    } else if c is '.' | ',' | ';' | ':' | '!' | '?' {
      spaced.add(" , ")
    } else if c is '-' | '\'' | '’' | '"' | '(' | ')' | '\u{a0}' {
      spaced.add(" ")
    } else if c is not '\u{300}'..='\u{36f}' {
      if follows_digit and not c.is_digit() { spaced.add(" ") }
      spaced.push_char(c)
    }
  }

  spaced.words().map(word => "{word}")
}

// Reads a forecast's figure, such as 2 m or 14 s.
fn measurement(number: Str, unit: Str) -> Meaning? {
  amount = try number.to_float()
  match unit {
    "m" | "metre" | "metres" | "meter" | "meters" => :height(level_of(amount))
    "ft" | "foot" | "feet" => :height(level_of(amount * 0.3048))
    "s" | "sec" | "second" | "seconds" | "secondes" =>
      :rhythm(if amount < 8.0 { :short } else if amount < 12.0 { :steady } else { :long })
    else => none
  }
}

fn level_of(metres: F64) -> Level { [0.5, 1.25, 2.0, 3.5].count(step => metres >= step) }

// "Not rough" is gentle and "very rough" is towering.
table qualified(height: Level, is_negated: Bool, is_stressed: Bool) -> Level {
  0..=1 | true  | _    => 2
  _     | true  | _    => 1
  0..=1 | false | true => 0
  3..=4 | false | true => 4
  _     | _     | _    => height
}

// Where two words disagree, the later one wins.
pub fn from_words(description: Str) -> Sea {
  words = tokens(description)
  var sea = Sea { seed: fnv.hash_64(words.filter(word => word != ",").join(" ")) }
  var is_negated = false, is_stressed = false
  for at, word in words {
    next = words.get(at + 1) else ""
    var found = if word == "," { [Meaning.conjunction] } else { meanings(word) }
    if measurement(word, next) is some(meaning) { found.push(meaning) }

    is_about_waves = not other_subjects.words().has(next)
    for meaning in found {
      match meaning {
        :height(level) => if is_about_waves {
          sea.height = qualified(level, is_negated, is_stressed)
        }
        :rhythm(rhythm) => if not is_negated { sea.rhythm = rhythm }
        :choppy(is_choppy) => sea.is_choppy = is_choppy != is_negated
        :weather(weather) => if not is_negated { sea.weather = weather }
        :negation => is_negated = true
        :emphasis => is_stressed = true
        :conjunction => {}
      }
    }

    if found.any(meaning => meaning is not :negation | :emphasis) {
      is_negated = false
      is_stressed = false
    }
  }

  sea
}
