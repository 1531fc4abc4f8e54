// What single words say about the day. They're in lower case and have no accents, as tokens do.
import ../sea { Level, Rhythm, Weather }

pub type Meaning =
  | height(Level)
  | figure(Level)
  | all_waves  // The sea is calm if these are denied.
  | rhythm(Rhythm)
  | choppy(Bool)
  | weather(Weather)
  | negation
  | emphasis
  | conjunction

// A word may have several meanings, as "storm" does.
const vocabulary: List<(Meaning, Text)> = [
  (:height(0), "calm flat glassy still mirror tiny asleep"),
  (:height(1), "gentle small low light soft slight quiet mild lazy"),
  (:height(2), "moderate medium lively"),
  (:height(3), "heavy big high large rough strong steep tall gros"),
  (:height(4), "huge towering wild enormous giant raging furious storm stormy gale tempest"),
  (:rhythm(:short), "short quick fast close restless"),
  (:rhythm(:steady), "steady regular"),
  (:rhythm(:long), "slow rolling rollers lazy groundswell rouleaux"),
  (:choppy(true), "chop choppy ripples rippled whitecaps confused messy windy gusty breezy clapot"),
  (:choppy(true), "storm stormy gale squall tempest hachee"),
  (:choppy(false), "smooth glassy clean oily lisse"),
  (:choppy(true), "wind winds breeze gusts harmattan vent brise alize alizes"),
  (:weather(:sun), "sun sunny sunshine noon soleil midi"),
  (:weather(:low_sun), "dawn sunrise dusk sunset evening aube soir crepuscule"),
  (:weather(:moon), "night midnight moon moonlit moonlight stars nuit lune"),
  (:weather(:haze), "haze hazy mist misty fog foggy dust harmattan brume brouillard"),
  (:weather(:rain), "rain rainy squall storm stormy tempest pluie orage"),
  (:negation, "no not without never neither nor hardly barely isn wasn aren weren"),
  (:negation, "pas sans ni peu aucun aucune"),
  (:emphasis, "very really extremely tres"),
  (:conjunction, "and but with just only under at et mais avec sous"),
]

// French words for height or length, which count in the plural too. "Long" and "massive" are also
// English, but other English words can't go here: harbour lights aren't light.
const vocabulary_with_plurals: List<(Meaning, Text)> = [
  (:height(0), "calme plate huile"),
  (:height(1), "douce petite petit legere leger belle"),
  (:height(2), "moyenne moderee"),
  (:height(3), "grosse forte fort haute agitee"),
  (:height(4), "enorme massive dechainee tempete"),
  (:rhythm(:short), "courte rapide"),
  (:rhythm(:steady), "reguliere"),
  (:rhythm(:long), "longue long lente"),
  (:choppy(true), "tempete"),
  (:choppy(false), "huile"),
  (:weather(:rain), "tempete"),
]

// Plurals count too.
pub fn is_one_of(word: Str, singulars: Str) -> Bool {
  stem = word.trim_suffix(if word.ends_with("aux") { "x" } else { "s" })
  singulars.words().any(singular => singular == word or singular == stem)
}

pub fn meanings(word: Str) -> List<Meaning> {
  vocabulary.filter(entry => entry.1.words().has(word)).map(entry => entry.0)
    + vocabulary_with_plurals.filter(entry => is_one_of(word, entry.1)).map(entry => entry.0)
}
