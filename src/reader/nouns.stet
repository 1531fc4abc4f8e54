// The nouns that a height can belong to, and which words around them are theirs.
import ./vocabulary { is_one_of }

// The weather takes in the wind, the tide and the current.
pub type Subject = sea | weather | other

// Which adjectives a noun takes after it. "Forte" doesn't agree with "vent", so in "sans vent forte
// houle" it's left for the swell.
table Gender | adjectives: Str {
  masculine  | "fort leger calme"
  feminine   | "forte haute legere douce calme moyenne moderee"
}

const french_for_sea = "mer houle vague rouleau"

// A new noun goes in the row that answers these for it. Plurals count too.
// - names: Whose is a height in its phrase? An :other noun takes no more than its own adjective.
// - before: Does it keep the adjective before it from the waves, as in "strong wind"?
// - after: Does it keep one after it, as in "vent fort"?
// - metres: Is a length after it its own, as it is for the tide but not for the wind?
table Noun | names: Subject | before: Bool | after: Gender? | metres: Bool | words: Str {
  sea      | :sea           | false        | none           | false        | "sea water ocean"
  swell    | :sea           | false        | none           | false        | "swell groundswell"
  wave     | :sea           | false        | none           | false        | "wave surf roller"
  mer      | :sea           | false        | none           | false        | french_for_sea
  wind     | :weather       | true         | none           | false        | "wind breeze rain"
  vent     | :weather       | true         | :masculine     | false        | "vent"
  brise    | :weather       | true         | :feminine      | false        | "brise pluie"
  tide     | :weather       | true         | none           | true         | "tide"
  maree    | :weather       | true         | :feminine      | true         | "maree"
  cloud    | :weather       | false        | none           | true         | "cloud visibility"
  nuage    | :weather       | false        | none           | true         | "nuage visibilite"
  current  | :weather       | false        | none           | false        | "current chop gust"
  courant  | :weather       | false        | none           | false        | "courant clapot"
  trades   | :weather       | false        | none           | false        | "alize harmattan"
  air      | :other         | true         | none           | false        | "air sun gusts"
  fog      | :other         | true         | none           | false        | "fog mist haze"
  brume    | :other         | true         | :feminine      | false        | "brume"
}

// Only "gusts" is in two rows. It names the weather as "gust" does, and also takes an adjective.
fn rows_of(word: Str) -> List<Noun> { Noun.all.filter(noun => is_one_of(word, noun.words)) }

pub fn is_known(word: Str) -> Bool { not rows_of(word).is_empty() }

pub fn named_by(word: Str) -> Subject { rows_of(word).first()?.names else :other }

pub fn is_measured_in_metres(word: Str) -> Bool { rows_of(word).any(noun => noun.metres) }

pub fn is_french_for_sea(word: Str) -> Bool { is_one_of(word, french_for_sea) }

pub fn takes_adjective_before(word: Str) -> Bool { rows_of(word).any(noun => noun.before) }

pub fn takes_adjective_after(word: Str, adjective: Str) -> Bool {
  rows_of(word).any(noun => noun.after is some(gender) and is_one_of(adjective, gender.adjectives))
}

// In a tide table, these pairs name the tide, and not the sea.
pub fn is_tide_table_name(first: Str, second: Str) -> Bool {
  (is_one_of(first, "high low") and is_one_of(second, "water"))
    or (is_one_of(first, "pleine basse") and is_one_of(second, "mer"))
}
