// What the reader's tests share: ways to write descriptions of every kind, and to read them.
import ../sea { Level }
import ./reader { read_sea }

pub fn reading(description: Str) -> Text { read_sea(description).summary() }

const level_names: List<Text> = ["calm", "gentle", "moderate", "heavy", "towering"]

pub fn height_in(description: Str) -> Text { level_names[read_sea(description).height] }

// These lists are the owner's, and not the code's.
pub const sea_nouns = "sea swell wave surf roller water mer houle vague rouleau seas waves rouleaux"
pub const weather_nouns = "wind breeze gust tide current cloud rain chop vent brise marée courant nuage pluie clapot gusts marées visibility visibilité"
const other_nouns = "morning outlook a là"
pub const stops = ", ; . ! ? and but with et mais avec"
pub const prepositions = "at in under after before à au par sous après avant"
pub const verbs = "is are est sont"

// Each list runs from calm to towering.
pub const adjectives: List<Text> = ["calm", "douce", "moderate", "forte", "huge"]
pub const measures: List<Text> = [".2 m", "0,8 m", "5 ft", "3m", "4.5 metres"]
pub const ranges: List<Text> = ["0.1-0.2 m", "0,5 - 0,8 m", "4 to 5 ft", "2-3m", "4 to 4.5 metres"]

pub const dashes: List<Text> = ["–", "—", " – ", " — ", " - ", "\u{a0}-\u{a0}", " \u{2010} "]

pub const breaks: List<Text> =
  dashes + ["\n", "\r\n", "\r", "\u{2028}", "\n- ", "(", ")", " [", "] ", "\{", "}"]

pub fn pick(choices: Str, choice: u8) -> Text {
  words = choices.words().list()
  "{words[Int(choice) % words.size]}"
}

pub type About = sea | weather | other
pub type Gives = nothing | adjective(Level) | figure(Level)

pub data Clause {
  about: About,
  noun: u8,
  gives: Gives,
  opening: u8,
  opens_with_stop: Bool,
  verb: u8?,
}

pub fn Clause.written(self) -> Text {
  var opening = pick(if @opens_with_stop { stops } else { prepositions }, @opening)
  if @verb is some(verb) { opening.add(" Ndar {pick(verbs, verb)}") }

  noun = match @about {
    :sea => pick(sea_nouns, @noun)
    :weather => pick(weather_nouns, @noun)
    :other => pick(other_nouns, @noun)
  }

  match @gives {
    :nothing => " {opening} grey {noun}"
    :adjective(level) => " {opening} {adjectives[level]} northerly {noun}"
    :figure(level) => " {opening} {noun}: {measures[level]}"
  }
}

// A remark that neither names the sea nor gives a figure for it.
pub type Remark = aside(Level) | weather(u8, Level) | weather_figure(u8, Level, link: u8)

pub fn Remark.written(self) -> Text {
  match self {
    :aside(level) => "{adjectives[level]} morning"
    :weather(noun, level) => "{pick(weather_nouns, noun)} {adjectives[level]}"
    :weather_figure(noun, level, link) =>
      "{pick(weather_nouns, noun)} {pick("of : at à under", link)} {measures[level]}"
  }
}
