// Finds the height that one phrase gives. That's the last that it mentions, apart from those that
// one of the three rules below passes over.
import ../sea { Level }
import ./figures
import ./nouns
import ./phrases { Phrase }
import ./qualifiers { Qualifiers, qualified }
import ./words { Word }

pub type Source = adjective | figure | no_waves

// A height that's mentioned in a phrase. Positions count the phrase's words.
pub data Mention {
  height: Level,
  source: Source,
  at: Int,
  last_name_at: Int?,  // the last name of the sea or the weather, up to here
}

fn height_of(word: Word, qualifiers: Qualifiers) -> (Level, Source)? {
  Qualifiers { is_negated, is_stressed, .. } = qualifiers.on(word)
  for meaning in word.meanings {
    match meaning {
      :height(level) => return (qualified(level, is_negated, is_stressed), :adjective)
      :figure(level) => return (qualified(level, is_negated, is_stressed), :figure)
      :all_waves if is_negated => return (0, :no_waves)
      else => {}
    }
  }

  none
}

fn mentions_in(phrase: Phrase, carried: Qualifiers) -> List<Mention> {
  // The "not" of "not in the least rough" carries over. The "no" of "no boats in heavy surf" can't.
  var qualifiers = if phrase.names is :sea { Qualifiers {} } else { carried }
  var mentions = List<Mention>(), last_name_at: Int? = none
  for at, word in phrase.words {
    if word.names is not :other { last_name_at = at }
    if height_of(word, qualifiers) is some((height, source)) {
      mentions.push(Mention { height, source, at, last_name_at })
    }

    qualifiers.move_past(word)
  }

  mentions
}

// In each rule, `kept` has the phrase's earlier mentions that weren't passed over.

// "Strong wind", "high tide" and "vent très fort" give no height.
fn is_anothers_adjective(phrase: Phrase, mention: Mention, kept: [Mention]) -> Bool {
  if mention.source is not :adjective { return false }

  adjective = phrase.words[mention.at].spelling()
  previous =
    phrase.words[..mention.at].last_where(word => not word.is_qualifier())?.spelling() else ""
  next = phrase.words.get(mention.at + 1)?.spelling() else ""

  // In "mer calme vent fort", the sea takes its adjective before the wind can.
  if kept.is_empty() and nouns.is_french_for_sea(previous) {
    return adjective is "high" | "low" and next == "tide"
  }

  nouns.takes_adjective_after(previous, adjective) or nouns.takes_adjective_before(next)
}

// Once the sea has been named and given a height, a figure after the weather's name is ignored, as
// in "calm sea / tide 1.6 m". One straight before the sea's name, as in "wind 3 m swell", isn't.
fn is_weathers_figure(
  phrase: Phrase,
  mention: Mention,
  kept: [Mention],
  sea_named_at: Int?,
) -> Bool {
  if mention.source is not :figure { return false }
  (some(name_at), some(sea_at), some(first)) =
    (mention.last_name_at, sea_named_at, kept.first()) else return false

  next =
    phrase.words[mention.at + 2..].first_where(word => not figures.is_measuring_word(word.token))
  phrase.words[name_at].names is :weather
    and max(sea_at, first.at) < name_at
    and next?.names != :sea
}

fn is_glassy(phrase: Phrase, mention: Mention) -> Bool {
  phrase.words[mention.at].token is :word("glassy" | "still")
}

// "Glassy" and "still" give way to any other height, as in "big glassy waves". But in a phrase that
// names the sea, the figure in "tide 1.6 m glassy sea" is no other height.
fn gives_way(phrase: Phrase, mention: Mention, kept: [Mention]) -> Bool {
  if not is_glassy(phrase, mention) { return false }

  other = kept.last() else return false
  measures_weather = other.source is :figure
    and other.last_name_at is some(name_at)
    and nouns.is_measured_in_metres(phrase.words[name_at].spelling())
  not is_glassy(phrase, other) and not (phrase.names is :sea and measures_weather)
}

// `follows_sea` says that the sea was named just before the phrase, as in "Sea - calm".
pub fn given_by(phrase: Phrase, carried: Qualifiers, follows_sea: Bool) -> Mention? {
  sea_named_at: Int? = if follows_sea {
    0
  } else {
    phrase.words.find_where(word => word.names is :sea)
  }

  var kept = List<Mention>()
  for mention in mentions_in(phrase, carried) {
    is_passed_over = is_anothers_adjective(phrase, mention, kept)
      or is_weathers_figure(phrase, mention, kept, sea_named_at)
      or gives_way(phrase, mention, kept)
    if not is_passed_over { kept.push(mention) }
  }

  kept.last()
}
