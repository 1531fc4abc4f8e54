// Finds the height that one phrase gives.
import ../sea { Level }
import ./figures
import ./nouns
import ./phrases { Phrase }
import ./qualifiers { Qualifiers, qualified }
import ./words { Word }

// These mean calm only if their phrase gives no other height, as "big glassy waves" does.
const yielding_words = "glassy still"

fn is_about_waves(phrase: [Word], at: Int, is_first_height: Bool) -> Bool {
  previous = phrase[..at].last_where(word => not word.is_qualifier())?.spelling() else ""
  next = phrase.get(at + 1)?.spelling() else ""

  // In "mer calme vent fort", the sea takes its adjective before the wind can.
  is_state_of_tide = phrase[at].spelling() is "high" | "low" and next == "tide"
  if is_first_height and nouns.is_french_for_sea(previous) { return not is_state_of_tide }

  not nouns.takes_adjective_after(previous, phrase[at].spelling())
    and not nouns.takes_adjective_before(next)
}

// In "light wind 3 m swell" or "light wind 3 m high swell", the figure goes with the name after it.
fn measures_sea(from_figure: [Word]) -> Bool {
  next = from_figure[2..].first_where(word => not figures.is_measuring_word(word.token))
  next?.names == :sea
}

// A phrase's height, and where in the phrase the word that gives it is.
pub data Given { height: Level, at: Int }

// Within a phrase, the later height wins, but the tide's figure in "calm sea / tide 1.6 m" doesn't.
pub fn given_by(whole: Phrase, carried: Qualifiers, follows_sea: Bool) -> Given? {
  phrase = whole.words
  names_sea = whole.names is :sea

  // The "not" of "not in the least rough" carries over. The "no" of "no boats in heavy surf" can't.
  var qualifiers = if names_sea { Qualifiers {} } else { carried }
  var given: Given? = none, has_named_sea = follows_sea, has_left_sea = false
  var is_firm = false, is_measuring_other = false
  for at, word in phrase {
    if word.names is not :other {
      is_measuring_other = names_sea and nouns.is_measured_in_metres(word.spelling())
    }

    match word.names {
      :sea => (has_named_sea, has_left_sea) = (true, false)
      :weather => has_left_sea = has_named_sea and given is not none
      :other => {}
    }

    if word.meanings.has(:all_waves) and qualifiers.on(word).is_negated {
      (given, is_firm) = (Given { height: 0, at }, true)
    }

    yields = yielding_words.words().has(word.spelling())
    for meaning in word.meanings {
      if yields and is_firm { continue }

      if meaning is :figure(_) and has_left_sea and not measures_sea(phrase[at..]) { continue }

      if meaning is :height(level) | :figure(level) and is_about_waves(phrase, at, given is none) {
        Qualifiers { is_negated, is_stressed, .. } = qualifiers.on(word)
        given = Given { height: qualified(level, is_negated, is_stressed), at }
        is_firm = not yields and not (is_measuring_other and meaning is :figure(_))
      }
    }

    qualifiers.move_past(word)
  }

  given
}
