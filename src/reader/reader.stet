// Reads a description of the day's sea, in plain English or French.
//
// The text is split into `tokens`, which get their meanings as `words`, from `vocabulary`, `nouns`
// and `figures`. Those are divided into `phrases`. For each phrase, `heights` finds the height that
// it gives and `owners` whose that is. Then `ranking` chooses among the phrases.
import ../sea { Sea }
import ./owners { Context }
import ./phrases
import ./qualifiers { Qualifiers }
import ./ranking { Report }
import ./seed
import ./vocabulary { Meaning }
import ./words

// Where two words about the length, the chop or the sky disagree, the later one wins.
fn note(edit sea: Sea, meaning: Meaning, is_negated: Bool) {
  match meaning {
    :rhythm(rhythm) => if not is_negated { sea.rhythm = rhythm }
    :choppy(is_choppy) => sea.is_choppy = is_choppy != is_negated
    :weather(weather) => if not is_negated { sea.weather = weather }
    :height(_) | :figure(_) | :all_waves | :negation | :emphasis | :conjunction => {}
  }
}

pub fn read_sea(description: Str) -> Sea {
  var sea = Sea { seed: seed.of(description) }
  var reports = List<Report>(), context = Context(), qualifiers = Qualifiers {}
  for phrase in phrases.of(words.of(description)) {
    if context.report(phrase, qualifiers) is some(report) { reports.push(report) }
    context = context.after(phrase)

    for word in phrase.words {
      for meaning in word.meanings { note(edit sea, meaning, qualifiers.on(word).is_negated) }
      qualifiers.move_past(word)
    }
  }

  if ranking.height(reports) is some(height) { sea.height = height }
  sea
}
