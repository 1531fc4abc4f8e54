// Gives each token of a description its meanings, in the light of those beside it.
import ./figures
import ./nouns { Subject }
import ./tokens { Token }
import ./vocabulary { Meaning, is_one_of }

// A token, and what it means where it stands.
pub data Word {
  token: Token,
  meanings: List<Meaning>,
  names: Subject,
  is_flatly_denied: Bool,  // as the figures in "not 3 m" and "isn't 2-3 m" are
}

pub fn Word.spelling(self) -> Str { @token.spelling() }

pub fn Word.is_figure(self) -> Bool { @meanings.any(meaning => meaning is :figure(_)) }

pub fn Word.is_height_adjective(self) -> Bool { @meanings.any(meaning => meaning is :height(_)) }

pub fn Word.is_qualifier(self) -> Bool { @meanings.has(:negation) or @meanings.has(:emphasis) }

// A mark keeps "calm" from "wind" in "calm / wind", but "~1.6 m" and "1–2 m" are plain figures.
fn is_dropped_before_number(token: Token) -> Bool {
  match token {
    :mark(_) | :dash => true
    :run_on(_, digits) => digits.contains(".")
    :word(_) | :number(_) | :stop | :colon | :gap | :hyphen => false
  }
}

// Leaves one way to write each thing. No dash is left, since it's either in a range or a gap.
fn simplified(written: [Token]) -> List<Token> {
  var kept = List<Token>()
  for at, token in written {
    match (kept.last(), token) {
      (some(last), :number(_)) if is_dropped_before_number(last) => kept[kept.size - 1] = token
      (_, :dash) if not figures.is_range(kept, written[at + 1..]) => kept.push(:gap)
      (some(:word(first)), :word(second)) if nouns.is_tide_table_name(first, second) =>
        kept.push(:word("tide"))

      // It denies nothing, so "vent un peu fort" is read as "vent fort" is.
      (some(:word("un")), :word("peu")) => _ = kept.pop()
      else => kept.push(token)
    }
  }

  kept
}

fn plain_meanings(token: Token) -> List<Meaning> {
  match token {
    :word(spelling) => vocabulary.meanings(spelling)
    :stop | :colon | :gap => [:conjunction]
    :number(_) | :run_on(_, _) | :dash | :hyphen | :mark(_) => []
  }
}

// Whether the tokens begin with an adjective for the waves before them, as in "no waves big
// enough".
fn narrows_waves(after: [Token]) -> Bool {
  at = after.find_where(token => {
    token is not :word("too" | "trop") and not plain_meanings(token).has(:emphasis)
  }) else return false

  plain_meanings(after[at]).any(meaning => meaning is :height(2..=4) | :rhythm(_))
    and not (after.get(at + 1) is some(:word(next)) and nouns.is_known(next))
}

// These are the waves of "no waves", "pas de vagues" and "no wind or waves".
fn means_all_waves(all: [Token], at: Int) -> Bool {
  is_one_of(all[at].spelling(), "wave vague")
    and all[..at] is [.., :word("no" | "or" | "ou")] | [.., :word("pas" | "ou"), :word("de")]
    and not narrows_waves(all[at + 1..])
}

fn meanings_at(all: [Token], at: Int) -> List<Meaning> {
  if figures.measurement(all[at..]) is some(meaning) { return [meaning] }
  if figures.is_measuring_word(all[at]) and figures.ends_with_height(all[..at]) { return [] }
  if means_all_waves(all, at) { return [:all_waves] }
  plain_meanings(all[at])
}

fn ends_with_flat_denial(before: [Token]) -> Bool {
  match figures.lead_in(before) {
    [.., :word("no" | "not" | "pas")] => true
    [.., verb, :word("t")] => plain_meanings(verb).has(:negation)
    else => false
  }
}

pub fn of(description: Str) -> List<Word> {
  all = simplified(figures.with_sums_joined(tokens.of(description)))
  List.filled_by(all.size, at => Word {
    token: all[at],
    meanings: meanings_at(all, at),
    names: nouns.named_by(all[at].spelling()),
    is_flatly_denied: ends_with_flat_denial(all[..at]),
  })
}
