// Divides a description's words into phrases, and says what each one names.
import ./figures
import ./nouns { Subject }
import ./tokens { Token }
import ./words { Word }

// How a phrase is joined to the one before it.
pub type Link =
  | fresh  // It's the first, or it follows a stop or a word such as "and".
  | gap
  | at           // "at" or "à", which may lead to a figure for what was just named
  | preposition  // any other

// Returns none if the token ends no phrase.
fn link_of(token: Token) -> Link? {
  match token {
    :stop | :word("and" | "but" | "with" | "et" | "mais" | "avec") => :fresh
    :gap => :gap
    :word("at" | "à") => :at
    :word("in" | "under" | "after" | "before") => :preposition
    :word("au" | "par" | "sous" | "apres" | "avant") => :preposition
    else => none
  }
}

// Its words begin with the one that ended the phrase before it.
pub data Phrase { link: Link, words: [Word], names: Subject }

// One that names both the sea and the weather names the sea.
fn Phrase.new(said: [Word]) -> Phrase {
  names = [Subject.sea, :weather].first_where(subject => said.any(word => word.names == subject))
  Phrase { link: link_of(said[0].token) else :fresh, words: said, names: names else :other }
}

pub fn Phrase.has_figure(self) -> Bool { @words.any(word => word.is_figure()) }

// A figure or a range straight after the weather's name and "at" is the weather's. Returns where it
// ends, if the phrase begins so.
fn weathers_figure_end(phrase: Phrase, named_before: Subject?) -> Int? {
  if phrase.link is not :at or named_before != :weather { return none }

  figure = try phrase.words.find_where(word => word.is_figure())
  lead = phrase.words[..figure].map(word => word.token)
  if figures.lead_in(lead).size == 1 { figure + 2 } else { none }
}

// In "tide at 1.6 m long swell", the swell mustn't take the figure, so "at 1.6 m" stands alone.
fn with_weathers_figure_apart(take phrase: Phrase, named_before: Subject?) -> List<Phrase> {
  end = weathers_figure_end(phrase, named_before) else return [phrase]
  if phrase.names is not :sea { return [Phrase { ..phrase, names: :weather }] }

  [Phrase { ..Phrase(phrase.words[..end]), names: :weather }, Phrase(phrase.words[end..])]
}

pub fn of(all: [Word]) -> List<Phrase> {
  var phrases = List<Phrase>(), start = 0
  for end in 1..=all.size {
    if end < all.size and link_of(all[end].token) is none { continue }

    named_before = all[..start].last()?.names
    phrases += with_weathers_figure_apart(Phrase(all[start..end]), named_before)
    start = end
  }

  phrases
}
