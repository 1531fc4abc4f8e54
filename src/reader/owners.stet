// Works out whose each phrase's height is, from what has been named before it.
import ./heights
import ./nouns { Subject }
import ./phrases { Phrase }
import ./qualifiers { Qualifiers }
import ./ranking { Report }
import ./words { Word }

// The last thing named since the last comma, semicolon or end of a sentence.
type LastNamed =
  | nothing
  | weather
  | sea
  | sea_and_verb  // A verb has come since the sea's name, as in "the sea at Ndar is".

fn LastNamed.after(self, word: Word) -> LastNamed {
  match (self, word.names) {
    _ if word.token is :stop => :nothing
    (_, :weather) => :weather
    (:nothing | :weather, :sea) => :sea
    (:sea, _) if word.token is :word("is" | "are" | "est" | "sont") => :sea_and_verb
    else => self
  }
}

// All that a phrase takes from those before it, in deciding whose its height is.
pub type Context {
  last_named: LastNamed = :nothing,
  topic: Subject = :other,
  // The last phrase named the sea, or only gaps have led on from one that did.
  is_beside_sea: Bool = false,
}

pub fn Context.new() -> Context { Context {} }

fn Context.last_named_after(self, said: [Word]) -> LastNamed {
  var named = @last_named
  for word in said { named = named.after(word) }
  named
}

// A phrase that names nothing, and follows a preposition, is about what the one before it was.
fn Context.topic_of(self, phrase: Phrase) -> Subject {
  if phrase.names is :other and phrase.link is :at | :preposition { @topic } else { phrase.names }
}

// A figure in a phrase that names nothing belongs to the last thing named, so both figures in "tide
// between 1 m and 2 m" are the tide's.
fn Context.gives_weathers_figure(self, phrase: Phrase) -> Bool {
  phrase.names is :other and phrase.has_figure() and @last_named_after(phrase.words) is :weather
}

// Whether a phrase gives a height for the sea in the one before, as in "Sea - calm | Tide - 1.6 m"
// or "swell at 0.8 m tide 1.6 m".
fn Context.is_completed_by(self, phrase: Phrase) -> Bool {
  if not @is_beside_sea or phrase.link is not :gap | :at { return false }

  var named = @last_named
  for word in phrase.words {
    named = named.after(word)
    is_height = word.is_figure() or (phrase.link is :gap and word.is_height_adjective())
    if is_height and named is :sea | :sea_and_verb { return true }
  }

  false
}

// Whether the word at `at` says what the sea is, as "calm" does in "the sea at Ndar is calm".
fn Context.is_after_verb(self, phrase: Phrase, at: Int) -> Bool {
  @last_named_after(phrase.words[..=at]) is :sea_and_verb
}

// Returns none if the phrase gives no height. `carried` is in force as the phrase begins.
pub fn Context.report(self, phrase: Phrase, carried: Qualifiers) -> Report? {
  follows_sea = @is_completed_by(phrase)
  given = try heights.given_by(phrase, carried, follows_sea)
  Report {
    height: given.height,
    has_figure: phrase.has_figure(),
    names: phrase.names,
    topic: if @gives_weathers_figure(phrase) { :weather } else { @topic_of(phrase) },
    follows_sea,
    follows_verb: @is_after_verb(phrase, given.at),
  }
}

pub fn Context.after(self, phrase: Phrase) -> Context {
  is_aside = phrase.names is :other and phrase.link is :gap
  Context {
    last_named: @last_named_after(phrase.words),
    topic: @topic_of(phrase),
    is_beside_sea: phrase.names is :sea or (@is_beside_sea and is_aside),
  }
}
