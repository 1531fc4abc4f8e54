// Works out which words a "no" or a "very" reaches, and what it does to a height.
import ../sea { Level }
import ./words { Word }

// In "no wind or rain", a denial is made at "wind", and "or" carries it to the next word.
pub type Denial = absent | made | carried

const articles = "a an any the de d du des la le l les un une"

fn Denial.after(self, word: Word, is_negated: Bool) -> Denial {
  match self {
    _ if word.meanings.has(:conjunction) => :absent
    :made if word.token is :word("or" | "ou") => :carried
    :made if word.names is not :other => :made  // as in "no big waves or rain"
    :carried if word.is_qualifier() or articles.words().has(word.spelling()) => :carried
    else => if is_negated { :made } else { :absent }
  }
}

// "Not" and "very" reach as far as the next word that means something.
pub data Qualifiers {
  is_negated: Bool = false,
  is_stressed: Bool = false,
  denial: Denial = :absent,
}

pub fn Qualifiers.move_past(edit self, word: Word) {
  @denial = @denial.after(word, @on(word).is_negated)
  if word.meanings.has(:negation) { @is_negated = true }
  if word.meanings.has(:emphasis) { @is_stressed = true }
  if word.meanings.any(meaning => meaning is not :negation | :emphasis) {
    self = Qualifiers { denial: @denial }
  }
}

// They don't change a figure, as in "no more than 3 m", unless it's flatly denied.
pub fn Qualifiers.on(self, word: Word) -> Qualifiers {
  if word.token is :number(_) { return Qualifiers { is_negated: word.is_flatly_denied } }
  Qualifiers { ..self, is_negated: @is_negated or @denial is :carried }
}

// "Not rough" is gentle and "very rough" is towering.
pub table qualified(height: Level, is_negated: Bool, is_stressed: Bool) -> Level {
  0..=1 | true  | _    => 2
  _     | true  | _    => 1
  0..=1 | false | true => 0
  3..=4 | false | true => 4
  _     | _     | _    => height
}
