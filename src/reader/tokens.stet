// Splits a description into words, numbers and the marks between them.
import unicode

pub type Token =
  // It's in lower case, and has no accent unless it's "à", which isn't the English "a".
  | word(Text)
  | number(F64)
  // Digits that are no number by themselves, as in "1.2.3", or in the "m30" of "2m30cm".
  | run_on(letters: Text, digits: Text)
  | stop  // a comma, a semicolon or the end of a sentence
  | colon
  | gap         // a line break or a bracket
  | dash        // an en or em dash, or a hyphen with a space on each side
  | hyphen      // only one that's straight before a digit, as in "0.5 m-80 cm"
  | mark(Text)  // any other mark or symbol that's kept, such as "/" or "~"

// Only a word has one, so any other token matches nothing in a list of words.
pub fn Token.spelling(self) -> Str {
  if self is :word(text) { text } else { "" }
}

// The token for letters and digits that have nothing between them.
pub fn Token.of_text(text: Str) -> Token {
  if text.to_float() is some(amount) { return :number(amount) }
  at = text.bytes.find_where(byte => byte.is_digit() or byte == '.') else return :word(text)
  :run_on(text[..at], text[at..])
}

fn decomposed(text: Str) -> List<Char> { unicode.nfd(unicode.lower(text)).char_list() }

fn is_accent(c: Char) -> Bool { c is '\u{300}'..='\u{36f}' }

const grave = '\u{300}'

fn without_accents(chars: [Char]) -> Text {
  if chars.filter(c => c == grave or not is_accent(c)) == ['a', grave] { return "à" }

  var text = ""
  for c in chars {
    if not is_accent(c) { text.push_char(c) }
  }

  text
}

fn is_digit_at(chars: [Char], at: Int) -> Bool { chars.get(at) is some(c) and c.is_digit() }

fn is_space_at(chars: [Char], at: Int) -> Bool { chars.get(at) is some(c) and c.is_space() }

// As in "1.5", "1,5" and ".5".
fn is_decimal_point(chars: [Char], at: Int) -> Bool {
  is_digit_at(chars, at + 1) and (is_digit_at(chars, at - 1) or (at == 0 and chars[at] == '.'))
}

// Accents with no letter make no token.
fn end_token(edit spelled: List<Char>, edit tokens: List<Token>) {
  text = without_accents(spelled)
  if not text.is_empty() { tokens.push(Token.of_text(text)) }
  spelled.clear()
}

// Splits what lies between two separators, so that "1,5m," is a number, a word and a stop.
fn split_run(run: Str) -> List<Token> {
  chars = decomposed(run)
  var tokens = List<Token>(), spelled = List<Char>()
  for at, c in chars {
    if c is not '.' | ',' {
      ends_number = is_digit_at(chars, at - 1) and not c.is_digit() and not is_accent(c)
      if ends_number { end_token(edit spelled, edit tokens) }
      spelled.push(c)
    } else if is_decimal_point(chars, at) {
      spelled.push('.')
    } else {
      end_token(edit spelled, edit tokens)
      tokens.push(:stop)
    }
  }

  end_token(edit spelled, edit tokens)
  tokens
}

// A point or a comma may be part of a number, so it's left for `split_run`.
fn is_separator(c: Char) -> Bool {
  c is not '.' | ',' and (c.is_space() or unicode.is_punctuation_or_symbol(c))
}

// Spaces, quotation marks and most hyphens part two words, but make no token.
fn separator_token(chars: [Char], at: Int) -> Token? {
  match chars[at] {
    ';' | '!' | '?' | '…' | '\u{37e}' => :stop  // The last is the Greek question mark.
    ':' => :colon
    '\n'..='\r' | '\u{85}' | '\u{2028}' | '\u{2029}' => :gap
    '(' | ')' | '[' | ']' | '{' | '}' => :gap
    '–' | '—' => :dash
    '-' | '\u{2010}' | '\u{2011}' => {
      if is_space_at(chars, at - 1) and is_space_at(chars, at + 1) { return :dash }
      if is_digit_at(chars, at + 1) { :hyphen } else { none }
    }
    '"' | '“' | '”' | '\'' | '‘' | '’' | '«' | '»' => none
    c if c.is_space() => none
    c => :mark(without_accents(decomposed("{c}")))
  }
}

pub fn of(description: Str) -> List<Token> {
  chars = description.char_list()
  var tokens = List<Token>(), run = ""
  for at, c in chars {
    if is_separator(c) {
      if not run.is_empty() { tokens += split_run(replace(edit run, "")) }
      if separator_token(chars, at) is some(token) { tokens.push(token) }
    } else if not unicode.is_default_ignorable(c) {
      run.push_char(c)
    }
  }

  tokens + split_run(run)
}
