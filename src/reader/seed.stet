// Makes a sea's seed from the words of its description, known or not.
//
// The answers must never change, since they decide the hull and painting of boats that people have
// already built. So this shares no code with the rest of the reader, which is free to change.
import fnv
import unicode

fn is_dropped(c: Char) -> Bool {
  c is '.' | ',' | ';' | '!' | '?' | ':' | '-' | '\'' | '’' | '"' | '(' | ')' | '\u{a0}'
}

// Lower-case words and numbers, without accents or the commonest punctuation. "1,5m" becomes "1.5"
// and "m", and ".5" becomes "5".
fn plain_words(description: Str) -> List<Text> {
  chars = unicode.nfd(unicode.lower(description)).char_list()
  var spaced = ""
  for at, c in chars {
    follows_digit = at > 0 and chars[at - 1].is_digit()
    precedes_digit = chars.get(at + 1) is some(next) and next.is_digit()
    begins_word = at == 0 or chars[at - 1].is_space()
    if precedes_digit and ((c is '.' | ',' and follows_digit) or (c == '.' and begins_word)) {
      spaced.add(".")
    } else if is_dropped(c) {
      spaced.add(" ")
    } else if c is not '\u{300}'..='\u{36f}' {
      if follows_digit and not c.is_digit() { spaced.add(" ") }
      spaced.push_char(c)
    }
  }

  spaced.words().map(word => word.trim_prefix("."))
}

pub fn of(description: Str) -> u64 { fnv.hash_64(plain_words(description).join(" ")) }
