// Reads a forecast's figures, such as "2 m", "14 s", "1 – 2 m" and "2 m 30 cm".
import ../sea { Level, Rhythm }
import ./tokens { Token }
import ./vocabulary { Meaning, is_one_of }

type Unit = metres | centimetres | feet | seconds

table unit_named(word: Str) -> Unit? {
  "m" or "metre" or "metres" or "meter" or "meters" => :metres
  "cm" or "centimetre" or "centimetres" or "centimeter" or "centimeters" => :centimetres
  "ft" or "foot" or "feet" => :feet
  "s" or "sec" or "second" or "seconds" or "secondes" => :seconds
  else                     => none
}

// The unit that the tokens begin with. A speed, such as "m/s", has none.
fn leading_unit(tokens: [Token]) -> Unit? {
  if tokens is [_, :mark("/"), :word(per), ..] and is_one_of(per, "s sec second seconde") {
    return none
  }

  unit_named((try tokens.first()).spelling())
}

fn level_of(metres: F64) -> Level { [0.5, 1.25, 2.0, 3.5].count(step => metres >= step) }

fn rhythm_of(seconds: F64) -> Rhythm {
  if seconds < 8.0 { :short } else if seconds < 12.0 { :steady } else { :long }
}

// The height or the length that the tokens begin with.
pub fn measurement(tokens: [Token]) -> Meaning? {
  [:number(amount), ..] = tokens else return none
  match try leading_unit(tokens[1..]) {
    :metres => :figure(level_of(amount))
    :centimetres => :figure(level_of(amount / 100.0))
    :feet => :figure(level_of(amount * 0.3048))
    :seconds => :rhythm(rhythm_of(amount))
  }
}

fn begins_with_height(tokens: [Token]) -> Bool { measurement(tokens) is some(:figure(_)) }

pub fn ends_with_height(tokens: [Token]) -> Bool { begins_with_height(tokens.last_items(2)) }

// In "waves 30 cm high", the last word only says what the figure measures.
pub fn is_measuring_word(token: Token) -> Bool { token is :word("high" | "tall") }

// Whether these are the two sides of a range, such as "1 – 2 m", "9 kt – 12 kt" or "2 ft – 1 m".
pub fn is_range(before: [Token], after: [Token]) -> Bool {
  if after is not [:number(_), ..] { return false }
  match before {
    [.., :number(_)] => true
    [.., :number(_), unit] =>
      after.get(1) == unit or (ends_with_height(before) and begins_with_height(after))
    else => false
  }
}

// What comes before a figure, less the start of its range, as in "1-2 m" or "1 to 2 m".
pub fn lead_in(before: [Token]) -> [Token] {
  match before {
    [.., :number(_), :word("to")] => before[..before.size - 2]
    [.., :number(_)] => before[..before.size - 1]
    else => before
  }
}

// If the tokens begin with metres and then centimetres, returns their sum and the tokens after
// them.
fn leading_sum(tokens: [Token]) -> (F64, [Token])? {
  (metres, unit, centimetres, rest) = match tokens {
    [:number(metres), :word(unit), :number(part), ..] => (metres, unit, part, tokens[3..])
    [:number(metres), :run_on(unit, part), ..] => (metres, unit, try part.to_float(), tokens[2..])
    else => return none
  }

  is_sum = unit_named(unit) == :metres and leading_unit(rest) == :centimetres
  if is_sum { (metres + centimetres / 100.0, rest[1..]) } else { none }
}

// Writes "2 m 30 cm" as "2.3 m". A hyphen only serves to keep two figures from being added, so the
// hyphens are left out.
pub fn with_sums_joined(written: [Token]) -> List<Token> {
  var joined = List<Token>(), rest = written
  while not rest.is_empty() {
    if leading_sum(rest) is some((metres, after)) {
      // A sum that's too large to be a number is left as an unknown word.
      joined += [Token.of_text("{metres}"), :word("m")]
      rest = after
    } else {
      if rest[0] is not :hyphen { joined.push(rest[0]) }
      rest = rest[1..]
    }
  }

  joined
}
