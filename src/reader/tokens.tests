import ./wordings { height_in, reading }

test "a figure may begin with its decimal point" {
  expect height_in("calm sea, tide .5 m") == "calm"
  expect height_in("swell .5 m") == "gentle"
  expect height_in("calm.5 m") == "towering"
}

test "a word counts when a quotation mark, a dash or a symbol touches it" {
  expect height_in(each("«mer calme»", "‘calm’ sea", "~.3 m", "\".3 m\"")) == "calm"
  expect height_in(each("“huge” waves", "huge… and grey", "3–4 m", "~4m", "huge🌊")) == "towering"
  expect height_in("houle 3\u{202f}m") == "heavy"
  expect reading("3m/14s—choppy") == "a heavy swell, long and slow, choppy, in sunshine"

  // A mark still keeps a word from the one beyond it, and a speed is no height.
  expect height_in(each("sea calm — wind 10 knots", "calm, 10 m/s", "calm, 30 ft/sec")) == "calm"
}

test "a character that can't be seen hides no word" {
  c = each('\u{ad}', '\u{200b}', '\u{200e}', '\u{2060}', '\u{fe0f}', '\u{feff}')
  expect height_in("{c}tow{c}ering{c} sea") == "towering"
}

// Every space, punctuation mark and symbol in Unicode.
fn marks() -> List<Char> {
  List
    .filled_by(0x20000, code => u32(code))
    .filter_map(code => Char.of(code))
    .filter(c => c.is_space() or unicode.is_punctuation_or_symbol(c))
}

test "no space, mark or symbol hides the word or the figure that it touches" {
  set_time_limit(120s)
  for c in marks() {
    expect (c, reading("{c}huge{c}long{c}choppy{c}dawn{c}"))
      == (c, "a towering swell, long and slow, choppy, under a low sun")

    // These two can be decimal points.
    if c is '.' | ',' { continue }
    expect (c, reading("{c}.8 m{c}14 s{c}"))
      == (c, "a gentle swell, long and slow, smooth, in sunshine")
    if c is ';' | '!' | '?' | '…' | ':' | '\u{37e}' { continue }
    expect (c, height_in("calm, tide at {c}1{c}2 m")) == (c, "calm")
  }
}
