import ./reader { read_sea }
import ./wordings { Clause, height_in, measures, ranges, reading }

test "a forecast's figures are read" {
  expect reading("2,5m at 14 s") == "a heavy swell, long and slow, smooth, in sunshine"
  expect reading("3 ft, 6 seconds") == "a gentle swell, short and quick, smooth, in sunshine"
  expect read_sea("calm, wind 9 m/s").height == 0
}

expect reading("Hs=3m T=14s") == "a heavy swell, long and slow, smooth, in sunshine"

test "a figure may be in centimetres" {
  expect height_in(each("houle de 80 cm", "80cm", "50 centimètres")) == "gentle"
  expect height_in(each("calm sea, tide at 160 cm", "calm, 200 cm/s")) == "calm"
}

test "each figure in centimetres is read as the same figure in metres is" {
  (before, after) = each(("", ""), ("not", "waves"), ("calm, tide at", "long swell"))
  for cm in 0..=400 {
    metres = "{cm / 100}.{(cm % 100).zero_pad(2)}"
    expect (cm, reading("{before} {cm} cm {after}")) == (cm, reading("{before} {metres} m {after}"))
  }
}

test "metres followed directly by centimetres are one figure" {
  expect reading(each("2 m 30 cm", "2m30cm", "a 2-metre 30-centimetre high swell"))
    == "a heavy swell, steady, smooth, in sunshine"
  expect reading("houle de 3 m 60 cm, marée à 1 m 20 cm")
    == "a towering swell, steady, smooth, in sunshine"

  // These are two figures, and the later wins.
  expect height_in(each("0.5 m-80 cm", "0.5 m – 80 cm", "2 m, 80 cm", "2 m / 80 cm", "6 ft 80 cm"))
    == "gentle"

  // A speed adds nothing.
  expect height_in("1 m 90 cm/s") == "gentle"
}

// Each is a figure in metres and centimetres, and then their sum in metres.
fn split_figure(whole: Int, cm: Int, gaps: (Str, Str, Str)) -> (Text, Text) {
  ("{whole}{gaps.0}m{gaps.1}{cm}{gaps.2}cm", "{whole + cm / 100}.{(cm % 100).zero_pad(2)} m")
}

test "metres and centimetres add up, on both sides of every step in height" {
  gaps = each((" ", " ", " "), ("", " ", ""), ("", "", ""), ("", "", " "))
  for whole in 0..=4 {
    for cm in 0..=130 {
      (split, sum) = split_figure(whole, cm, gaps)
      expect (split, height_in(split)) == (split, height_in(sum))
    }
  }
}

test "metres and centimetres count as their sum does, whoever they belong to" (
  earlier: Clause,
  later: Clause,
  level: Level,
  cm: u8,
) {
  (split, sum) = split_figure(level, cm, (" ", " ", " "))
  start =
    each("", "not", "calm, tide at", "huge waves wind", "sea at", "10 cm –", earlier.written())
  end = each("", "high", "swell", "long swell", "– 4 m tide", later.written())
  expect reading("{start} {split} {end}") == reading("{start} {sum} {end}")
}

test "high or tall straight after a measured height gives no height of its own" {
  expect reading("waves 30 cm high") == "a calm swell, steady, smooth, in sunshine"
  expect reading("huge waves 5 m high at 14 s")
    == "a towering swell, long and slow, smooth, in sunshine"
  expect height_in(each("waves 1 ft tall", "a 30-cm-high swell", "calm sea, 20 cm high")) == "calm"

  // These still name the tide.
  expect height_in(each("calm sea, 3 m high tide", "calm sea, 3 m high water")) == "calm"

  // None of these is straight after a height.
  expect height_in(each("waves 14 s high", "waves 30 cm then high", "1 m/s high waves")) == "heavy"

  // With the word between, these two figures are no range.
  expect height_in("swell 3 m high – 0.4 m low tide") == "heavy"
}

test "a figure counts the same when it's called high or tall, wherever it stands" (
  earlier: Clause,
  later: Clause,
  level: Level,
) {
  figure = each(measures[level], ranges[level], "{30 + 90 * level} cm")
  start = each(
    "",
    "huge waves",
    "not",
    "calm sea light wind",
    "sea (",
    "calm, tide at",
    earlier.written(),
  )
  end = each("", "swell", "glassy sea", "high tide", "low water 1 m", later.written())
  expect reading("{start} {figure} {each("high", "Tall")} {end}")
    == reading("{start} {figure} {end}")
}
