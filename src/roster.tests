import cli

test "blank lines, spaces, a byte-order mark and Windows line endings are ignored" {
  calm = reader.read_sea("calm sea")
  expect parse(
    "\u{feff}  Teranga|calm sea|\r\n \t\u{a0}\r\nNdar | | 0\r\nAwa\u{a0}\r\nNdèye Aïda | 1 m at 6 s | 7"
  )
    == [
      Boat { line_number: 1, name: "Teranga", sea: calm, variation: none },
      Boat { line_number: 3, name: "Ndar", sea: calm, variation: 0 },
      Boat { line_number: 4, name: "Awa", sea: calm, variation: none },
      Boat { line_number: 5, name: "Ndèye Aïda", sea: reader.read_sea("1 m at 6 s"), variation: 7 },
    ]
}

test "a missing sea is that of the boat just before" {
  expect parse("A | calm\nB | storm\nC")[2].sea == reader.read_sea("storm")
}

data Single { variation: u32 }

Single is cli.Cli

test "a variation is read as --variation is" {
  text = each(
    "0",
    "-0",
    "+3",
    "007",
    "4294967295",
    "4294967296",
    "-1",
    "two",
    "1.0",
    "1 2",
    "0x10",
    "1_0",
    "9".repeat(30),
  )
  expected: u32? = cli.parse<Single>("pirogue", ["--variation={text}"]).variation catch _ { none }
  list = "A | calm | {text}\nB"
  if expected is none {
    expect parse(list) fails :line(1, :bad_variation)
  } else {
    expect parse(list)[0].variation == expected
  }
}

test "the first bad line is named, counting blank ones" {
  expect parse("A | calm\n\nB | heavy | two\nC | calm | 1 | 2\n") fails :line(3, :bad_variation)
  expect parse("A | calm\nB | calm | 1 |{each("", " 2")}") fails :line(2, :fourth_part)
  expect parse("\r\n{each("A", "A |", "A | | 1")}\r\nB | calm") fails :line(2, :no_sea)
  expect parse("A | calm\n{each("|", " | calm", "\u{200b}", "a\u{1b}")}") fails :line(2, :bad_name)
}

test "a fleet has 2 to 12 boats, but a bad line is reported first" {
  count = each(0..=14)
  list = "Ndar | calm\n\n".repeat(count)
  if count is 2..=12 {
    expect parse(list).size == count
  } else {
    expect parse(list) fails :count(_)
  }

  expect parse("{list}|") fails :line(_, :bad_name)
}

test "any text is read or refused" (name: Text, words: Text, variation: Text) {
  boats = parse("Ndar | calm\n{name}|{words}|{each("", variation)}") catch _ { return }
  expect boats.all(boat => nameplate.is_paintable(boat.name))
}
