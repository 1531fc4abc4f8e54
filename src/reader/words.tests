import ./wordings { Clause, height_in, reading }

test "no waves is a calm sea" {
  expect reading(
    each(
      "no waves",
      "Pas de vagues",
      "no waves, no wind or rain",
      "no waves or rain",
      "no wind or waves",
      "pas de vent ou de vagues",
    )
  ) == "a calm swell, steady, smooth, in sunshine"

  // These deny only one kind of wave.
  expect height_in(each("no big waves", "no waves big enough to surf", "pas de vagues trop hautes"))
    == "gentle"
  expect reading("pas de vagues longues") == reading("")

  // It needs no more words than these.
  expect height_in(each("waves", "sun or waves", "no swell", "océan déchaîné")) == "moderate"
}

test "no waves counts as calm sea does, whatever is said around it" (
  earlier: List<Clause>,
  later: List<Clause>,
) {
  start = earlier.map(clause => clause.written()).join("")
  remark = each(
    "",
    "this evening",
    "tide 1.6 m",
    "light wind",
    "heavy fog",
    "glassy",
    "big swell",
    "over 3 m",
  )
  end = "{remark} {later.map(clause => clause.written()).join("")}"
  expect reading("{start} {each("no waves", "pas de vagues")} {end}")
    == reading("{start} calm sea {end}")
}
