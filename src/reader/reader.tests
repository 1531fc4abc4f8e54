// Whole descriptions. The tests of each rule are beside the module that carries it out.
import ./wordings { reading }

expect reading("Long heavy rollers at dawn")
  == "a heavy swell, long and slow, smooth, under a low sun"

expect reading("mer très agitée, clapot") == "a towering swell, steady, choppy, in sunshine"
expect reading("storm") == "a towering swell, steady, choppy, in rain"
expect reading("the colour of pewter") == "a moderate swell, steady, smooth, in sunshine"

test "a towering sea is announced with its length and its chop" {
  expect reading("4 m at 6 s") == "a towering swell, short and quick, smooth, in sunshine"
  expect reading("4 m at 14 s") == "a towering swell, long and slow, smooth, in sunshine"
  expect reading("huge choppy waves") == "a towering swell, steady, choppy, in sunshine"
}

test "any text can be read" (description: Text) { _ = read_sea(description) }

test "each wording that README.md offers in place of a misread one works" {
  (wording, meant) = each(
    ("no boats, heavy surf", "heavy"),
    ("calm sea, tide about 1.6 m", "calm"),
    ("heavy surf, high tide 1.6 m, low tide 0.4 m", "heavy"),
    ("waves huge, tide 0.3 m", "towering"),
    ("huge waves, light chop", "towering"),
    ("swell 3 m, 0.4 m low tide", "heavy"),
    ("huge waves, light breeze", "towering"),
    ("calm sea, boats far offshore", "calm"),
    ("swell at 6 s, hot", "short and quick"),
    ("the sea is huge", "towering"),
    ("no wind, choppy sea", "choppy"),
    ("houle de 3,50 m", "towering"),
    ("the sea isn't rough", "gentle"),
    ("calm sea at sunset", "under a low sun"),
  )
  expect reading(wording).contains(meant)
}
