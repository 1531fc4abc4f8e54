// The day's sea, as the rest of the program needs it. src/reader makes one from a description.

pub type Level = Int where 0 <= it <= 4

pub table Rhythm | phrase: Str {
  short          | "short and quick"
  steady         | "steady"
  long           | "long and slow"
}

pub table Weather | phrase: Str {
  sun             | "in sunshine"
  low_sun         | "under a low sun"
  moon            | "by moonlight"
  haze            | "in haze"
  rain            | "in rain"
}

pub data Sea {
  height: Level = 2,
  rhythm: Rhythm = :steady,
  is_choppy: Bool = false,
  weather: Weather = :sun,
  // Every word goes into the seed, so even words that mean nothing here change the ride.
  seed: u64 = 0,
}

const height_phrases: List<Text> = ["calm", "gentle", "moderate", "heavy", "towering"]

pub fn Sea.swell_summary(self) -> Text {
  surface = if @is_choppy { "choppy" } else { "smooth" }
  "a {height_phrases[@height]} swell, {@rhythm.phrase}, {surface}"
}

pub fn Sea.summary(self) -> Text { "{@swell_summary()}, {@weather.phrase}" }
