// Reads a fleet's list, which has a boat on each line: NAME, NAME | SEA or NAME | SEA | VARIATION.
import unicode
import ./nameplate { Name }
import ./reader/reader
import ./sea { Sea }

pub data Boat { line_number: Int, name: Text, sea: Sea, variation: u32? }

pub table Mistake | message: LogLine {
  fourth_part     | "expected no more than NAME | SEA | VARIATION"
  bad_name        | "the name needs something to paint, and no control characters"
  no_sea          | "the first boat needs a sea"
  bad_variation   | "the variation has to be an integer from 0 to 4294967295"
}

pub type Invalid = line(number: Int, mistake: Mistake) | count(Int)

pub Invalid is Shown {
  fn text(self) -> LogLine {
    match self {
      :line(number, mistake) => "line {number}: {mistake.message}"
      :count(boats) => "a fleet has 2 to 12 boats, and this list has {boats}"
    }
  }
}

fn parse_variation(text: Str) -> u32? {
  if text.is_empty() { return none }

  number = text.to_int() else fail Mistake.bad_variation
  u32.of(number) else fail Mistake.bad_variation
}

fn parse_boat(line: Str, line_number: Int, sea_before: Sea?) -> Boat {
  var parts = line.split('|').map(part => unicode.trim(part))
  parts.grow_to(3, "")
  [name, words, variation] = parts else fail Mistake.fourth_part
  Boat {
    line_number,
    name: Name.of(name) else fail Mistake.bad_name,
    sea: if words.is_empty() {
      sea_before else fail Mistake.no_sea
    } else {
      reader.read_sea(words)
    },
    variation: parse_variation(variation),
  }
}

// The boats, from the front shore to the farthest.
pub fn parse(list: Str) -> List<Boat> {
  claim if succeeds { 2 <= result.size <= 12 }

  var boats = List<Boat>()
  for at, line in list.trim_prefix("\u{feff}").lines() {
    if unicode.trim(line).is_empty() { continue }

    boat = parse_boat(line, at + 1, boats.last()?.sea) catch mistake {
      fail Invalid.line(at + 1, mistake)
    }

    boats.push(boat)
  }

  if not 2 <= boats.size <= 12 { fail Invalid.count(boats.size) }
  boats
}
