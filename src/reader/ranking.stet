// Decides which phrase of a description sets the waves' height, when several give one.
import ../sea { Level }
import ./nouns { Subject }

// What one phrase says of the height.
pub data Report {
  height: Level,
  has_figure: Bool,
  names: Subject,
  // What the phrase is about. In "tide in at 1.6 m", the last names nothing, but is about the tide.
  topic: Subject,
  // It gives a height for the sea that was named just before it, as the last in "Sea - calm" does.
  follows_sea: Bool,
  // Its height comes after the sea's name and a verb, as the last in "The sea at Ndar is calm"
  // does.
  follows_verb: Bool,
}

// From the lowest to the highest. Below the top, a height that follows the sea's name beats its
// equals.
type Rank = ignored | weather | weather_after_sea | remark | remark_after_sea | sea

fn Rank.is_at_least(self, other: Rank) -> Bool { Int(self) >= Int(other) }

// The first four columns are the report's. The last two are about the reports before it: whether
// one was about the sea, and whether one followed a verb.
table rank(
  names: Subject,
  topic: Subject,
  has_figure: Bool,
  follows_sea: Bool,
  sea_has_height: Bool,
  is_stated: Bool,
) -> Rank {
  // Once the sea has a height, the wind's in "sea in a lively mood, wind in a wild one" is ignored.
  _        | :weather       | _     | _     | true | _    => :ignored
  // The sea's name, or a figure for it.
  :sea     | _              | _     | _     | _    | _    => :sea
  :other   | :sea or :other | true  | _     | _    | _    => :sea
  // Once I've said what the sea is, nothing else counts, but for a figure that follows its name. A
  // higher rank for what I said wouldn't do, since it would beat earlier phrases too.
  _        | _              | false | _     | _    | true => :ignored
  _        | _              | _     | false | _    | true => :ignored
  // An adjective with no name.
  :other   | _              | false | true  | _    | _    => :remark_after_sea
  :other   | _              | false | false | _    | _    => :remark
  // The weather's name, or a figure for it.
  :weather | _              | _     | true  | _    | _    => :weather_after_sea
  _        | _              | _     | _     | _    | _    => :weather
}

spec fn is_about_weather(report: Report) -> Bool {
  report.names is :weather or report.topic is :weather
}

spec fn is_weathers_height(report: Report) -> Bool {
  report.names is :weather
    or (report.names is :other and report.has_figure and report.topic is :weather)
}

// The height in the last phrase that names the sea, or in the last figure for the sea after that.
spec fn named_height(reports: [Report]) -> Level? {
  if reports.is_empty() { return none }
  last = reports[reports.size - 1]
  if last.names is :sea and last.topic is :sea { return last.height }
  earlier = try named_height(reports[..reports.size - 1])
  is_for_the_sea = not is_about_weather(last) and (last.names is :sea or last.has_figure)
  if is_for_the_sea { last.height } else { earlier }
}

// A remark that comes after I've said what the sea is, with no name or figure for the sea.
spec fn is_overruled(reports: [Report], at: Int) -> Bool {
  require 0 <= at < reports.size

  report = reports[at]
  has_seas_figure = report.has_figure and (report.follows_sea or not is_about_weather(report))
  report.names is not :sea
    and not has_seas_figure
    and any before in 0..at { reports[before].follows_verb }
}

// Among equals, the later wins.
pub fn height(reports: [Report]) -> Level? {
  claim (result is none) == reports.is_empty()

  // Once I've named the sea and given its height, only the sea or a figure for it can change that.
  claim if named_height(reports) is some(given) { result == given }

  // The height is one that I gave, and never that of a remark after I've said what the sea is.
  claim if result is some(level) {
    any at in 0..reports.size {
      reports[at].height == level and not is_overruled(reports, at)
    }
  }

  // It's the weather's only if I gave no other, apart from such remarks.
  claim if any at in 0..reports.size {
    not is_about_weather(reports[at]) and not is_overruled(reports, at)
  } {
    any report in reports { not is_weathers_height(report) and result == report.height }
  }

  var found: Level? = none, best = Rank.weather, sea_has_height = false, is_stated = false
  for done, report in reports {
    invariant if named_height(reports[..done]) is some(given) {
      found == given and best is :sea and sea_has_height
    }

    invariant best is not :ignored

    // Nothing outranks or overrules the first report.
    invariant if done == 0 { best is :weather and not sea_has_height }
    invariant is_stated == any at in 0..done { reports[at].follows_verb }
    invariant if any at in 0..done {
      not is_about_weather(reports[at]) and not is_overruled(reports, at)
    } {
      best.is_at_least(:remark)
    }

    invariant if found is some(level) {
      any at in 0..done {
        reports[at].height == level
          and not is_overruled(reports, at)
          and (not best.is_at_least(:remark) or not is_weathers_height(reports[at]))
      }
    }

    Report { names, topic, has_figure, follows_sea, .. } = report
    ranked = rank(names, topic, has_figure, follows_sea, sea_has_height, is_stated)
    if ranked.is_at_least(best) {
      best = ranked
      found = report.height
    }

    if topic is :sea { sea_has_height = true }
    if report.follows_verb { is_stated = true }
  }

  found
}
