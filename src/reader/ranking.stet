// Decides which phrase of a description sets the waves' height, when several give one.
import ../sea { Level }
import ./nouns { Subject }

// What one phrase says of the height.
pub data Report {
  height: Level,
  has_figure: Bool,
  names: Subject,
  // What the phrase is about. In "tide in at 1.6 m", the last names nothing, but is about the tide.
  topic: Subject,
  // It gives a height for the sea that was named just before it, as the last in "Sea - calm" does.
  follows_sea: Bool,
  // Its height comes after the sea's name and a verb, as the last in "The sea at Ndar is calm"
  // does.
  follows_verb: Bool,
}

// There are three ranks. In the lower two, a height that follows the sea's name beats its equals.
table rank(names: Subject, has_figure: Bool, topic: Subject, follows_sea: Bool) -> Int {
  :sea     | _     | _        | _     => 30
  :other   | true  | :weather | _     => 10
  :other   | true  | _        | _     => 30
  :other   | false | _        | true  => 21
  :other   | false | _        | false => 20
  :weather | _     | _        | true  => 11
  :weather | _     | _        | false => 10
}

// Whether it names the sea, or gives a figure for it.
fn Report.speaks_for_sea(self) -> Bool {
  @names is :sea
    or (@has_figure and (@follows_sea or (@names is :other and @topic is not :weather)))
}

spec fn is_about_weather(report: Report) -> Bool {
  report.names is :weather or report.topic is :weather
}

spec fn is_weathers_height(report: Report) -> Bool {
  report.names is :weather
    or (report.names is :other and report.has_figure and report.topic is :weather)
}

// The height in the last phrase that names the sea, or in the last figure for the sea after that.
spec fn named_height(reports: [Report]) -> Level? {
  if reports.is_empty() { return none }
  last = reports[reports.size - 1]
  if last.names is :sea and last.topic is :sea { return last.height }
  earlier = try named_height(reports[..reports.size - 1])
  is_for_the_sea = not is_about_weather(last) and (last.names is :sea or last.has_figure)
  if is_for_the_sea { last.height } else { earlier }
}

// A remark that comes after I've said what the sea is, with no name or figure for the sea.
spec fn is_overruled(reports: [Report], at: Int) -> Bool {
  require 0 <= at < reports.size

  report = reports[at]
  has_seas_figure = report.has_figure and (report.follows_sea or not is_about_weather(report))
  report.names is not :sea
    and not has_seas_figure
    and any before in 0..at { reports[before].follows_verb }
}

// Among equals, the later wins.
pub fn height(reports: [Report]) -> Level? {
  claim (result is none) == reports.is_empty()

  // Once I've named the sea and given its height, only the sea or a figure for it can change that.
  claim if named_height(reports) is some(given) { result == given }

  // The height is one that I gave, and never that of a remark after I've said what the sea is.
  claim if result is some(level) {
    any at in 0..reports.size {
      reports[at].height == level and not is_overruled(reports, at)
    }
  }

  // It's the weather's only if I gave no other, apart from such remarks.
  claim if any at in 0..reports.size {
    not is_about_weather(reports[at]) and not is_overruled(reports, at)
  } {
    any report in reports { not is_weathers_height(report) and result == report.height }
  }

  var found: Level? = none, best = 0, sea_has_height = false, is_stated = false
  for done, report in reports {
    invariant (found is none) == (done == 0)
    invariant if named_height(reports[..done]) is some(given) {
      found == given and best == 30 and sea_has_height
    }

    invariant best <= 30
    invariant is_stated == any at in 0..done { reports[at].follows_verb }
    invariant if any at in 0..done {
      not is_about_weather(reports[at]) and not is_overruled(reports, at)
    } {
      best >= 20
    }

    invariant if found is some(level) {
      any at in 0..done {
        reports[at].height == level
          and not is_overruled(reports, at)
          and (best < 20 or not is_weathers_height(reports[at]))
      }
    }

    if report.topic is :sea { sea_has_height = true }

    // A higher rank would do for later phrases, but would also beat earlier ones.
    if is_stated and not report.speaks_for_sea() { continue }
    if report.follows_verb { is_stated = true }

    // By its rank alone, the wind in "sea in a lively mood, wind in a wild one" would overrule it.
    if report.topic is :weather and sea_has_height { continue }

    ranked = rank(report.names, report.has_figure, report.topic, report.follows_sea)
    if ranked >= best {
      best = ranked
      found = report.height
    }
  }

  found
}
