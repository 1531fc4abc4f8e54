// These tests run the real main on a simulated machine.
import fnv
import server/scenarios { CommandResult, read_file, run_command, start_command, write_file }
import ./geometry { Line, Point, distance, rectangle, turned, xy }
import ./printout { box_around }
import ./samples { front_of }
import ./strength
import ./swell
import ./sea

pub fn with_tool(scene: fn()) {
  scenarios.run(main, autostart: false, files: [("taken", "")], scene)
}

// Each file's name and contents, without running the command.
pub fn files_for(kit: Kit) -> List<(Text, Text)> { files([kit]) }

test "it says how it read the sea, and saves the sheets" with scenarios {
  with_tool(() => {
    expect run_command("Ndar calm out").stdout
      .starts_with("She comes home on a calm swell, steady, smooth, in sunshine.\n")
    expect read_file("out/2-waves.svg") is some(svg) and svg.starts_with("<svg")
  })
}

const usual_files = ["1-boat", "2-waves", "3-floor", "4-beach", "5-sky", "lesson", "preview"]

test "it prints how it read a forecast, and then lists the files" with scenarios {
  (words, reading) = each(
    ("Sea - calm\nWind - strong\nSky - haze", "a calm swell, steady, choppy, in haze"),
    ("tide 1.6 m glassy sea, no rain or fog", "a calm swell, steady, smooth, in sunshine"),
    ("mer peu agitée, vent à 10 m/s, pluie", "a gentle swell, steady, choppy, in rain"),
    (
      "no boats in very rough surf, Hs=6ft T=7s",
      "a moderate swell, short and quick, smooth, in sunshine",
    ),
  )
  listing = usual_files.map(name => "  {name}.svg\n").join("")
  with_tool(() => {
    expect run_command("Ndar '{words}' out")
      == CommandResult { stdout: "She comes home on {reading}.\n{listing}" }
  })
}

test "a blank name is refused, and nothing is saved" with scenarios {
  with_tool(() => {
    run = run_command("' ' 'calm sea' out")
    expect run.exit_code == 2 and run.stdout == "" and run.stderr.contains("paint")
    expect read_file("out/1-boat.svg") is none
  })
}

test "a folder that can't be made is reported" with scenarios {
  with_tool(() => {
    run = run_command("Ndar calm taken")
    expect run.exit_code == 1 and run.stderr.starts_with("pirogue: \"taken")
  })
}

test "the last file is saved even if nobody reads what's printed" with scenarios {
  with_tool(() => {
    run = start_command("Ndar calm out", has_piped_output: true)
    run.close_output()
    expect run.wait_for_exit(60s) == 141
    expect read_file("out/preview.svg") is not none
  })
}

test "a name that's too long to read gets a warning" with scenarios {
  with_tool(() => {
    run = run_command("{"W".repeat(60)} calm out")
    expect run.exit_code == 0 and run.stderr.contains("too small to read")
  })
}

test "every file is either an A4 page at true size, or scales to the window" (day: sea.Sea) {
  set_time_limit(120s)
  for (name, svg) in files([Kit("Ndar", day)]) {
    root = svg.cut('>').0
    if name == "preview.svg" {
      // With a viewBox and nothing else to fix its shape, a browser shows it all, in proportion.
      expect root.contains("width='100%'") and root.contains("viewBox='0 0 ")
      expect not root.contains("height=") and not root.contains("preserveAspectRatio")
    } else {
      expect root.contains("width='297mm' height='210mm'")
        and root.contains("viewBox='0 0 297 210'")
    }
  }
}

// These digests were taken from the last version that had no fleets.
test "a single run saves and prints what it always did" with scenarios {
  (arguments, digest) = each(
    ("Ndar calm out", "be314eecf6eb05e7"),
    ("Nguyễn storm out --variation 3", "e1d2ababffdf4612"),
  )
  with_tool(() => {
    said = run_command(arguments).stdout
    saved = said.lines()[1..].filter_map(name => read_file("out/{name.trim()}"))
    expect fnv.hash_64(said + saved.join("")).hex(16) == digest
  })
}

fn run_fleet(list: [u8], folder: Str = "out") -> CommandResult {
  write_file("boats.txt", list)
  run_command("--fleet boats.txt {folder}")
}

// This digest was taken from the last version in which every crew was five. It leaves out the
// lesson, which lesson.tests compares with a single run's.
test "a fleet saves and prints what it always did" with scenarios {
  with_tool(() => {
    said = run_fleet("Ndar | calm sea\nTeranga | storm\n").stdout
    names = said.lines()[3..].map(line => line.trim()).filter(name => name != "lesson.svg")
    saved = names.filter_map(name => read_file("out/{name}"))
    expect fnv.hash_64(said + saved.join("")).hex(16) == "55a9de1ee3c97fe4"
  })
}

// `summary` has a line for each boat, and one for the sky.
fn expect_fleet(list: Str, summary: [Text], warnings: Str = "") {
  var names = List<Text>()
  for place in 1..summary.size {
    names += ["1-boat", "2-waves", "3-floor", "4-beach"].map(
      name => "{place.zero_pad(2)}-{name}.svg"
    )
  }

  names += ["5-sky.svg", "lesson.svg", "preview.svg"]
  lines = summary + names.map(name => "  {name}")
  with_tool(() => {
    expect run_fleet(list) == CommandResult { stdout: "{lines.join("\n")}\n", stderr: warnings }
    expect names.all(name => read_file("out/{name}") is some(svg) and svg.starts_with("<svg"))
  })
}

test "a boat with no sea has the one before, and gives way to her neighbour's colour"
    with scenarios {
  list = "Ndar | calm sea\nTeranga\n"
  expect_fleet(list, [
    "1. Ndar (variation 0) comes home on a calm swell, steady, smooth.",
    "2. Teranga (variation 2) comes home on a calm swell, steady, smooth.",
    "The fleet comes home in sunshine.",
  ])
}

test "the fleet's sky is its farthest sea's" with scenarios {
  list = "Ndar | calm sea\nMame Coumba Bang | long heavy rollers at dawn\nNdèye Aïda\n"
  expect_fleet(list, [
    "1. Ndar (variation 0) comes home on a calm swell, steady, smooth.",
    "2. Mame Coumba Bang (variation 0) comes home on a heavy swell, long and slow, smooth.",
    "3. Ndèye Aïda (variation 1) comes home on a heavy swell, long and slow, smooth.",
    "The fleet comes home under a low sun.",
  ])
}

test "a boat gives way to a variation that's given behind her" with scenarios {
  list = "  Teranga|calm sea|\r\n\r\nNdar | | 0\r\nTeranga | | 1\r\nNdèye Aïda | 1 m at 6 s, choppy"
  expect_fleet(list, [
    "1. Teranga (variation 2) comes home on a calm swell, steady, smooth.",
    "2. Ndar (variation 0) comes home on a calm swell, steady, smooth.",
    "3. Teranga (variation 1) comes home on a calm swell, steady, smooth.",
    "4. Ndèye Aïda (variation 0) comes home on a gentle swell, short and quick, choppy.",
    "The fleet comes home in sunshine.",
  ])
}

test "a boat between two given variations gives way to both" with scenarios {
  list = "Ndar | long heavy rollers at dawn | 4\nNdar | huge short waves at night\nTeranga | calm sea | 4\n"
  expect_fleet(list, [
    "1. Ndar (variation 4) comes home on a heavy swell, long and slow, smooth.",
    "2. Ndar (variation 3) comes home on a towering swell, short and quick, smooth.",
    "3. Teranga (variation 4) comes home on a calm swell, steady, smooth.",
    "The fleet comes home in sunshine.",
  ])
}

test "twelve boats of one name take turns at two variations" with scenarios {
  set_time_limit(120s)
  lines = List.filled_by(12, at => {
    "{at + 1}. Ndar (variation {at % 2}) comes home on a calm swell, steady, smooth."
  })

  expect_fleet(
    "Ndar | calm sea\n" + "Ndar\n".repeat(11),
    lines + ["The fleet comes home in sunshine."],
  )
}

test "a fleet has the farthest sky and the front boat's lesson, and leaves other files alone"
    with scenarios {
  with_tool(() => {
    expect run_command("Awa storm out").exit_code == 0
    (boat, sky) = (read_file("out/1-boat.svg"), read_file("out/5-sky.svg"))
    write_file("out/5-sky.svg", "spoiled")
    expect run_fleet("Ndar | calm | 5\nAwa | storm").exit_code == 0
    expect read_file("out/1-boat.svg") == boat and read_file("out/5-sky.svg") == sky
    front = Kit("Ndar", reader.read_sea("calm"), 5, place: front_of(2))
    expect read_file("out/lesson.svg") == lesson.to_svg(front)
  })
}

test "a bad list saves nothing, and prints only what's wrong" with scenarios {
  (list, complaint) = each(
    ("Ndar | calm sea\n" + "Ndar\n".repeat(12), "2 to 12"),
    ("Ndar | calm sea\n", "2 to 12"),
    ("Ndar | calm sea\n\nTeranga | heavy surf | two\nAwa | calm | 1 | 2\n", "line 3"),
    ("Ndar\nTeranga | calm sea\n", "line 1"),
    ("{"W".repeat(60)} | calm\n| calm", "line 2"),
  )
  with_tool(() => {
    run = run_fleet(list)
    expect run.exit_code == 2 and run.stdout == "" and read_file("out/01-1-boat.svg") is none
    expect run.stderr.lines() is [line] and line.contains(complaint)
  })
}

test "a list that can't be read, or a fleet that can't be saved, gives 1" with scenarios {
  with_tool(() => {
    missing = run_command("--fleet missing.txt out")
    not_utf8 = run_fleet(concat(["Awa | calm\nNd", [0xe8], "ye"]))
    for run in [missing, not_utf8, run_fleet("Ndar | calm\nAwa", "taken")] {
      expect run.exit_code == 1 and run.stdout == "" and run.stderr.starts_with("pirogue: \"")
    }

    expect read_file("out/01-1-boat.svg") is none
  })
}

test "a fleet's warning for a long name gives its line, and a tab is printed as a space"
    with scenarios {
  with_tool(() => {
    run = run_fleet("Mame\tCoumba | calm\n\n{"W".repeat(60)}")
    expect run.exit_code == 0 and run.stdout.starts_with("1. Mame Coumba (")
    expect run.stderr
      == "pirogue: line 3: the name is so long that its letters will be too small to read\n"
  })
}

test "a list may have a byte-order mark, a blank line and the largest variation" with scenarios {
  long = "W".repeat(60)
  expect_fleet(
    "\u{feff}Mame\tCoumba | not calm | 3\n\n{long} | no more than 0.3 m, la nuit | 4294967295\n",
    [
      "1. Mame Coumba (variation 3) comes home on a moderate swell, steady, smooth.",
      "2. {long} (variation 4294967295) comes home on a calm swell, steady, smooth.",
      "The fleet comes home by moonlight.",
    ],
    warnings: "pirogue: line 3: the name is so long that its letters will be too small to read\n",
  )
}

test "a fleet with a variation, or with a missing list, says why and saves nothing" with scenarios {
  (arguments, exit_code, complaint) = each(
    ("--fleet boats.txt out --variation 1", 2, "--fleet"),
    ("--fleet missing.txt out", 1, "missing.txt"),
  )
  with_tool(() => {
    write_file("boats.txt", "Ndar | calm sea\nTeranga\n")
    run = run_command(arguments)
    expect run.exit_code == exit_code and run.stdout == "" and run.stderr.contains(complaint)
    expect read_file("out/01-1-boat.svg") is none
  })
}

test "a command line is for one shore or for a fleet" with scenarios {
  (arguments, complaint) = each(
    ("Ndar calm", "too few arguments for NAME SEA FOLDER: expected 3"),
    ("Ndar calm sea out", "too many arguments for NAME SEA FOLDER: expected 3"),
    ("--fleet boats.txt out Ndar", "--fleet takes every name, sea and variation from its list"),
    (
      "--fleet boats.txt out --variation 0",
      "--fleet takes every name, sea and variation from its list",
    ),
  )
  with_tool(() => {
    expect run_command(arguments)
      == CommandResult { exit_code: 2, stderr: "pirogue: {complaint} (see --help)\n" }
  })
}

test "a crew whose size is given is announced before the files" with scenarios {
  (arguments, sea_line, crew_line) = each(
    (
      "Ndar 'calm sea' out --crew 7",
      "She comes home on a calm swell, steady, smooth, in sunshine.",
      "Crew: 7 haulers.",
    ),
    (
      "'Ndèye Aïda' '1 m at 6 s, choppy' out --crew 3",
      "She comes home on a gentle swell, short and quick, choppy, in sunshine.",
      "Crew: 3 haulers.",
    ),
    (
      "--crew 5 'Mame Coumba Bang' 'long heavy rollers at dawn' out --variation 2",
      "She comes home on a heavy swell, long and slow, smooth, under a low sun.",
      "Crew: 5 haulers.",
    ),
  )
  listing = usual_files.map(name => "  {name}.svg\n").join("")
  with_tool(() => {
    expect run_command(arguments) == CommandResult { stdout: "{sea_line}\n{crew_line}\n{listing}" }
  })
}

// Each hauler's limbs are one stroke of chalk, and nothing else is drawn with that pen.
fn haulers_in(file: Str) -> Int {
  svg = read_file(file) else panic("the file was saved")
  svg.words().list().join(" ").count("stroke-width='0.7' stroke-opacity='0.5'")
}

test "the crew's size changes only the boat's sheet and the preview, and five changes nothing"
    with scenarios {
  haulers = each(3..=10)
  with_tool(() => {
    expect run_command("Ndar storm usual").exit_code == 0
    expect run_command("Ndar storm out --crew {haulers}").exit_code == 0
    for name in usual_files {
      is_same = read_file("out/{name}.svg") == read_file("usual/{name}.svg")
      expect (name, is_same) == (name, haulers == 5 or name is not "1-boat" | "preview")
    }

    expect haulers_in("out/1-boat.svg") == haulers and haulers_in("out/preview.svg") == haulers
  })
}

test "every boat of a fleet has the chosen crew" with scenarios {
  with_tool(() => {
    write_file("boats.txt", "Ndar | calm sea\nTeranga\n")
    expect run_command("--fleet boats.txt out --crew 6") == CommandResult {
      stdout: """
        1. Ndar (variation 0) comes home on a calm swell, steady, smooth.
        2. Teranga (variation 2) comes home on a calm swell, steady, smooth.
        The fleet comes home in sunshine.
        Crew: 6 haulers.
          01-1-boat.svg
          01-2-waves.svg
          01-3-floor.svg
          01-4-beach.svg
          02-1-boat.svg
          02-2-waves.svg
          02-3-floor.svg
          02-4-beach.svg
          5-sky.svg
          lesson.svg
          preview.svg\n
        """,
    }

    expect ["01-1-boat", "02-1-boat", "preview"].map(name => haulers_in("out/{name}.svg"))
      == [6, 6, 12]
  })
}

test "any other size of crew is refused, and nothing is saved" with scenarios {
  command = each("Ndar 'calm sea' out", "--fleet boats.txt out")
  value = each("2", "11", "seven", "0", "-3", "6.5", "99999999999999999999", "''", "")
  with_tool(() => {
    write_file("boats.txt", "Ndar | calm sea\nTeranga\n")
    run = run_command("{command} --crew {value}")
    expect run.exit_code == 2 and run.stdout == "" and run.stderr.contains("--crew")
    expect read_file("out/1-boat.svg") is none and read_file("out/01-1-boat.svg") is none
  })
}

// The rest of this file takes a ruler to the saved files. Its figures are the README's, and its
// pieces are found by their shapes, so that it takes no measurement from the code.

// Each piece's outline and then its holes, from the bottom left of the box around it.
fn saved_pieces(file: Str) -> List<List<Line>> {
  svg = read_file("out/{file}") else panic("the sheet was saved")
  printout.read_page(svg).filter(ink => ink.is_cut()).map(cut => {
    corner = box_around(cut.lines[0]).0
    cut.lines.map(line => line.map(point => point - corner))
  })
}

fn is_about(length: F64, expected: F64) -> Bool { (length - expected).abs() < 0.011 }

// The heights of the slot's lower and upper edges.
fn edges_at(cut: Line, x: F64) -> (F64, F64) {
  var heights = List<F64>()
  for at in 1..cut.size {
    (a, b) = (cut[at - 1], cut[at])
    if (a.x <= x) != (b.x <= x) { heights.push(a.mix(b, (x - a.x) / (b.x - a.x)).y) }
  }

  [one, other] = heights else panic("a slot has two edges")
  (min(one, other), max(one, other))
}

fn centre_at(cut: Line, x: F64) -> Point {
  (lower, upper) = edges_at(cut, x)
  xy(x, (lower + upper) / 2.0)
}

// The slot, measured from the seaward foot of its wave, which has 7 mm flaps below and beside it.
fn saved_slot() -> Line {
  [[outline, cut]] =
    saved_pieces("2-waves.svg").filter(cuts => cuts.size > 1) else panic("one wave has one slot")
  expect is_about(box_around(outline).1.x, 264.0)
  cut.map(point => point - xy(7.0, 7.0))
}

// Where the two tabs begin and end along the keel. Their tips are half a millimetre above its foot.
fn saved_tabs() -> List<F64> {
  [[keel]] = saved_pieces("1-boat.svg").filter(cuts => is_about(box_around(cuts[0]).1.x, 45.0))
    else panic("one piece is as long as a keel")
  keel[1..].filter(point => is_about(point.y, 0.5)).map(point => point.x).sorted_by(x => x)
}

const days: List<Text> = ["glassy", "1m,6s,choppy", "long-heavy-rollers", "storm"]

test "the saved slot is the day's swell, 228 mm long and 5.2 mm high" with scenarios {
  words = each(days)
  with_tool(() => {
    expect run_command("Ndar {words} out").exit_code == 0
    cut = saved_slot()
    (low, high) = box_around(cut)
    expect is_about(low.x, 14.0) and is_about(high.x, 242.0)

    track = swell.slot_for(reader.read_sea(words))
    for x in 14_500..242_000 by 500 {
      (lower, upper) = edges_at(cut, F64(x) / 1000.0)
      expect is_about(upper - lower, 5.2)
      expect is_about((lower + upper) / 2.0, F64(track.height_nm(x)) / 1e6)
    }
  })
}

test "the saved keel rides the saved slot all the way home, with room to spare" with scenarios {
  words = each(days)
  with_tool(() => {
    expect run_command("Ndar {words} out").exit_code == 0
    cut = saved_slot()
    [a, b, c, d] = saved_tabs() else panic("two tabs have four edges")
    spacing = (c + d - a - b) / 2.0
    expect is_about(spacing, 40.0)

    // Each tab is given 0.45 mm above and below, which is three times what its card needs.
    corners = rectangle(a, -0.45, b, 0.45) + rectangle(c, -0.45, d, 0.45)
    var rear = centre_at(cut, 17.0)
    for x in 58..=238 {
      front = centre_at(cut, F64(x))
      while distance(rear, front) > spacing { rear = centre_at(cut, rear.x + 0.05) }
      boat = turned(front, (front - rear).normalize_or_zero())
      for corner in corners {
        expect strength.encloses(cut, boat.place(corner - xy((c + d) / 2.0, 0.0)))
      }
    }
  })
}

test "the saved keeper takes both tabs, and can't slip through the slot" with scenarios {
  with_tool(() => {
    expect run_command("Ndar calm out").exit_code == 0
    [a, b, c, d] = saved_tabs() else panic("two tabs have four edges")
    [[outline, left, right]] =
      saved_pieces("1-boat.svg").filter(cuts => cuts.size > 1) else panic("one piece has two slits")
    size = box_around(outline).1
    for (slit, from, to) in [(left, a, b), (right, c, d)] {
      (low, high) = box_around(slit)
      shift = (size.x - d) / 2.0
      expect low.x < from + shift - 0.2 and to + shift + 0.2 < high.x and high.y - low.y > 0.5
      expect min(low.y, size.y - high.y) > 5.2
    }
  })
}
