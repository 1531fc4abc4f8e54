// These tests run the real main with `--fleet`, on a simulated machine.
import server/scenarios { CommandResult, read_file, run_command, write_file }
import ./kit { Kit }
import ./lesson
import ./main { run_fleet, with_tool }
import ./reader/reader
import ./samples { front_of }

// `summary` has a line for each boat, and one for the sky.
fn expect_fleet(list: Str, summary: [Text], warnings: Str = "") {
  var names = List<Text>()
  for place in 1..summary.size {
    names += ["1-boat", "2-waves", "3-floor", "4-beach"].map(
      name => "{place.zero_pad(2)}-{name}.svg"
    )
  }

  names += ["5-sky.svg", "lesson.svg", "preview.svg"]
  lines = summary + names.map(name => "  {name}")
  with_tool(() => {
    expect run_fleet(list) == CommandResult { stdout: "{lines.join("\n")}\n", stderr: warnings }
    expect names.all(name => read_file("out/{name}") is some(svg) and svg.starts_with("<svg"))
  })
}

test "a boat with no sea has the one before, and gives way to her neighbour's colour"
    with scenarios {
  list = "Ndar | calm sea\nTeranga\n"
  expect_fleet(list, [
    "1. Ndar (variation 0) comes home on a calm swell, steady, smooth.",
    "2. Teranga (variation 2) comes home on a calm swell, steady, smooth.",
    "The fleet comes home in sunshine.",
  ])
}

test "the fleet's sky is its farthest sea's" with scenarios {
  list = "Ndar | calm sea\nMame Coumba Bang | long heavy rollers at dawn\nNdèye Aïda\n"
  expect_fleet(list, [
    "1. Ndar (variation 0) comes home on a calm swell, steady, smooth.",
    "2. Mame Coumba Bang (variation 0) comes home on a heavy swell, long and slow, smooth.",
    "3. Ndèye Aïda (variation 1) comes home on a heavy swell, long and slow, smooth.",
    "The fleet comes home under a low sun.",
  ])
}

test "a boat gives way to a variation that's given behind her" with scenarios {
  list = "  Teranga|calm sea|\r\n\r\nNdar | | 0\r\nTeranga | | 1\r\nNdèye Aïda | 1 m at 6 s, choppy"
  expect_fleet(list, [
    "1. Teranga (variation 2) comes home on a calm swell, steady, smooth.",
    "2. Ndar (variation 0) comes home on a calm swell, steady, smooth.",
    "3. Teranga (variation 1) comes home on a calm swell, steady, smooth.",
    "4. Ndèye Aïda (variation 0) comes home on a gentle swell, short and quick, choppy.",
    "The fleet comes home in sunshine.",
  ])
}

test "a boat between two given variations gives way to both" with scenarios {
  list = "Ndar | long heavy rollers at dawn | 4\nNdar | huge short waves at night\nTeranga | calm sea | 4\n"
  expect_fleet(list, [
    "1. Ndar (variation 4) comes home on a heavy swell, long and slow, smooth.",
    "2. Ndar (variation 3) comes home on a towering swell, short and quick, smooth.",
    "3. Teranga (variation 4) comes home on a calm swell, steady, smooth.",
    "The fleet comes home in sunshine.",
  ])
}

test "twelve boats of one name take turns at two variations" with scenarios {
  set_time_limit(120s)
  lines = List.filled_by(12, at => {
    "{at + 1}. Ndar (variation {at % 2}) comes home on a calm swell, steady, smooth."
  })

  expect_fleet(
    "Ndar | calm sea\n" + "Ndar\n".repeat(11),
    lines + ["The fleet comes home in sunshine."],
  )
}

test "a fleet has the farthest sky and the front boat's lesson, and leaves other files alone"
    with scenarios {
  with_tool(() => {
    expect run_command("Awa storm out").exit_code == 0
    (boat, sky) = (read_file("out/1-boat.svg"), read_file("out/5-sky.svg"))
    write_file("out/5-sky.svg", "spoiled")
    expect run_fleet("Ndar | calm | 5\nAwa | storm").exit_code == 0
    expect read_file("out/1-boat.svg") == boat and read_file("out/5-sky.svg") == sky
    front = Kit("Ndar", reader.read_sea("calm"), 5, place: front_of(2))
    expect read_file("out/lesson.svg") == lesson.to_svg(front)
  })
}

test "a fleet's warning for a long name gives its line, and a tab is printed as a space"
    with scenarios {
  with_tool(() => {
    run = run_fleet("Mame\tCoumba | calm\n\n{"W".repeat(60)}")
    expect run.exit_code == 0 and run.stdout.starts_with("1. Mame Coumba (")
    expect run.stderr
      == "pirogue: line 3: the name is so long that its letters will be too small to read\n"
  })
}

test "a list may have a byte-order mark, a blank line and the largest variation" with scenarios {
  long = "W".repeat(60)
  expect_fleet(
    "\u{feff}Mame\tCoumba | not calm | 3\n\n{long} | no more than 0.3 m, la nuit | 4294967295\n",
    [
      "1. Mame Coumba (variation 3) comes home on a moderate swell, steady, smooth.",
      "2. {long} (variation 4294967295) comes home on a calm swell, steady, smooth.",
      "The fleet comes home by moonlight.",
    ],
    warnings: "pirogue: line 3: the name is so long that its letters will be too small to read\n",
  )
}

test "a bad list saves nothing, and prints only what's wrong" with scenarios {
  (list, complaint) = each(
    ("Ndar | calm sea\n" + "Ndar\n".repeat(12), "2 to 12"),
    ("Ndar | calm sea\n", "2 to 12"),
    ("Ndar | calm sea\n\nTeranga | heavy surf | two\nAwa | calm | 1 | 2\n", "line 3"),
    ("Ndar\nTeranga | calm sea\n", "line 1"),
    ("{"W".repeat(60)} | calm\n| calm", "line 2"),
  )
  with_tool(() => {
    run = run_fleet(list)
    expect run.exit_code == 2 and run.stdout == "" and read_file("out/01-1-boat.svg") is none
    expect run.stderr.lines() is [line] and line.contains(complaint)
  })
}

test "a list that can't be read, or a fleet that can't be saved, gives 1" with scenarios {
  with_tool(() => {
    missing = run_command("--fleet missing.txt out")
    not_utf8 = run_fleet(concat(["Awa | calm\nNd", [0xe8], "ye"]))
    for run in [missing, not_utf8, run_fleet("Ndar | calm\nAwa", "taken")] {
      expect run.exit_code == 1 and run.stdout == "" and run.stderr.starts_with("pirogue: \"")
    }

    expect read_file("out/01-1-boat.svg") is none
  })
}

test "a fleet with a variation, or with a missing list, says why and saves nothing" with scenarios {
  (arguments, exit_code, complaint) = each(
    ("--fleet boats.txt out --variation 1", 2, "--fleet"),
    ("--fleet missing.txt out", 1, "missing.txt"),
  )
  with_tool(() => {
    write_file("boats.txt", "Ndar | calm sea\nTeranga\n")
    run = run_command(arguments)
    expect run.exit_code == exit_code and run.stdout == "" and run.stderr.contains(complaint)
    expect read_file("out/01-1-boat.svg") is none
  })
}
