// These tests run the real main on a simulated machine. fleet_command.tests has those of `--fleet`.
import server/scenarios { CommandResult, read_file, run_command, start_command, write_file }
import ./sea { Sea }

pub fn with_tool(scene: fn()) {
  scenarios.run(main, autostart: false, files: [("taken", "")], scene)
}

pub fn run_fleet(list: [u8], folder: Str = "out") -> CommandResult {
  write_file("boats.txt", list)
  run_command("--fleet boats.txt {folder}")
}

// Each file's name and contents, without running the command.
pub fn files_for(kit: Kit) -> List<(Text, Text)> { files([kit]) }

const usual_files = ["1-boat", "2-waves", "3-floor", "4-beach", "5-sky", "lesson", "preview"]

// One shore.

test "it says how it read the sea, and saves the sheets" with scenarios {
  with_tool(() => {
    expect run_command("Ndar calm out").stdout
      .starts_with("She comes home on a calm swell, steady, smooth, in sunshine.\n")
    expect read_file("out/2-waves.svg") is some(svg) and svg.starts_with("<svg")
  })
}

test "it prints how it read a forecast, and then lists the files" with scenarios {
  (words, reading) = each(
    ("Sea - calm\nWind - strong\nSky - haze", "a calm swell, steady, choppy, in haze"),
    ("tide 1.6 m glassy sea, no rain or fog", "a calm swell, steady, smooth, in sunshine"),
    ("mer peu agitée, vent à 10 m/s, pluie", "a gentle swell, steady, choppy, in rain"),
    (
      "no boats in very rough surf, Hs=6ft T=7s",
      "a moderate swell, short and quick, smooth, in sunshine",
    ),
  )
  listing = usual_files.map(name => "  {name}.svg\n").join("")
  with_tool(() => {
    expect run_command("Ndar '{words}' out")
      == CommandResult { stdout: "She comes home on {reading}.\n{listing}" }
  })
}

test "every file is either an A4 page at true size, or scales to the window" (day: Sea) {
  set_time_limit(120s)
  for (name, svg) in files([Kit("Ndar", day)]) {
    root = svg.cut('>').0
    if name == "preview.svg" {
      // With a viewBox and nothing else to fix its shape, a browser shows it all, in proportion.
      expect root.contains("width='100%'") and root.contains("viewBox='0 0 ")
      expect not root.contains("height=") and not root.contains("preserveAspectRatio")
    } else {
      expect root.contains("width='297mm' height='210mm'")
        and root.contains("viewBox='0 0 297 210'")
    }
  }
}

test "a name that's too long to read gets a warning" with scenarios {
  with_tool(() => {
    run = run_command("{"W".repeat(60)} calm out")
    expect run.exit_code == 0 and run.stderr.contains("too small to read")
  })
}

test "the last file is saved even if nobody reads what's printed" with scenarios {
  with_tool(() => {
    run = start_command("Ndar calm out", has_piped_output: true)
    run.close_output()
    expect run.wait_for_exit(60s) == 141
    expect read_file("out/preview.svg") is not none
  })
}

// Runs that are refused, or that fail.

test "a command line is for one shore or for a fleet" with scenarios {
  (arguments, complaint) = each(
    ("Ndar calm", "too few arguments for NAME SEA FOLDER: expected 3"),
    ("Ndar calm sea out", "too many arguments for NAME SEA FOLDER: expected 3"),
    ("--fleet boats.txt out Ndar", "--fleet takes every name, sea and variation from its list"),
    (
      "--fleet boats.txt out --variation 0",
      "--fleet takes every name, sea and variation from its list",
    ),
  )
  with_tool(() => {
    expect run_command(arguments)
      == CommandResult { exit_code: 2, stderr: "pirogue: {complaint} (see --help)\n" }
  })
}

test "a blank name is refused, and nothing is saved" with scenarios {
  with_tool(() => {
    run = run_command("' ' 'calm sea' out")
    expect run.exit_code == 2 and run.stdout == "" and run.stderr.contains("paint")
    expect read_file("out/1-boat.svg") is none
  })
}

test "a folder that can't be made is reported" with scenarios {
  with_tool(() => {
    run = run_command("Ndar calm taken")
    expect run.exit_code == 1 and run.stderr.starts_with("pirogue: \"taken")
  })
}

// The size of the crew.

test "a crew whose size is given is announced before the files" with scenarios {
  (arguments, sea_line, crew_line) = each(
    (
      "Ndar 'calm sea' out --crew 7",
      "She comes home on a calm swell, steady, smooth, in sunshine.",
      "Crew: 7 haulers.",
    ),
    (
      "'Ndèye Aïda' '1 m at 6 s, choppy' out --crew 3",
      "She comes home on a gentle swell, short and quick, choppy, in sunshine.",
      "Crew: 3 haulers.",
    ),
    (
      "--crew 5 'Mame Coumba Bang' 'long heavy rollers at dawn' out --variation 2",
      "She comes home on a heavy swell, long and slow, smooth, under a low sun.",
      "Crew: 5 haulers.",
    ),
  )
  listing = usual_files.map(name => "  {name}.svg\n").join("")
  with_tool(() => {
    expect run_command(arguments) == CommandResult { stdout: "{sea_line}\n{crew_line}\n{listing}" }
  })
}

// Each hauler's limbs are one stroke of chalk, and nothing else is drawn with that pen.
fn haulers_in(file: Str) -> Int {
  svg = read_file(file) else panic("the file was saved")
  svg.words().list().join(" ").count("stroke-width='0.7' stroke-opacity='0.5'")
}

test "the crew's size changes only the boat's sheet and the preview, and five changes nothing"
    with scenarios {
  haulers = each(3..=10)
  with_tool(() => {
    expect run_command("Ndar storm usual").exit_code == 0
    expect run_command("Ndar storm out --crew {haulers}").exit_code == 0
    for name in usual_files {
      is_same = read_file("out/{name}.svg") == read_file("usual/{name}.svg")
      expect (name, is_same) == (name, haulers == 5 or name is not "1-boat" | "preview")
    }

    expect haulers_in("out/1-boat.svg") == haulers and haulers_in("out/preview.svg") == haulers
  })
}

test "every boat of a fleet has the chosen crew" with scenarios {
  with_tool(() => {
    write_file("boats.txt", "Ndar | calm sea\nTeranga\n")
    expect run_command("--fleet boats.txt out --crew 6") == CommandResult {
      stdout: """
        1. Ndar (variation 0) comes home on a calm swell, steady, smooth.
        2. Teranga (variation 2) comes home on a calm swell, steady, smooth.
        The fleet comes home in sunshine.
        Crew: 6 haulers.
          01-1-boat.svg
          01-2-waves.svg
          01-3-floor.svg
          01-4-beach.svg
          02-1-boat.svg
          02-2-waves.svg
          02-3-floor.svg
          02-4-beach.svg
          5-sky.svg
          lesson.svg
          preview.svg\n
        """,
    }

    expect ["01-1-boat", "02-1-boat", "preview"].map(name => haulers_in("out/{name}.svg"))
      == [6, 6, 12]
  })
}

test "any other size of crew is refused, and nothing is saved" with scenarios {
  command = each("Ndar 'calm sea' out", "--fleet boats.txt out")
  value = each("2", "11", "seven", "0", "-3", "6.5", "99999999999999999999", "''", "")
  with_tool(() => {
    write_file("boats.txt", "Ndar | calm sea\nTeranga\n")
    run = run_command("{command} --crew {value}")
    expect run.exit_code == 2 and run.stdout == "" and run.stderr.contains("--crew")
    expect read_file("out/1-boat.svg") is none and read_file("out/01-1-boat.svg") is none
  })
}
