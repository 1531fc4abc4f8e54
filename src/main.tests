// These tests run the real main on a simulated machine.
import server/scenarios { read_file, run_command }

fn with_tool(scene: fn()) {
  scenarios.run(main, autostart: false, files: [("taken", "")], scene)
}

test "it says how it read the sea, and saves the sheets" with scenarios {
  with_tool(() => {
    expect run_command("Ndar calm out").stdout
      .starts_with("She comes home on a calm swell, steady, smooth, in sunshine.\n")
    expect read_file("out/2-waves.svg") is some(svg) and svg.starts_with("<svg")
  })
}

test "a folder that can't be made is reported" with scenarios {
  with_tool(() => {
    run = run_command("Ndar calm taken")
    expect run.exit_code == 1 and run.stderr.starts_with("pirogue: \"taken")
  })
}

test "a name that can't be painted is refused" {
  expect not is_paintable(each("", " \u{a0}", "\u{200b}", "a\u{1b}"))
  expect is_paintable(each("Ndèye Fatou", "الحمد لله", "<&>"))
}

test "a name that's too long to read gets a warning" with scenarios {
  with_tool(() => {
    run = run_command("{"W".repeat(60)} calm out")
    expect run.exit_code == 0 and run.stderr.contains("too small to read")
  })
}

test "every file is either an A4 page at true size, or scales to the window" (day: sea.Sea) {
  set_time_limit(120s)
  for (name, svg) in files(Kit("Ndar", day)) {
    root = svg.cut('>').0
    if name == "preview.svg" {
      // With a viewBox and nothing else to fix its shape, a browser shows it all, in proportion.
      expect root.contains("width='100%'") and root.contains("viewBox='0 0 ")
      expect not root.contains("height=") and not root.contains("preserveAspectRatio")
    } else {
      expect root.contains("width='297mm' height='210mm'")
        and root.contains("viewBox='0 0 297 210'")
    }
  }
}
