// These tests run the real main on a simulated machine.
import server/scenarios { read_file, run_command }

fn with_tool(scene: fn()) {
  scenarios.run(main, autostart: false, files: [("taken", "")], scene)
}

test "it says how it read the sea, and saves the sheets" with scenarios {
  with_tool(() => {
    expect run_command("calm out").stdout.starts_with("a calm swell, steady, smooth, in sunshine\n")
    expect read_file("out/2-waves.svg") is some(svg) and svg.starts_with("<svg")
  })
}

test "a folder that can't be made is reported" with scenarios {
  with_tool(() => {
    run = run_command("calm taken")
    expect run.exit_code == 1 and run.stderr.starts_with("pirogue: \"taken")
  })
}
