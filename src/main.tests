// These tests run the real main on a simulated machine.
import server/scenarios { run_command }

test "it says how it read the sea" with scenarios {
  scenarios.run(main, autostart: false, () => {
    expect run_command("calm").stdout == "a calm swell, steady, smooth, in sunshine\n"
  })
}
