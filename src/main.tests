// These tests run the real main on a simulated machine.
import server/scenarios { run_command }

fn with_game(scene: fn()) { scenarios.run(main, autostart: false, scene) }

test "a whole commute can be played, with any line endings" with scenarios {
  with_game(() => {
    run = run_command("", input: "ada priya\r\nada\n\nada case\nada\nada omar")
    expect run.exit_code == 0 and run.stderr == ""
    expect run.stdout.contains("Everyone is at work")
  })
}

test "nothing is read after quit" with scenarios {
  with_game(() => {
    expect run_command("", input: "{each("quit", "q", "exit")}\nada\n")
      == run_command("", input: "")
  })
}

test "the first day can be chosen" with scenarios {
  with_game(() => {
    expect run_command("--day thursday").stdout.contains("THURSDAY")

    refused = run_command("--day {each("saturday", "sunday")}")
    expect refused.exit_code == 2 and refused.stdout == "" and refused.stderr.contains("--day")
  })
}
