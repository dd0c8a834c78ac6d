// These tests run the real main on a simulated machine.
import server/scenarios { CommandResult, run_command }

fn with_tool(scene: fn()) { scenarios.run(main, autostart: false, scene) }

test "the game ends at quit, at bankruptcy or at the end of the input" with scenarios {
  with_tool(() => {
    quit = run_command("--seed 1", input: "quit\ngo\n")
    expect quit.exit_code == 0 and quit.stdout.ends_with("with £30.00 in the till.\n")

    idle = run_command("--seed 1", input: "go\n".repeat(20))
    expect idle.exit_code == 0 and idle.stdout.ends_with("You're bankrupt.\n")

    cut_off = run_command("--seed 1", input: "go")
    expect cut_off.exit_code == 0 and cut_off.stdout.contains("=== Day 2")
  })
}

test "a game's number repeats it" with scenarios {
  with_tool(() => {
    first = run_command("", input: "go\ngo\n")
    number = first.stdout.split_in(ascii_set("()")).list()[1].trim_prefix("game ")
    expect run_command("--seed {number}", input: "go\ngo\n") == first
  })
}

test "a game's number has to be a number" with scenarios {
  with_tool(() => {
    refused = run_command("--seed soon")
    expect refused.exit_code == 2 and refused.stdout == "" and refused.stderr.contains("integer")
  })
}

test "the screen is the opening and then each reply, with nothing left out" with scenarios {
  typed = ["accept crowne", "post crowne chapel a1", "dance", "", "look", "go", "quit"]
  var game = Game(1)
  var lines = screens.opening(game)
  for line in typed { lines += session.answer(edit game, line).lines }

  with_tool(() => {
    expect run_command("--seed 1", input: typed.join("\n")).stdout == lines.join("\n") + "\n"
  })
}
