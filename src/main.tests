// These tests run the real main on a simulated machine.
import server/scenarios { becomes_true, run_command, start_command }

fn with_game(scene: fn()) { scenarios.run(main, autostart: false, scene) }

test "a script is played to its end, or to quit" with scenarios {
  with_game(() => {
    played = run_command("", input: "free a1\n\n# a comment\nsplit a1 b2\nquit\nsign a1\n")
    expect played.exit_code == 0 and played.stderr == ""
    expect played.stdout.contains("Turn 1: split a1 b2.")
      and played.stdout.ends_with("Goodbye.\n\n")
    expect not played.stdout.contains("Turn 2")
  })
}

test "a script goes on past a bad line, and exits with 1" with scenarios {
  with_game(() => {
    played = run_command("", input: "free a1\nsign z9\nundo\nsign a1")
    expect played.exit_code == 1 and played.stdout.contains("Turn 1: sign a1.")
    expect played.stderr
      == "line 2: z9 isn't a square. They run from a1 to h8.\nline 3: There's nothing to undo.\n"
  })
}

test "a seed makes the looks repeat" with scenarios {
  with_game(() => {
    input = "free a1\nsplit a1 b2\n" + "look a1\nundo\n".repeat(40)
    expect run_command("--seed 1", input: input) == run_command("--seed 1", input: input)
    expect run_command("--seed 1", input: input) != run_command("--seed 2", input: input)
  })
}

test "a terminal gets a prompt, and a slip there isn't an error" with scenarios {
  with_game(() => {
    game = start_command("", has_terminal: true)
    expect becomes_true(1s, () => game.terminal_output().ends_with("> "))
    game.type_text("jump\r")
    expect becomes_true(1s, () => game.terminal_output().contains("That isn't a command."))
    game.type_text("quit\r")
    expect game.wait_for_exit(1s) == 0
  })
}

test "a program that waits for each answer gets it before the next line is read" with scenarios {
  with_game(() => {
    game = start_command("")
    game.type_text("free a1\nsign a1\nsig")
    expect becomes_true(1s, () => game.stdout().contains("Turn 1: sign a1."))
    game.type_text("n a1\nquit\n")
    expect game.wait_for_exit(1s) == 0 and game.stdout().contains("Turn 2: sign a1.")
  })
}
