// These tests run the real main on a simulated machine.
import server/scenarios { becomes_true, run_command, start_command }

fn with_game(scene: fn()) { scenarios.run(main, autostart: false, scene) }

test "a script is played to its end, or to quit" with scenarios {
  with_game(() => {
    played = run_command("", input: "free a1\n\n# a comment\nsplit a1 b2\nquit\nsign a1\n")
    expect played.exit_code == 0 and played.stderr == ""
    expect played.stdout.contains("Turn 1: split a1 b2.")
      and played.stdout.ends_with("Goodbye.\n\n")
    expect not played.stdout.contains("Turn 2")
  })
}

test "a script goes on past a bad line, and exits with 1" with scenarios {
  with_game(() => {
    played = run_command("", input: "free a1\nsign z9\nundo\nsign a1")
    expect played.exit_code == 1 and played.stdout.contains("Turn 1: sign a1.")
    expect played.stderr
      == "line 2: z9 isn't a square. They run from a1 to h8.\nline 3: There's nothing to undo.\n"
  })
}

test "each bad move is told what's wrong with it, and takes no turn" with scenarios {
  with_game(() => {
    slips = "split a1 b2 if a2\nsplit a1 c1\nswap a1\nsign a1 if\nswap a1 a1\n1\n"
    played = run_command("", input: "free a1\n{slips}split b1 a2\n")
    expect played.stderr == """
      line 2: A move can't depend on one of its own squares.
      line 3: split takes four squares, or opposite corners of a rectangle, as in: split a1 b2
      line 4: swap takes two squares, as in: swap a1 b1
      line 5: if needs a square, as in: sign a1 if c1
      line 6: a1 is named twice.
      line 7: Moves only have numbers in a puzzle. Write it out, as in: split a1 b2

      """
    expect played.exit_code == 1
    expect played.stdout == run_command("", input: "free a1\nsplit a1 b2\n").stdout
  })
}

test "a puzzle says why it refuses a line, and takes its moves however they're written"
    with scenarios {
  with_game(() => {
    input = "puzzle 3\nundo\ngoal a1\npuzzle 8\nswap d2 d1 if b1\nundo\nundo\nshow\n"
    played = run_command("", input: input)
    expect played.stderr == """
      line 2: There's nothing to undo.
      line 3: A puzzle's goal can't be changed. For your own, begin as in: free a1
      line 4: There's no such puzzle. Type puzzles to list them.
      line 7: There's nothing to undo.

      """
    expect played.exit_code == 1
    expect played.stdout == run_command("", input: "puzzle 3\n4\nundo\npuzzle 3\n").stdout
  })
}

test "help is printed whole, and nothing after quit is played" with scenarios {
  with_game(() => {
    played = run_command("", input: "help\n\n# only a comment\nFREE B2 # a token\nquit\nsign b2\n")
    expect played.exit_code == 0
    expect played.stdout == run_command("", input: "").stdout + "{commands.help}\n\n" + """
      Free play.
      Odds
        2      .   100%
        1      .      .
               a      b
      1 board, scale 1
        +1          |++++++++  100%  b2

      Goodbye.


      """
  })
}

test "a bad option exits with 2, before the game begins" with scenarios {
  with_game(() => {
    played = run_command("--seed x", input: "")
    expect played.exit_code == 2 and played.stdout == "" and played.stderr.contains("--seed")
  })
}

test "a seed makes the looks repeat" with scenarios {
  with_game(() => {
    input = "free a1\nsplit a1 b2\n" + "look a1\nundo\n".repeat(40)
    expect run_command("--seed 1", input: input) == run_command("--seed 1", input: input)
    expect run_command("--seed 1", input: input) != run_command("--seed 2", input: input)
  })
}

test "a terminal gets a prompt, and a slip there isn't an error" with scenarios {
  with_game(() => {
    game = start_command("", has_terminal: true)
    expect becomes_true(1s, () => game.terminal_output().ends_with("> "))
    game.type_text("jump\r")
    expect becomes_true(1s, () => game.terminal_output().contains("That isn't a command."))
    game.type_text("quit\r")
    expect game.wait_for_exit(1s) == 0
  })
}

test "a program that waits for each answer gets it before the next line is read" with scenarios {
  with_game(() => {
    game = start_command("")
    game.type_text("free a1\nsign a1\nsig")
    expect becomes_true(1s, () => game.stdout().contains("Turn 1: sign a1."))
    game.type_text("n a1\nquit\n")
    expect game.wait_for_exit(1s) == 0 and game.stdout().contains("Turn 2: sign a1.")
  })
}

test "a command with a word too many is refused by its name, and the game goes on" with scenarios {
  with_game(() => {
    start = "free a1\nsplit a1 b2\n"
    played = run_command("", input: "{start}undo 3\nshow a1\nboards\nundo # just one\n")
    expect played.stderr == """
      line 3: undo takes nothing after it, so type just: undo
      line 4: show takes nothing after it, so type just: show

      """
    expect played.exit_code == 1
    expect played.stdout == run_command("", input: "{start}boards\nundo\n").stdout
  })
}

test "every command that takes nothing says so, and other words aren't commands" with scenarios {
  with_game(() => {
    start = "free a1\nsplit a1 b2\n"
    slips = "restart now\nnext 2\npuzzles 2\nboards 4\ncompare a1 b2\nhelp me\nQUIT Now\n1 2\nxyz\n"
    played = run_command("", input: "{start}{slips}show\n")
    expect played.stderr == """
      line 3: restart takes nothing after it, so type just: restart
      line 4: next takes nothing after it, so type just: next
      line 5: puzzles takes nothing after it, so type just: puzzles
      line 6: boards takes nothing after it, so type just: boards
      line 7: compare takes nothing after it, so type just: compare
      line 8: help takes nothing after it, so type just: help
      line 9: quit takes nothing after it, so type just: quit
      line 10: That isn't a command. Type help to list them.
      line 11: That isn't a command. Type help to list them.

      """
    expect played.exit_code == 1
    expect played.stdout == run_command("", input: "{start}show\n").stdout
  })
}
