// boards [--seed N]
//
// Reads a command from each line of standard input, and prints the answer.
import cli
import io
import ./commands
import ./session { Session }

const welcome = "A Game of Interfering Boards. Type a move or its number, or help."

// A game of interfering boards. Type help in the game for its rules.
data Options {
  seed: Int?,  // make looks come out the same way each time
}

Options is cli.Cli { seed as "--seed N" }

// Returns how many lines were refused. The game goes on after each.
fn converse(edit session: Session, is_typed: Bool) -> Int {
  var input = io.stdin(), line_number = 0, refusals = 0, has_quit = false
  io.write_stdout("{welcome}\n\n{session.introduction()}\n\n")
  while not has_quit {
    if is_typed { io.write_stdout("> ") }
    line = input.read_line() else {
      if is_typed { io.write_stdout("\n") }  // Ctrl-D leaves the cursor after the prompt.
      break
    }

    line_number += 1
    {
      command = commands.parse(line.utf8_lossy()) else continue
      has_quit = command is :quit
      session.answer(command, piece => io.write_stdout(piece))
      io.write_stdout("\n\n")
    } catch refusal {
      if refusal is io.Error(lost) { fail lost }
      io.print_error(if is_typed { "{refusal}" } else { "line {line_number}: {refusal}" })
      refusals += 1
    }
  }

  refusals
}

fn main() -> u8 {
  options = cli.read<Options>("boards") catch e { return cli.report(e) }
  var session = Session.new(options.seed else Random.below(Int.max_value()))
  is_typed = Terminal.is_terminal(:input)
  refusals = converse(edit session, is_typed) catch e { return io.report(2, "boards: {e}") }

  // A slip at the keyboard is part of playing, but one in a script is an error.
  if refusals > 0 and not is_typed { 1 } else { 0 }
}
