// boards [--seed N]
//
// Reads a command from each line of standard input, and prints the answer.
import cli
import io
import ./commands
import ./session { Session }

const welcome = "A Game of Interfering Boards. Type a move or its number, or help."

// A game of interfering boards. Type help in the game for its rules.
data Options {
  seed: Int?,  // make looks come out the same way each time
}

Options is cli.Cli { seed as "--seed N" }

// Answers are gathered into fewer writes while a script's next line is already in hand.
type Output { unsent: List<u8> = [] }

const most_unsent = 1 << 14

fn Output.add(edit self, piece: [u8]) {
  if @unsent.size + piece.size > most_unsent { @flush() }
  if piece.size > most_unsent { io.write_stdout(piece) } else { @unsent.extend(piece) }
}

fn Output.flush(edit self) {
  if @unsent.size > 0 { io.write_stdout(@unsent) }
  @unsent.clear()
}

// With this many boards a turn is slow and may use up the memory, so no answer is held back.
const slow_board_count = 1 << 20

// Returns how many lines were refused. The game goes on after each.
fn converse(edit session: Session, is_typed: Bool) -> Int {
  var input = io.stdin(), output = Output {}
  var line_number = 0, refusals = 0, has_quit = false
  output.add("{welcome}\n\n{session.overview()}\n\n")
  while not has_quit {
    if is_typed { output.add("> ") }
    if is_typed or not input.buffered().has('\n') or session.board_count() >= slow_board_count {
      output.flush()
    }

    line = input.read_line() else {
      if is_typed { output.add("\n") }  // Ctrl-D leaves the cursor after the prompt.
      break
    }

    line_number += 1
    {
      command = commands.parse(line.utf8_lossy()) else continue
      has_quit = command is :quit
      if command is :compare { output.flush() }  // It may be as slow, however few boards she has.
      session.answer(command, piece => output.add(piece))
      output.add("\n\n")
    } catch refusal {
      if refusal is io.Error(lost) { fail lost }
      output.flush()
      io.print_error(if is_typed { "{refusal}" } else { "line {line_number}: {refusal}" })
      refusals += 1
    }
  }

  output.flush()
  refusals
}

fn main() -> u8 {
  options = cli.read<Options>("boards") catch e { return cli.report(e) }
  var session = Session.new(options.seed else Random.below(Int.max_value()))
  is_typed = Terminal.is_terminal(:input)
  refusals = converse(edit session, is_typed) catch e { return io.report(2, "boards: {e}") }

  // A slip at the keyboard is part of playing, but one in a script is an error.
  if refusals > 0 and not is_typed { 1 } else { 0 }
}
