// What `why` prints. histories.tests checks the histories that it's given.
import random
import ./board { Board }
import ./branches { Branch }
import ./game { Game }
import ./histories
import ./past { Past }
import ./plain
import ./puzzles
import ./samples { Step, board_of, game_after, nine_tokens, split_blocks, start_of }
import ./scripts { answer_to, answers }
import ./trials { Trial }
import ./view

// Starts with a token on a1, and takes a limit of its own on the histories that are listed.
fn why(script: Str, target: Str, max_listed: Int) -> Text {
  var played = game_after("a1", script)
  found = histories.explain(edit played, board_of(target), max_listed)
  view.verdict(played.turns, board_of(target), found)
}

test "histories that cancel are told one by one" {
  expect why("split a1 b2, split a1 b2", "b2", 9) == """
    Histories of b2, as of turn 2:
      -1  a1 stays (-), a1 to b2
      +1  a1 to b1, b1 to b2
      +1  a1 to a2, a2 to b2
      -1  a1 to b2, b2 stays (-)
    They add up to 0, so the board canceled.
    """
}

test "histories that aren't listed are added up" {
  expect why("sign a1, split a1 b2, split c3 d4, split a1 b2, swap a1 c1", "c1", 1) == """
    Histories of c1:
      -2  sign a1 (-), a1 stays (-), not split (x2), a1 stays (-), a1 to c1
      -6  all the others together
    They add up to -8, or -1 in lowest terms.
    """
}

test "histories add up to the weight at the largest scale" {
  answer = answer_to("free a1" + ", split a1 b2, split b2 c3".repeat(30) + ", why a1")
  expect answer.lines().last_items(2)
    == ["  +1112272449232976826  all the others together", "They add up to +1112272455943863226."]
}

fn no_history(name: Str) -> Text { "No history that's left ends with tokens on just {name}." }

test "a swap is named if it's the latest turn that removed the board, until it's undone" {
  canceled = "free a1, split a1 b2, split a1 b2"
  expect answer_to("{canceled}, swap a1 b2, why a1") == "The swap at turn 3 turned a1 into b2."

  moved = "{canceled}, swap a1 b2, swap a1 b2"
  expect answer_to("{moved}, why b2") == "The swap at turn 4 turned b2 into a1."
  expect answer_to("{moved}, why b1") == answer_to("{canceled}, why b1")
  expect answer_to("{moved}, why c3") == no_history("c3")
  expect answer_to("{moved}, undo, undo, why b2") == answer_to("{canceled}, why b2")
}

test "a swap in a puzzle's opening counts" {
  expect answer_to(each("puzzle 3, why b1 d1", "puzzle 3, 2, why b1 d1"))
    == "The swap at turn 2 turned b1 d1 into b1 d2."
  expect answer_to("puzzle 3, 2, 4, why b1 d2") == "The swap at turn 4 turned b1 d2 into b1 d1."
  expect answer_to("puzzle 3, 2, 4, why a1 d2") == no_history("a1 d2")
}

test "a swap says what the board became at that turn, and only if the board was there" {
  var script = "free a1, swap a1 b1"
  expect answer_to("{script}, why a1") == "The swap at turn 1 turned a1 into b1."

  script.add(", split a1 b2, look a1 empty")
  expect answer_to("{script}, why a1") == "The look at turn 3 ruled out a1."

  script.add(", swap a1 b1")
  expect answer_to("{script}, why b1") == "The swap at turn 4 turned b1 into a1."

  script.add(", swap b1 c3, swap a1 d4, look d4 empty")
  expect answers("{script}, why b1, why a1, why c3, why d4").last_items(4) == [
    "The swap at turn 4 turned b1 into a1.",
    "The swap at turn 6 turned a1 into d4.",
    no_history("c3"),
    "The look at turn 7 ruled out d4.",
  ]
}

test "a swap is found among 262,144 boards, and its line isn't wrapped" {
  script = "free {nine_tokens}, {split_blocks(nine_tokens)}, swap a1 h8 if c1, "
    + "sign h8, split e5 f6, split e5 f6, split a3 b4, split a3 b4"
  expect answer_to("{script}, why a1 c1 e1 b3 c3 e3 a5 c5 f6")
    == "The swap at turn 10 turned a1 c1 e1 b3 c3 e3 a5 c5 f6 into c1 e1 b3 c3 e3 a5 c5 f6 h8."
}

// Plays the turns forward by the plain rules. For each board that's there or was ever removed, this
// returns the line that `why` should begin with. Each turn overwrites what earlier ones said.
fn first_lines(played: Game) -> Map<Board, Text> {
  var lines = Map<Board, Text>(), now: List<Branch> = [Branch { board: played.start, weight: 1 }]
  for at, turn in played.turns {
    match turn.action {
      :looked(look) => {
        for branch in plain.agreeing(now, look.square, not look.saw_token) {
          lines[branch.board] = "The look at turn {at + 1} ruled out {board.name(branch.board)}."
        }

        now = plain.after_look(now, look.square, look.saw_token)
      }
      :moved(move) => {
        for lost in plain.canceled(now, move) {
          lines[lost] = "Histories of {board.name(lost)}, as of turn {at + 1}:"
        }

        after = plain.after(now, move)
        for branch in now {
          if move.kind != :swap or after.any(kept => kept.board == branch.board) { continue }
          became = board.name(plain.outcomes(branch.board, move)[0].0)
          lines[branch.board] =
            "The swap at turn {at + 1} turned {board.name(branch.board)} into {became}."
        }

        now = after
      }
    }
  }

  for branch in now {
    lines[branch.board] = "Histories of {board.name(branch.board)}:"
  }

  lines
}

// Asks about every board on these squares that has as many tokens as the game.
fn check_every_board(edit played: Game, area: Board) {
  var targets: List<Board> = [0]
  for square in board.squares(area) { targets += targets.map(it => it | board.only(square)) }

  expected = first_lines(played)
  for target in targets.filter(it => it.count_ones() == played.start.count_ones()) {
    found = histories.explain(edit played, target, 1)
    answer = view.verdict(played.turns, target, found)
    expect answer.lines()[0] == (expected.get(target) else no_history(board.name(target)))
  }
}

test "why names the latest turn that removed a board, and finds no history only if none did" (
  tokens: u8,
  steps: List<Step>,
) {
  var trial = Trial.new(start_of(tokens), Past.new(each(0, 1 << 20))), rng = random.new(tokens)
  for step in steps { trial.take_step(step, edit rng) }

  check_every_board(edit trial.game, start_of(0xff))
}

test "why does the same at every turn of a puzzle, counting its opening" (seed: u16) {
  puzzle = puzzles.all[each(0..puzzles.all.size)]
  var played = puzzle.new_game(), rng = random.new(seed)
  for _ in 0..10 {
    check_every_board(edit played, puzzle.area())
    played.play(puzzle.allowed[rng.below(puzzle.allowed.size)])
  }
}
