import ./plain
import ./scripts { answer_to, answers, answers_or_refusals, play }
import ./state

test "a move shows the odds, the boards and the goal" {
  expect answer_to("free a1, goal b2, split a1 b2, sign a1, sign b2, split a1 b2") == """
    Turn 4: split a1 b2. 3 boards canceled: a1, b1, a2.
    Odds                    If that split had been a die roll
      2      .   100%         2    25%    25%
      1      .      .         1    25%    25%
             a      b                a      b
    1 board, scale 1
      +1          |++++++++  100%  b2
    Goal: a token on b2. It's certain!
    """
}

test "a goal that's only likely shows its chance" {
  expect answer_to("free a1, split a1 b2, goal not b2") == "Goal: nothing on b2. Its chance is 75%."
}

test "a goal that all but one faint board meets isn't certain" {
  steps = "free a1, split a1 b2, split b2 c3, split c3 d4, split d4 e5, split e5 f6, split f6 g7"
  expect answer_to("{steps}, goal not g7") == "Goal: nothing on g7. Its chance is >99.9%."
}

test "a look says what was seen, and can be undone" {
  expect answer_to("free a1, look a1")
    .starts_with("Turn 1: look a1. There's a token (a chance of 100%).")
  expect answer_to("free a1, look b1")
    .starts_with("Turn 1: look b1. It's empty (a chance of 100%).")
  expect answer_to("free a1, split a1 b2, look a1, undo, show")
    == answer_to("free a1, split a1 b2, show")
}

test "a long list of boards is only shown on request" {
  script = "free a1 c1, split a1 b2, split c1 d2"
  expect answer_to(script).ends_with("16 boards, scale 16. Type boards to list them.")
  expect answer_to("{script}, boards").lines().size == 17
}

test "a longer list is in order, and a restart keeps the squares that came into play" {
  found = answers(
    "free a1 c1, goal b2 not d2, split a1 b2, split c1 d2, boards, split d1 c1 b3 a3 if b2, boards, restart"
  )
  expect found[5] == """
    Turn 3: split c1 d1 a3 b3 if b2. 2 boards canceled: b2 a3, b2 b3.
    Odds                                  If that split had been a die roll
      3      .      .      .      .         3   3.1%   3.1%      .      .
      2    25%    25%    25%    25%         2    25%    25%    25%    25%
      1    25%    25%    25%    25%         1    25%    25%  21.9%  21.9%
             a      b      c      d                a      b      c      d
    16 boards, scale 16. Type boards to list them.
    Goal: a token on b2 and nothing on d2. Its chance is 18.8%.
    """
  expect found[6] == """
    16 boards, scale 16
      +1          |++        6.3%  a1 c1
      -1        --|          6.3%  b1 c1
      -1        --|          6.3%  a1 d1
      +1          |++        6.3%  b1 d1
      -1        --|          6.3%  c1 a2
      +1          |++        6.3%  d1 a2
      +1          |++        6.3%  c1 b2
      -1        --|          6.3%  d1 b2
      -1        --|          6.3%  a1 c2
      +1          |++        6.3%  b1 c2
      +1          |++        6.3%  a2 c2
      +1          |++        6.3%  b2 c2
      -1        --|          6.3%  a1 d2
      +1          |++        6.3%  b1 d2
      +1          |++        6.3%  a2 d2
      +1          |++        6.3%  b2 d2
    """
  expect found[7] == """
    Free play.
    Odds
      3      .      .      .      .
      2      .      .      .      .
      1   100%      .   100%      .
             a      b      c      d
    1 board, scale 1
      +1          |++++++++  100%  a1 c1
    Goal: a token on b2 and nothing on d2. Its chance is 0%.
    """
}

test "a move that overflows is refused, and play goes on" {
  var session = Session.new(1)
  _ = play(edit session, "free a1" + ", split a1 b2, split b2 c3".repeat(30))
  before = play(edit session, "show")
  expect before.contains("scale {i128(1) << 120}")
  expect play(edit session, "split a1 b2") fails state.Overflow.weights
  expect play(edit session, "show") == before
  expect play(edit session, "undo, ".repeat(60) + "boards").starts_with("1 board, scale 1\n")
}

test "at the largest scale, a split that takes the last one back is made, and can be undone" {
  script = "free a1" + ", split a1 b2, split b2 c3".repeat(30)
  later = "split a1 b2, sign b2, swap a1 c3, undo, undo, split b2 c3, undo, show"
  found = answers_or_refusals("{script}, {later}").last_items(8)
  expect found[0] == "That would overflow the weights, so the move is refused."
  expect found[2].starts_with("Turn 62: swap a1 c3.")
  expect found[5].contains("\n7 boards, scale {i128(1) << 118}\n")
  expect found[6] == """
    Turn 61 is undone.
    Odds
      3      .   0.2%   0.2%
      2   0.1%     6%   0.2%
      1  93.1%   0.1%      .
             a      b      c
    7 boards, scale 1329227995784915872903807060280344576
      +1112272455943863226          |++++++++  93.1%  a1
        -40649048662983750         -|           0.1%  b1
        -40649048662983750         -|           0.1%  a2
       +283056845018728275          |++           6%  b2
        -53703233009925675         -|           0.2%  c2
        -53703233009925675         -|           0.2%  b3
        -53703233009925675         -|           0.2%  c3
    """
  expect found[7] == answer_to("{script}, show")
}

expect answer_to("puzzles") == """
  1. Echo (par 1)
  2. Hidden signs (par 4)
  3. The witness (par 4)
  4. Kickback (par 6)
  5. Side room (par 7)
  6. The long way (par 8)
  7. Traffic jam (par 7)
  """

fn solution_to(number: Int) -> Text {
  digits = ["1", "1251", "4231", "124341", "1243421", "13412452", "2141412"][number - 1]
  digits.char_list().map(digit => "{digit}").join(",")
}

test "the puzzles can be played through in par" {
  var session = Session.new(1)
  for at in 0..puzzles.all.size {
    answer = play(edit session, solution_to(at + 1))
    expect answer.contains("Solved in {puzzles.all[at].par} turn")
    expect answer.contains("the last puzzle") == (at == puzzles.all.size - 1)
    _ = play(edit session, "next")
  }

  expect session.mode == :puzzle(1)
}

test "the last puzzle ends with its lesson, and next goes on to the first, as it does from free play" {
  expect answer_to("puzzle 7, {solution_to(7)}") == """
    Turn 7: split b1 c2. 3 boards canceled: a1 b1, a1 c1, a1 c2.
    Odds                           If that split had been a die roll
      2      .   100%      .         2      .    25%    25%
      1   100%      .      .         1   100%    25%    25%
             a      b      c                a      b      c
    1 board, scale 1
      -1  --------|          100%  a1 b2
    Goal: tokens on a1 b2. It's certain!
    Solved in 7 turns (par 7).
    The tokens were entangled on the way: neither one had weights of its own.
    That was the last puzzle. To make your own, begin as in: free a1 c1
    """
  expect answer_to(each("puzzle 7, next", "free c3, next")) == answer_to("show")
}

test "a puzzle keeps to its own moves, goal and opening" {
  expect answer_to("split b1 a2").contains("Solved")
  expect answer_to(each("swap a1 b1", "0", "2", "-9223372036854775808")) fails Refusal.no_such_move
  expect answer_to("goal b1") fails Refusal.goal_is_fixed
  expect answer_to("undo") fails Refusal.nothing_to_undo
  expect answer_to(each("puzzle 0", "puzzle 8")) fails Refusal.no_such_puzzle
  expect answer_to("free a1, 1") fails Refusal.no_numbered_moves
}

test "a lucky look doesn't solve a puzzle" {
  var session = Session.new(1), answer = play(edit session, "look a1")
  while not answer.contains("It's certain!") { answer = play(edit session, "undo, look a1") }
  expect answer.contains("leave nothing to luck") and not answer.contains("Solved")
}

test "a restart keeps the goal" {
  expect answer_to("puzzle 3, 1, 2, restart") == answer_to("puzzle 3")
  expect answer_to("free a1, goal b2, split a1 b2, restart") == answer_to("free a1, goal b2, show")
}

test "every puzzle fits an 80-column terminal" {
  number = each(1..=puzzles.all.size)
  screens = [answer_to("help"), answer_to("puzzle {number}"), answer_to("puzzle {number}, 1, 1")]
  expect screens.all(screen => screen.lines().all(line => line.size <= 80))
}

test "any twenty moves of a puzzle fit an 80-column terminal" (seed: u16) {
  var session = Session.new(seed), rng = random.new(seed)
  number = each(1..=puzzles.all.size)
  _ = play(edit session, "puzzle {number}")
  for _ in 0..20 {
    answer = play(edit session, "{1 + rng.below(puzzles.all[number - 1].allowed.size)}")
    for line in answer.lines() { expect line.size <= 80 }
  }
}

test "canceled boards go on a line of their own if they don't fit after the move" {
  expect answer_to("puzzle 7, 2, 1, 1").lines()[..2]
    == ["Turn 3: split a1 b2.", "6 boards canceled: b1 c1, c1 a2, c1 b2, b1 c2, a2 c2, b2 c2."]
}

test "any command is answered, or is refused and changes nothing" (typed: List<Command>) {
  var session = Session.new(1)
  for command in typed {
    before = session.overview()
    session.answer(command, _ => {}) catch _ {
      expect session.overview() == before
      continue
    }
  }
}

test "a goal that ends with not is refused as a bare one is, and the goal stays" {
  var session = Session.new(1)
  before = play(edit session, "free a1, goal b2, show")
  expect play(edit session, each("goal", "goal not", "goal a1 not")) fails commands.BadCommand {
    message,
  } and message == "goal takes some squares, as in: goal b2 not c1"

  expect play(edit session, "show") == before
}

test "later turns don't make up for a lucky look" {
  var session = Session.new(4)
  expect play(edit session, "look a1").contains("It's certain!")
  for _ in 0..100 {
    answer = play(edit session, "1, 1")
    expect answer.ends_with(
      "It's certain!\nBut that look might have gone the other way. Restart, and leave nothing to luck."
    )
  }

  expect play(edit session, "undo, ".repeat(201) + "1").contains("Solved in 1 turn")
}

// Play begins at the puzzle's solution, so that its goal is often certain.
test "a puzzle is solved just when its goal is certain, and no look was in doubt" (seed: u16) {
  number = each(1..=puzzles.all.size)
  puzzle = puzzles.all[number - 1]
  var session = Session.new(seed), rng = random.new(seed)
  _ = play(edit session, "puzzle {number}, {solution_to(number)}")
  var in_doubt = List.filled(puzzle.par, false), move = 1
  for _ in 0..20 {
    before = session.game.state.list_for_checks()
    line = match rng.below(6) {
      0 if in_doubt.pop() is not none => "undo"
      1 | 2 => {
        square = rng.choice(board.squares(puzzle.area())) else panic("a puzzle has squares")
        full = before.count(branch => plain.has_token(branch.board, square))
        in_doubt.push(0 < full < before.size)
        "look {board.square_name(square)}"
      }
      choice => {
        if choice == 3 { move = 1 + rng.below(puzzle.allowed.size) }
        in_doubt.push(false)
        "{move}"
      }
    }

    answer = play(edit session, line)
    is_certain = session.game.state.list_for_checks()
      .all(branch => plain.meets(branch.board, puzzle.goal.tokens, puzzle.goal.empty))
    expect answer.contains("Solved") == (is_certain and not in_doubt.has(true))
    expect answer.contains("leave nothing to luck") == (is_certain and in_doubt.has(true))
  }
}

test "show lists the moves of a puzzle that's solved, or certain by luck" {
  (turn, ending) =
    each(("1", "Type next to go on."), ("look a1 token", "Restart, and leave nothing to luck."))
  var session = Session.new(1)
  expect play(edit session, turn).ends_with(ending)
  expect play(edit session, each("sign a1", "2")) fails Refusal.no_such_move
  expect play(edit session, "show").ends_with("{ending}\nMoves:  [1] split a1 b2")
  expect play(edit session, "undo, show") == answer_to("show")
}

test "the list of moves comes after all else that show says" {
  expect answer_to("puzzle 2, 1, 2, 5, 1, show") == """
    Puzzle 2 of 7: Hidden signs (par 4)
    A sign move negates the weight of each board with a token on its square. The
    odds don't change at all, yet the next split can tell. Steer the token to b2.

    Odds
      2      .   100%
      1      .      .
             a      b
    1 board, scale 1
      +1          |++++++++  100%  b2
    Goal: a token on b2. It's certain!
    Solved in 4 turns (par 4).
    A split finds the odd sign out. That's Grover's search, among four squares.
    Type next to go on.
    Moves:  [1] split a1 b2  [2] sign a1  [3] sign b1  [4] sign a2  [5] sign b2
    """
}

expect answer_to("free a1, goal a1, show").ends_with("Goal: a token on a1. It's certain!")

// Play begins at the puzzle's solution here too. The list is read back as a player would read it.
test "when a refusal sends her to show, it ends with every move, once" (seed: u16) {
  number = each(1..=puzzles.all.size)
  puzzle = puzzles.all[number - 1]
  var session = Session.new(seed), rng = random.new(seed)
  _ = play(edit session, "puzzle {number}, {solution_to(number)}")
  lines = ["undo", "undo", "1", "{puzzle.allowed.size}", "look a1", "look b2 token", "restart"]
  for _ in 0..12 {
    expect play(edit session, "sign h8") fails Refusal(refusal)
      and "{refusal}".contains("Type show")
    [_, menu] =
      play(edit session, "show").split_text("\nMoves:").list() else panic("there's one list")
    expect menu.words().list().join(" ")
      == List.filled_by(puzzle.allowed.size, at => "[{at + 1}] {puzzle.allowed[at]}").join(" ")
    _ = play(edit session, lines[rng.below(lines.size)]) catch _ { continue }
  }
}
