// A chosen look sees what was named, or is refused. Once it's made it counts as an ordinary one,
// and it draws nothing at random.
import ./board
import ./game { CannotSee, Look }
import ./odds { Chance }
import ./plain
import ./samples {
  ArenaIndex, GameSeed, Step, arena, board_of, contents, nine_tokens, split_blocks, start_of,
}
import ./scripts { answer_to, answers, answers_or_refusals, play }
import ./session { Session }

expect answer_to("help").contains("\n  look a1 token   ")

test "a chosen look sees what was named, and reports the chance of that" {
  expect answer_to("free a1, goal a1, split a1 b2, look b1 token") == """
    Turn 2: look b1 token. There's a token (a chance of 25%).
    Odds
      2      .      .
      1      .   100%
             a      b
    1 board, scale 1
      +1          |++++++++  100%  b1
    Goal: a token on a1. Its chance is 0%.
    """
  expect answer_to("free a1, goal a1, split a1 b2, LOOK B1 Empty") == """
    Turn 2: look b1 empty. It's empty (a chance of 75%).
    Odds
      2  33.3%  33.3%
      1  33.3%      .
             a      b
    3 boards, scale 3
      -1     -----|          33.3%  a1
      +1          |+++++     33.3%  a2
      +1          |+++++     33.3%  b2
    Goal: a token on a1. Its chance is 33.3%.
    """
}

test "a chosen look that no board agrees with is refused, and changes nothing" {
  (line, message) = each(
    ("look h8 token", "No board has a token on h8, so a look can't see one."),
    ("look b1 token", "No board has a token on b1, so a look can't see one."),  // It canceled.
    ("look a1 empty", "Every board has a token on a1, so a look can't find it empty."),
  )
  var session = Session.new(1)
  before = play(edit session, "free a1, split a1 b2, split a1 b2, show")
  expect play(edit session, line) fails CannotSee(refusal) and "{refusal}" == message
  expect play(edit session, "show") == before
  expect play(edit session, "undo").starts_with("Turn 2 is undone.")
}

test "a chosen look follows the plain rules, or is refused if no board agrees" (seed: GameSeed) {
  before = seed.game()
  boards = before.state.list_for_checks()
  for square in arena {
    for has_token in [true, false] {
      var played = copy before
      kept = plain.agreeing(boards, square, has_token)
      if kept.is_empty() {
        expect played.see(square, has_token) fails CannotSee(_)
      } else {
        played.see(square, has_token)
        chance = Chance { part: plain.squared_total(kept), whole: plain.squared_total(boards) }
        expect played.turns.last()?.action == :looked(Look { square, saw_token: has_token, chance })
        expected = plain.after_look(boards, square, has_token)
        expect played.state.list_for_checks() == expected
        expect played.state.scale() == plain.squared_total(expected)
        played.undo()
      }

      expect contents(played.state) == contents(before.state) and played.turns == before.turns
    }
  }
}

test "why and compare follow the outcome that was chosen" {
  script = "free a1, goal a1, split a1 b2, look b1 token"
  expect answer_to("{script}, why a1") == "The look at turn 2 ruled out a1."
  expect answer_to("{script}, split a1 b2, compare") == """
    Repeating 3 turns from the start:
    Over all runs           If every split were a die roll
      2  12.5%  12.5%         2    25%    25%
      1  62.5%  12.5%         1    25%    25%
             a      b                a      b
      Chance    Dice    Goal    Dice  Seen
         25%     25%     25%     25%  b1 token (this game)
         75%     75%     75%     25%  b1 empty
    Goal: a token on a1. Its chance is 62.5%, or 25% with dice.
    """
  expect answer_to("{script}, split a1 b2, undo, undo, look b1 empty, split a1 b2, compare") == """
    Repeating 3 turns from the start:
    Over all runs           If every split were a die roll
      2  12.5%  12.5%         2    25%    25%
      1  62.5%  12.5%         1    25%    25%
             a      b                a      b
      Chance    Dice    Goal    Dice  Seen
         75%     75%     75%     25%  b1 empty (this game)
         25%     25%     25%     25%  b1 token
    Goal: a token on a1. Its chance is 62.5%, or 25% with dice.
    """
}

test "a chosen look keeps a puzzle unsolved, unless it was certain" {
  expect answer_to("look a1 token").ends_with(
    "It's certain!\nBut that look might have gone the other way. Restart, and leave nothing to luck."
  )
  expect answer_to("look a1 token, undo, 1, look b2 empty").contains("Solved in 2 turns (par 1).")
}

test "a puzzle's witness can be made to say either" {
  script = "puzzle 3, 1, look d2 token"
  expect answer_to(script).starts_with("Turn 4: look d2 token. There's a token (a chance of 25%).")
  expect answer_to("{script}, why b2 d1") == "The look at turn 4 ruled out d1 b2."
  expect answer_to("{script}, undo, look d2 empty, compare") == """
    Repeating 4 turns from the start:
    Over all runs                         If every split were a die roll
      2  12.5%  12.5%      .    25%         2    25%    25%      .    25%
      1  62.5%  12.5%      .    75%         1    25%    25%      .    75%
             a      b      c      d                a      b      c      d
      Chance    Dice    Goal    Dice  Seen
         75%     75%    8.3%     25%  d2 empty (this game)
         25%     25%     25%     25%  d2 token
    Goal: a token on b2. Its chance is 12.5%, or 25% with dice.
    """
}

test "an outcome that only dice allow can't be chosen, though compare lists it" {
  script = "free a1, split a1 b2, split a1 b2"
  expect answer_to("{script}, look b1, compare").ends_with("\n      0%     25%  b1 token")
  expect answers_or_refusals(
    "{script}, look b1, compare, undo, look b1 token, look a1 empty, show"
  )[6..]
    == [
      "No board has a token on b1, so a look can't see one.",
      "Every board has a token on a1, so a look can't find it empty.",
      answer_to("{script}, show"),
    ]
}

test "a look can divide the weights by an odd factor, which why and undo put back" {
  script = "free a1, split a1 b2, split b2 c3, sign b2, split a1 b2, look h1 empty"
  found = answers(
    "{script}, look a1 token, why a1, why b1, swap a1 b1, why b1, undo, undo, undo, undo, why b2"
  )[5..]
  expect found[1].starts_with("Turn 6: look a1 token. There's a token (a chance of 76.6%).")
  expect found[1].contains("\n1 board, scale 1\n")
  expect found[2] == """
    Histories of a1:
      +2  a1 stays (-), not split (x2), a1 stays (-)
      +2  a1 to b1, not split (x2), b1 to a1
      +2  a1 to a2, not split (x2), a2 to a1
      +1  a1 to b2, b2 stays (-), sign b2 (-), b2 to a1
    They add up to +7, or +1 in lowest terms.
    """
  expect found[3] == "The look at turn 6 ruled out b1."
  expect found[5].ends_with("b2 to a1, a1 to b1\nThey add up to +7, or +1 in lowest terms.")
  expect found[7].lines()[1..] == found[0].lines()[1..]
  expect found[10] == """
    Histories of b2:
      +1  a1 to b2, b2 stays (-), sign b2 (-)
    They add up to +1.
    """
}

test "a faint sighting can be chosen" {
  spread = "free a1, split a1 b2, split b2 c3, split c3 d4, split d4 e5, split e5 f6, split f6 g7, split g7 h8"
  found =
    answers("{spread}, look h8 token, why h8, undo, look h8 empty, look b1 token, why b1")[8..]
  expect found[0].starts_with("Turn 8: look h8 token. There's a token (a chance of <0.1%).")
  expect found[0].contains("\n1 board, scale 1\n") and found[1].ends_with("They add up to +1.")
  expect found[3].starts_with("Turn 8: look h8 empty. It's empty (a chance of >99.9%).")
  expect found[3].contains("\n21 boards, scale 16383.")
  expect found[4].starts_with("Turn 9: look b1 token. There's a token (a chance of 25%).")
  expect found[5].ends_with("They add up to +64, or +1 in lowest terms.")
}

// A second token moves on for as long as every split has left the first on b2.
test "so can one that would never come up, at the largest scale" {
  trail = board.squares(~board_of("a1 b1 a2 b2")).map(board.square_name)
  var script = "free b2 c1"
  for at in 0..trail.size - 1 {
    script.add(", split a1 b2 if {trail[at]}, swap {trail[at]} {trail[at + 1]} if b2")
  }

  found = answers(
    "{script}, split a1 b2 if h8, show, look h8 token, look a1 token, why a1 h8, compare, undo, undo, show"
  )[120..]
  expect found[0].contains("scale {i128(1) << 120}.")
  expect found[1].starts_with("Turn 120: look h8 token. There's a token (a chance of <0.1%).")
  expect found[1].contains("\n4 boards, scale 4\n") and found[2].contains("\n1 board, scale 1\n")
  expect found[3].ends_with("They add up to -1.")
  expect found[4].contains("\n   <0.1%   <0.1%  h8 token, a1 token (this game)\n")
  expect found[7] == found[0]
}

test "a game of 262,144 boards can be narrowed down by choice" {
  found = answers(
    "free {nine_tokens}, goal b2 f6, {split_blocks(nine_tokens)}, "
      + "swap c1 d2 if b2, look b2 token, look e5 empty, look f6 token, compare, undo"
  )[12..]
  expect found[0].contains("(a chance of 25%).")
    and found[0].contains("65,536 boards, scale 65536.")
  expect found[1].contains("(a chance of 75%).")
    and found[1].contains("49,152 boards, scale 49152.")
  expect found[2].contains("(a chance of 33.3%).") and found[2].ends_with("It's certain!")
  expect found[3].lines().last_items(6) == [
    "   37.5%   37.5%      0%      0%  b2 empty, e5 empty, f6 empty",
    "   18.8%   18.8%      0%      0%  b2 empty, e5 token, f6 empty",
    "   18.8%   18.8%      0%      0%  b2 empty, e5 empty, f6 token",
    "   12.5%   12.5%      0%      0%  b2 token, e5 empty, f6 empty",
    "    6.3%    6.3%      0%      0%  b2 token, e5 token, f6 empty",
    "Goal: tokens on b2 f6. Its chance is 6.3%, or 6.3% with dice.",
  ]
  expect found[4].lines()[1..] == found[1].lines()[1..]
}

test "a seed's looks are the same after chosen ones that were undone" {
  six_looks = ", look a1, undo".repeat(6)
  script = "free a1, split a1 b2, look b1 token, undo{six_looks}, look a2 empty, look a2 empty, undo, undo{six_looks}"
  seen = answers(script, seed: 4)
    .filter(answer => answer.starts_with("Turn 2: look a1. "))
    .map(answer => Int(answer.contains("There's a token")))
  expect seen == [1, 0, 0, 1, 0, 0, 0, 1, 0, 0, 0, 0]
}

fn lines_of(tokens: u8, steps: [Step]) -> List<Text> {
  var lines: List<Text> = ["free c1 {board.name(start_of(tokens))}", "goal a1"]
  for step in steps.first_items(12) {
    lines.push(match step {
      :move(seed) => "{seed.move()}"
      :look(index) => "look {board.square_name(arena[index])}"
      :undo => "undo"
    })
  }

  lines
}

test "choosing what each look saw changes no answer, but for that word" (
  tokens: u8,
  steps: List<Step>,
  seed: u8,
) {
  var lines =
    lines_of(tokens, steps) + ["boards", "why c1 {board.name(start_of(tokens))}", "compare"]
  var expected = answers_or_refusals(lines.join(","), seed)
  for at in 0..lines.size {
    if not lines[at].starts_with("look") { continue }
    chosen =
      "{lines[at]} {if expected[at].contains("There's a token") { "token" } else { "empty" }}"
    expected[at] = expected[at].replace(lines[at], chosen)
    lines[at] = chosen
  }

  expect answers_or_refusals(lines.join(","), seed: Int(seed) + 1) == expected
}

test "no chosen look draws, whether it's undone or refused" (
  tokens: u8,
  steps: List<Step>,
  index: ArenaIndex,
  seed: u8,
) {
  script = lines_of(tokens, steps).join(",")
  look = "look {board.square_name(arena[index])} {each("token", "empty")}"
  tried = if answers_or_refusals("{script}, {look}", seed).last()?.starts_with("Turn") == true {
    "{look}, undo"
  } else {
    look
  }

  later = "free a1, split a1 b2" + ", look a1, undo".repeat(16)
  expect answers_or_refusals("{script}, {tried}, {later}", seed).last_items(32)
    == answers_or_refusals("{script}, {later}", seed).last_items(32)
}
