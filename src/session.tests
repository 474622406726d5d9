import ./state

// Runs commands that are written with commas between them, and returns the last answer.
fn Session.run(edit self, script: Str) -> Text {
  var answer = ""
  for line in script.split(',') {
    answer = @answer(commands.parse(line) else panic("a blank line"))
  }

  answer
}

fn answer_to(script: Str) -> Text {
  var session = Session.new(1)
  session.run(script)
}

test "a move shows the odds, the boards and the goal" {
  expect answer_to("free a1, goal b2, split a1 b2, sign a1, sign b2, split a1 b2") == """
    Turn 4: split a1 b2. 3 boards canceled: a1, b1, a2.
    Odds                    If that split had been a die roll
      2      .   100%         2    25%    25%
      1      .      .         1    25%    25%
             a      b                a      b
    1 board, scale 1
      +1          |++++++++  100%  b2
    Goal: a token on b2. It's certain!
    """
}

test "a goal that's only likely shows its chance" {
  expect answer_to("free a1, split a1 b2, goal not b2") == "Goal: nothing on b2. Its chance is 75%."
}

test "a look says what was seen, and can be undone" {
  expect answer_to("free a1, look a1")
    .starts_with("Turn 1: look a1. There's a token (a chance of 100%).")
  expect answer_to("free a1, look b1")
    .starts_with("Turn 1: look b1. It's empty (a chance of 100%).")
  expect answer_to("free a1, split a1 b2, look a1, undo, show")
    == answer_to("free a1, split a1 b2, show")
}

test "a long list of boards is only shown on request" {
  script = "free a1 c1, split a1 b2, split c1 d2"
  expect answer_to(script).ends_with("16 boards, scale 16. Type boards to list them.")
  expect answer_to("{script}, boards").lines().size == 17
}

test "a move that overflows is refused, and play goes on" {
  var session = Session.new(1)
  _ = session.run("free a1" + ", split a1 b2, split b2 c3".repeat(30))
  before = session.run("show")
  expect before.contains("scale {i128(1) << 120}")
  expect session.run("split a1 b2") fails state.Overflow {}
  expect session.run("show") == before
  expect session.run("undo, ".repeat(60) + "boards").starts_with("1 board, scale 1\n")
}
