// Plays scripts for the other tests. A script is some commands with commas between them.
//
// A refused command fails, unless the function has "refusal" in its name.
import ./commands
import ./session { Session }

// Plays on in this session, and returns the last answer.
pub fn play(edit session: Session, script: Str) -> Text {
  var answer = List<u8>()
  for line in script.split(',') {
    answer.clear()
    command = commands.parse(line) else panic("a blank line")
    session.answer(command, piece => answer.extend(piece))
  }

  answer.into_text() else panic("it's text")
}

// The last answer, in a new session.
pub fn answer_to(script: Str, seed: Int = 1) -> Text {
  var session = Session.new(seed)
  play(edit session, script)
}

// Every answer, in a new session.
pub fn answers(script: Str, seed: Int = 1) -> List<Text> {
  var session = Session.new(seed)
  script.split(',').map(line => play(edit session, line))
}

// The same, but a refused command gives its message, and the script goes on.
pub fn answers_or_refusals(script: Str, seed: Int = 1) -> List<Text> {
  var session = Session.new(seed)
  script.split(',').map(line => play(edit session, line) catch refusal { "{refusal}" })
}

// The line is refused with this message, and `show` says what it did before.
pub fn expect_refusal(edit session: Session, line: Str, message: Str) {
  before = play(edit session, "show")
  expect play(edit session, line) fails refusal and "{refusal}" == message
  expect play(edit session, "show") == before
}
