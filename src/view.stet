// Draws odds, boards and histories as plain text.
import big { Integer }
import unicode
import ./board { Board, side }
import ./comparison { Comparison, Row, Tally }
import ./game { Turn }
import ./goals { Goal }
import ./histories { Explanation, History, Verdict }
import ./moves { Move }
import ./odds { Chance, Odds }
import ./state { State }

const cell_width = 7
const table_cell_width = 8
const screen_width = 80

// Draws the odds on the smallest rectangle from a1 that covers `area`. If a die would have given
// other odds, they're drawn too.
pub fn odds_grids(area: Board, actual: Odds, with_die: Odds?) -> Text {
  left = grid("Odds", area, actual)
  if with_die is not some(rolled) { return left.join("\n") }
  right = grid("If that split had been a die roll", area, rolled)
  if left[1..] == right[1..] { return left.join("\n") }
  paired(left, right)
}

// Puts two grids side by side, or one above the other if they don't fit.
fn paired(left: List<Text>, right: List<Text>) -> Text {
  indent = left[1].size + cell_width
  if right.any(line => indent + line.size > screen_width) { return (left + right).join("\n") }
  List.filled_by(left.size, row => left[row].pad_end(indent) + right[row]).join("\n")
}

fn grid(title: Str, area: Board, chances: Odds) -> List<Text> {
  var rows = 1, columns = 1
  for square in board.squares(area) {
    rows = max(rows, square / side + 1)
    columns = max(columns, square % side + 1)
  }

  var lines: List<Text> = [title]
  for row in reverse 0..rows {
    cells = List.filled_by(columns, column => {
      chance = chances.on(row * side + column)
      if chance.part == 0 { "." } else { chance.text() }
    })

    lines.push(grid_line("{row + 1}", cells))
  }

  lines.push(grid_line(" ", List.filled_by(columns, column => "{board.column_name(column)}")))
  lines
}

fn grid_line(label: Str, cells: [Text]) -> Text {
  "  {label}{cells.map(cell => cell.pad_start(cell_width)).join("")}"
}

pub fn comparison_report(turns: [Turn], area: Board, goal: Goal?, found: Comparison) -> Text {
  var lines: List<Text> = [
    "Repeating {counted(turns.size, "turn", "turns")} from the start:",
    paired(
      grid("Over all runs", area, found.by_rules),
      grid("If every split were a die roll", area, found.with_dice),
    ),
  ]

  if not found.own.seen.is_empty() { lines.push(outcome_table(found, has_goal: goal is not none)) }
  if goal is some(wanted) {
    by_rules = Chance { part: found.overall.at_goal.rules, whole: found.scale }
    with_dice = Chance { part: found.overall.at_goal.dice, whole: found.scale }
    lines.push("Goal: {wanted}. Its chance is {by_rules}, or {with_dice} with dice.")
  }

  lines.join("\n")
}

fn outcome_table(found: Comparison, has_goal: Bool) -> Text {
  var rows: List<(Tally, Text)> = [(found.own.tally, "{sightings(found.own)} (this game)")]
  for row in found.likeliest { rows.push((row.tally, sightings(row))) }
  if found.others is some(pooled) { rows.push((pooled, "all the others together")) }

  columns = if has_goal { 4 } else { 2 }
  headings: [Str; 4] = ["Chance", "Dice", "Goal", "Dice"]
  var lines: List<Text> = [table_line(headings[..columns], "Seen")]
  for (tally, seen) in rows {
    cells = [
      percentage(tally.all.rules, found.scale),
      percentage(tally.all.dice, found.scale),
      percentage(tally.at_goal.rules, tally.all.rules),
      percentage(tally.at_goal.dice, tally.all.dice),
    ]

    lines.push(table_line(cells[..columns], seen))
  }

  lines.join("\n")
}

fn table_line(cells: [Str], seen: Str) -> Text {
  "{cells.map(cell => cell.pad_start(table_cell_width)).join("")}  {seen}"
}

// There's no chance given something that can't happen.
fn percentage(part: i128, whole: i128) -> Str {
  if whole == 0 { "-" } else { Chance { part, whole }.label() }
}

fn sightings(row: Row) -> Text {
  row.seen
    .map(seen => "{board.square_name(seen.square)} {sighting_word(seen.saw_token)}")
    .join(", ")
}

pub fn sighting_word(saw_token: Bool) -> Str {
  if saw_token { "token" } else { "empty" }
}

pub fn board_count(state: State) -> Text {
  "{counted(state.count(), "board", "boards")}, scale {state.scale()}"
}

// Names the boards if they're all listed, and fit on a line.
pub fn cancellations(count: Int, listed: [Board]) -> Text {
  summary = "{counted(count, "board", "boards")} canceled"
  if listed.size < count { return "{summary}." }
  names = "{summary}: {listed.map(board.name).join(", ")}."
  if names.size <= screen_width { names } else { "{summary}." }
}

// Puts a sentence after a line, or on the next one if it wouldn't fit.
pub fn run_on(line: Str, sentence: Str) -> Text {
  gap = if line.size + 1 + sentence.size <= screen_width { " " } else { "\n" }
  "{line}{gap}{sentence}"
}

// Numbers the moves from 1, on as few lines as they fit.
pub fn move_menu(allowed: [Move]) -> Text {
  var lines = List<Text>(), line = "Moves:"
  for at, move in allowed {
    item = "  [{at + 1}] {move}"
    if line.size + item.size > screen_width { lines.push(replace(edit line, "      ")) }
    line.add(item)
  }

  (lines + [line]).join("\n")
}

pub fn verdict(turns: [Turn], target: Board, found: Verdict) -> Text {
  name = board.name(target)
  match found {
    :present(explanation) => {
      weight = explanation.total.div_rounded(explanation.factor, :down) else panic("no factor is 0")
      terms = if explanation.factor.to_int() == 1 {
        ""
      } else {
        ", or {signed(weight)} in lowest terms"
      }

      "Histories of {name}:\n{history_list(turns, explanation)}\n"
        + "They add up to {signed(explanation.total)}{terms}."
    }
    :canceled(explanation) => "Histories of {name}, as of turn {explanation.turn_count}:\n{history_list(turns, explanation)}\n"
      + "They add up to 0, so the board canceled."
    :ruled_out(turn_number) => "The look at turn {turn_number} ruled out {name}."
    :swapped(turn_number, became) =>
      "The swap at turn {turn_number} turned {name} into {board.name(became)}."
    :absent => "No history that's left ends with tokens on just {name}."
  }
}

fn history_list(turns: [Turn], explanation: Explanation) -> Text {
  var rows: List<List<Text>> =
    explanation.listed.map(history => ["", signed(history.weight), story(turns, history)])
  if explanation.others is some(sum) { rows.push(["", signed(sum), "all the others together"]) }
  unicode.format_table(rows, [:left, :right]).trim_end()
}

// Tells what the moves did to this history's tokens, and marks each change of its weight.
fn story(turns: [Turn], history: History) -> Text {
  var events = List<Text>()
  for at in 0..history.boards.size - 1 {
    :moved(move) = turns[at].action else continue
    if not move.acts_on(history.boards[at]) {
      if move.kind == :split { events.push("not split (x2)") }
      continue
    }

    from = board.name(history.boards[at] & move.squares)
    to = board.name(history.boards[at + 1] & move.squares)
    events.push(match move.kind {
      :sign => "sign {from} (-)"
      :split if from == to => "{from} stays (-)"
      :split | :swap => "{from} to {to}"
    })
  }

  if events.is_empty() { "as it started" } else { events.join(", ") }
}

fn signed(number: Integer) -> Text {
  if number.sign() > 0 { "+{number}" } else { "{number}" }
}

pub fn counted(count: Int, one: Str, many: Str) -> Text {
  "{count.with_commas()} {if count == 1 { one } else { many }}"
}
