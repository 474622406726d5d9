// Answers the player's commands. This uses no ports: it takes a command, and returns text.
import random
import ./board { Board, Square }
import ./commands { Command }
import ./game { Game }
import ./goals { Goal }
import ./histories
import ./moves { Move }
import ./odds { Odds }
import ./view

const max_boards_shown = 12
const max_histories_shown = 16

pub table Refusal | message: Str {
  nothing_to_undo | "There's nothing to undo."
}

pub Refusal is Shown {
  fn text(self) -> Text { @message }
}

// The area is every square that has come into play, and so has to be drawn.
pub type Session { game: Game, goal: Goal?, area: Board, rng: random.Rng }

pub fn Session.new(seed: Int) -> Session {
  Session { game: Game.new(1), goal: none, area: 1, rng: random.new(seed) }
}

// A command that's refused changes nothing.
pub fn Session.answer(edit self, command: Command) -> Text {
  match command {
    :move(move) => @play(move)
    :look(square) => @look(square)
    :undo => @undo()
    :show => @screen()
    :boards => "{view.board_count(@game.state)}\n{view.board_list(@game.state)}"
    :why(target) =>
      view.verdict(@game.turns, target, histories.explain(@game, target, max_histories_shown))
    :free(start) => @play_freely(start)
    :goal(goal) => @set_goal(goal)
    :help => commands.help
    :quit => "Goodbye."
  }
}

fn Session.play_freely(edit self, start: Board) -> Text {
  @game = Game.new(start)
  @goal = none
  @area = start
  "Free play.\n{@screen()}"
}

fn Session.set_goal(edit self, goal: Goal) -> Text {
  @goal = goal
  @area |= goal.tokens | goal.empty
  @goal_line(goal)
}

fn Session.play(edit self, move: Move) -> Text {
  with_die: Odds? = if move.kind == :split { odds.with_die(@game.state, move) } else { none }
  canceled = @game.play(move)
  @area |= move.squares | move.condition

  var report = "Turn {@game.turns.size}: {move}."
  if canceled.size > 0 { report.add(" {view.cancellations(canceled)}") }
  "{report}\n{@screen(with_die)}"
}

fn Session.look(edit self, square: Square) -> Text {
  _ = @game.look(square, edit @rng)
  @area |= board.only(square)

  :looked(look) = @game.turns[@game.turns.size - 1].action else panic("the look was recorded")
  seen = if look.saw_token { "There's a token" } else { "It's empty" }
  "Turn {@game.turns.size}: look {board.square_name(square)}. {seen} (a chance of {look.chance}).\n"
    + @screen()
}

fn Session.undo(edit self) -> Text {
  if @game.turns.is_empty() { fail Refusal.nothing_to_undo }
  @game.undo()
  "Turn {@game.turns.size + 1} is undone.\n{@screen()}"
}

fn Session.screen(self, with_die: Odds? = none) -> Text {
  state = @game.state
  var parts: List<Text> = [view.odds_grids(@area, odds.of_squares(state), with_die)]
  if state.branches.size <= max_boards_shown {
    parts.push("{view.board_count(state)}\n{view.board_list(state)}")
  } else {
    parts.push("{view.board_count(state)}. Type boards to list them.")
  }

  if @goal is some(goal) { parts.push(@goal_line(goal)) }
  parts.join("\n")
}

fn Session.goal_line(self, goal: Goal) -> Text {
  if goal.is_certain(@game.state) { return "Goal: {goal}. It's certain!" }
  chance = odds.of_boards(@game.state, position => goal.is_met_by(position))
  "Goal: {goal}. Its chance is {chance}."
}
