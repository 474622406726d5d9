// Answers the player's commands. This uses no ports: it takes a command, and gives back text.
import random
import ./board { Board, Square }
import ./commands { Command }
import ./comparison { Comparison }
import ./game { Game }
import ./goals { Goal }
import ./histories
import ./moves { Move }
import ./odds { Odds }
import ./puzzles { Puzzle }
import ./view

const max_boards_shown = 12
const max_histories_shown = 16
const max_outcomes_shown = 16

pub table Refusal   | message: Str {
  nothing_to_undo   | "There's nothing to undo."
  no_such_move      | "That isn't one of this puzzle's moves. Type show to see them."
  no_numbered_moves | "Moves only have numbers in a puzzle. Write it out, as in: split a1 b2"
  no_such_puzzle    | "There's no such puzzle. Type puzzles to list them."
  goal_is_fixed     | "A puzzle's goal can't be changed. For your own, begin as in: free a1"
}

pub Refusal is Shown {
  fn text(self) -> Text { @message }
}

type PuzzleNumber = Int where 1 <= it <= puzzles.all.size
type Mode = puzzle(PuzzleNumber) | free(start: Board)

// The area is every square that has come into play, and so has to be drawn.
pub type Session { mode: Mode, game: Game, goal: Goal?, area: Board, rng: random.Rng }

// Starts at the first puzzle.
pub fn Session.new(seed: Int) -> Session { Session.in_mode(:puzzle(1), random.new(seed)) }

fn Session.in_mode(mode: Mode, rng: random.Rng) -> Session {
  match mode {
    :free(start) => Session { mode, game: Game.new(start), goal: none, area: start, rng }
    :puzzle(number) => {
      puzzle = puzzles.all[number - 1]
      Session { mode, game: puzzle.new_game(), goal: puzzle.goal, area: puzzle.area(), rng }
    }
  }
}

fn Session.puzzle(self) -> Puzzle? {
  if @mode is :puzzle(number) { puzzles.all[number - 1] } else { none }
}

pub fn Session.board_count(self) -> Int { @game.state.count() }

// How many turns the player has taken, which leaves out a puzzle's opening.
fn Session.own_turns(self) -> Int { @game.turns.size - (@puzzle()?.opening.size else 0) }

// Passes the answer to `write`, in pieces. A command that's refused writes and changes nothing.
pub fn Session.answer<E>(edit self, command: Command, write: fn([u8]) fails E) {
  write(@reply(command))
  if command is :boards { @game.write_boards(write) }
}

// The answer, apart from a list of every board, which may be too long to hold.
fn Session.reply(edit self, command: Command) -> Text {
  // A command that's refused changes nothing.
  claim if fails {
    identical(self, old self)
      or identical(self, Session { ..old self, game: (old @game).settled() })
  }

  // One that is answered does to the boards just what it says.
  claim if succeeds { @obeyed(old self, command) }

  // Comparing changes nothing at all, not even what later looks will see.
  claim if command is :compare { identical(self, old self) }

  // A chosen look is refused just when no board agrees with it.
  claim if command is :look(square, some(has_token)) {
    fails == (old @game).state.rules_out(square, has_token)
  }

  // Only a look that isn't chosen draws anything at random.
  claim if command is not :look(_, none) { identical(@rng, old @rng) }

  // A move that a puzzle doesn't allow sends her to `show`, which always ends with those it does.
  claim if command is :show and (old self).puzzle() is some(puzzle) {
    succeeds and result.ends_with(view.move_menu(puzzle.allowed))
  }

  match command {
    :move(move) => @play(move)
    :pick(number) => @play(@numbered_move(number))
    :look(square, chosen) => @look(square, chosen)
    :undo => @undo()
    :restart => @restart()
    :show => @overview()
    :boards => view.board_count(@game.state)
    :why(target) => {
      found = histories.explain(edit @game, target, max_histories_shown)
      view.verdict(@game.turns, target, found)
    }
    :compare => @compare()
    :puzzles => puzzle_list()
    :puzzle(number) => @start(:puzzle(PuzzleNumber.of(number) else fail Refusal.no_such_puzzle))
    :next =>
      @start(:puzzle(if @mode is :puzzle(number) { number % puzzles.all.size + 1 } else { 1 }))
    :free(start) => @start(:free(start))
    :goal(goal) => @set_goal(goal)
    :help => commands.help
    :quit => "Goodbye."
  }
}

spec fn Session.obeyed(self, before: Session, command: Command) -> Bool {
  (now, was) = (@game.state, before.game.state)
  match command {
    :move(move) => @made(before, move)
    :pick(number) => before.puzzle() is some(puzzle) and @made(before, puzzle.allowed[number - 1])
    :look(square, chosen) => @looked(before, square, chosen)
    :undo => now.precedes(was)
    :show | :boards | :why(_) | :compare | :puzzles | :goal(_) | :help | :quit => now.is_as(was)
    :free(start) => @begins_with(start)
    :restart => if before.mode is :free(start) { @begins_with(start) }
    :puzzle(_) | :next => true  // A puzzle's opening is only tested.
  }
}

spec fn Session.made(self, before: Session, move: Move) -> Bool {
  (now, was) = (@game.state, before.game.state)
  now.follows(was, move) and now.model() == was.model().after(move)
}

// The boards that agree with what's reported keep their weights, but for a common factor. If she
// chose what to see, that's what's reported.
spec fn Session.looked(self, before: Session, square: Square, chosen: Bool?) -> Bool {
  (now, was) = (@game.state, before.game.state)
  now.follows(was, none)
    and @game.turns.last() is some(turn)
    and turn.action is :looked(look)
    and (if chosen is some(has_token) { look.saw_token == has_token })
    and turn.factor > 0
    and every position: Board {
      now.weight(position) * turn.factor
        == if board.has(position, square) == look.saw_token { was.weight(position) } else { 0 }
    }
}

spec fn Session.begins_with(self, start: Board) -> Bool {
  every position: Board { @game.state.weight(position) == Int(position == start) }
}

fn Session.start(edit self, mode: Mode) -> Text {
  self = Session.in_mode(mode, @rng)
  @overview()
}

fn Session.restart(edit self) -> Text {
  self = Session { ..Session.in_mode(@mode, @rng), goal: @goal, area: @area }
  @overview()
}

fn Session.numbered_move(self, number: Int) -> Move {
  puzzle = @puzzle() else fail Refusal.no_numbered_moves
  if not (1 <= number <= puzzle.allowed.size) { fail Refusal.no_such_move }
  puzzle.allowed[number - 1]
}

fn Session.set_goal(edit self, goal: Goal) -> Text {
  if @mode is :puzzle(_) { fail Refusal.goal_is_fixed }
  @goal = goal
  @area |= goal.tokens | goal.empty
  @goal_line(goal)
}

fn Session.play(edit self, move: Move) -> Text {
  if @puzzle() is some(puzzle) and not puzzle.allowed.has(move) { fail Refusal.no_such_move }
  effect = @game.play(move)
  @area |= move.squares | move.condition

  var report = "Turn {@game.turns.size}: {move}."
  if effect.canceled_count > 0 {
    report = view.run_on(report, view.cancellations(effect.canceled_count, effect.canceled))
  }

  "{report}\n{@screen(effect.with_die)}"
}

fn Session.look(edit self, square: Square, chosen: Bool?) -> Text {
  var typed = "look {board.square_name(square)}"
  look = if chosen is some(has_token) {
    typed.add(" {view.sighting_word(has_token)}")
    @game.see(square, has_token)
  } else {
    @game.look(square, edit @rng)
  }

  @area |= board.only(square)

  seen = if look.saw_token { "There's a token" } else { "It's empty" }
  "Turn {@game.turns.size}: {typed}. {seen} (a chance of {look.chance}).\n" + @screen()
}

fn Session.undo(edit self) -> Text {
  if @own_turns() == 0 { fail Refusal.nothing_to_undo }
  @game.undo()
  "Turn {@game.turns.size + 1} is undone.\n{@screen()}"
}

fn Session.compare(self) -> Text {
  found = Comparison.of(@game, @goal, max_outcomes_shown)
  view.comparison_report(@game.turns, @area, @goal, found)
}

fn puzzle_list() -> Text {
  List
    .filled_by(
      puzzles.all.size,
      at => "{at + 1}. {puzzles.all[at].title} (par {puzzles.all[at].par})",
    )
    .join("\n")
}

// What's shown when a game begins, and by `show`.
pub fn Session.overview(edit self) -> Text { @heading() + @screen(always_lists_moves: true) }

fn Session.heading(self) -> Text {
  :puzzle(number) = @mode else return "Free play.\n"
  puzzle = puzzles.all[number - 1]
  "Puzzle {number} of {puzzles.all.size}: {puzzle.title} (par {puzzle.par})\n{puzzle.story}\n\n"
}

// How the game stands, and in a puzzle, any ending and the list of moves. After a turn, an ending
// takes the place of that list.
fn Session.screen(edit self, with_die: Odds? = none, always_lists_moves: Bool = false) -> Text {
  var text = @standing(with_die)
  puzzle = @puzzle() else return text
  if @ending(puzzle) is some(ending) {
    text.add("\n{ending}")
    if not always_lists_moves { return text }
  }

  text + "\n" + view.move_menu(puzzle.allowed)
}

// The odds, the boards and the goal.
fn Session.standing(edit self, with_die: Odds?) -> Text {
  var text = view.odds_grids(@area, @game.state.odds(), with_die)
  text.add("\n{view.board_count(@game.state)}")
  if @game.state.count() <= max_boards_shown {
    @game.write_boards(lines => text.add(lines.utf8_lossy()))
  } else {
    text.add(". Type boards to list them.")
  }

  if @goal is some(goal) { text.add("\n{@goal_line(goal)}") }
  text
}

fn Session.goal_line(edit self, goal: Goal) -> Text {
  if @game.is_certain(goal) { return "Goal: {goal}. It's certain!" }
  chance = @game.chance_of(goal)
  "Goal: {goal}. Its chance is {chance}."
}

// What she's told once the puzzle's goal is certain.
fn Session.ending(edit self, puzzle: Puzzle) -> Text? {
  if not @game.is_certain(puzzle.goal) { return none }
  if @game.took_a_chance() {
    return "But that look might have gone the other way. Restart, and leave nothing to luck."
  }

  @congratulations(puzzle)
}

fn Session.congratulations(self, puzzle: Puzzle) -> Text {
  // A puzzle is only solved by moves that would work every time.
  proved require not @game.has_look_in_doubt()
  proved require every position: Board {
    @game.state.weight(position) == 0 or puzzle.goal.is_met_by(position)
  }

  onward = if @mode == :puzzle(puzzles.all.size) {
    "That was the last puzzle. To make your own, begin as in: free a1 c1"
  } else {
    "Type next to go on."
  }

  "Solved in {view.counted(@own_turns(), "turn", "turns")} (par {puzzle.par}).\n{puzzle.lesson}\n{onward}"
}
