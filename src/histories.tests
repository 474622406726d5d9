import random
import ./past { Past }
import ./plain
import ./plain_histories
import ./samples { ArenaIndex, MoveSeed, Step, board_of, game_after, start_of }
import ./trials { Trial }

fn Explanation.weights(self) -> Text { @listed.map(history => "{history.weight}").join(" ") }

test "four histories add up on one board, and cancel on another" {
  var game = game_after("a1", "split a1 b2, split a1 b2")
  expect explain(edit game, board_of("a1"), 9) is :present(home)
    and home.weights() == "1 1 1 1"
    and "{home.factor}" == "4"
  expect explain(edit game, board_of("b2"), 9) is :canceled(away)
    and away.weights() == "-1 1 1 -1"
    and away.total.is_zero()
  expect explain(edit game, board_of("c3"), 9) is :absent
}

test "a board that canceled earlier is explained as of that turn" {
  var game = game_after("a1 h8", "split a1 b2, split a1 b2, sign a1, split g7 h8")
  expect explain(edit game, board_of("b2 h8"), 9) is :canceled(away) and away.turn_count == 2
}

test "a board that was only moved away hasn't canceled" {
  var game = game_after("a1", "split a1 b2, split a1 b2, swap a1 b2, swap b2 c3")
  expect explain(edit game, board_of("b2"), 9) == :swapped(4, board_of("c3"))
}

test "a look rules a board out" {
  var game = game_after("a1", "split a1 b2"), rng = random.new(1)
  lost = if game.look(0, edit rng).saw_token { "b2" } else { "a1" }
  expect explain(edit game, board_of(lost), 9) is :ruled_out(2)
}

// Follows every history forward by the plain rules, and drops those whose board has canceled.
fn all_histories(start: Board, turns: [Turn]) -> List<(List<Board>, Int)> {
  var all: List<(List<Board>, Int)> = [([start], 1)]
  for at, turn in turns {
    var longer = List<(List<Board>, Int)>(), sums = Map<Board, Int>()
    for (boards, weight) in all {
      outcomes: List<(Board, Int)> = match turn.action {
        :moved(move) => plain.outcomes(boards[at], move)
        :looked(look) if plain.has_token(boards[at], look.square) == look.saw_token => [
          (boards[at], 1),
        ]
        :looked(_) => []
      }

      for (next, multiplier) in outcomes {
        longer.push((boards + [next], weight * multiplier))
        sums.get_or_insert(next, 0) += weight * multiplier
      }
    }

    all = longer.filter(((boards, _)) => sums.get(boards[at + 1]) != 0)
  }

  all
}

// Splitting the same four squares again and again makes histories meet more often.
type MeetingStep = move(MoveSeed) | look(ArenaIndex) | same_split

test "the histories are the plain ones, and add up to the weight" (
  tokens: u8,
  steps: [MeetingStep; 6],
) {
  var game = Game.new(start_of(tokens)), rng = random.new(tokens)
  for step in steps {
    match step {
      :move(seed) => game.play(seed.move())
      :look(index) => game.look(samples.arena[index], edit rng)
      :same_split => game.play(samples.move_of("split a1 b2"))
    }
  }

  all = all_histories(start_of(tokens), game.turns)
  for branch in game.state.list_for_checks() {
    expected = all
      .filter(((boards, _)) => boards.last() == branch.board)
      .map(((boards, weight)) => History { boards, weight: Integer.from_int(weight) })
    :present(full) = explain(edit game, branch.board, 4096) else panic("a listed board is present")
    expect full.listed.size == expected.size and expected.all(history => full.listed.has(history))
    expect full.others is none and sum_of(expected) == full.factor.mul_int(branch.weight)

    :present(short) = explain(edit game, branch.board, 2) else panic("a listed board is present")
    expect short.listed == full.listed.first_items(2)
    expect short.others == if expected.size > 2 { sum_of(full.listed[2..]) } else { none }
  }
}

fn sum_of(histories: [History]) -> Integer {
  var sum = Integer.from_int(0)
  for history in histories { sum = sum.add(history.weight) }
  sum
}

// Plays the steps, and then asks about every board that has the right number of tokens.
fn check_verdicts(tokens: u8, steps: [Step], budget: Int) {
  var trial = Trial.new(start_of(tokens), Past.new(budget)), rng = random.new(tokens)
  for step in steps { trial.take_step(step, edit rng) }

  for seed in 0..256 {
    if u8(seed).count_ones() != tokens.count_ones() { continue }
    target = start_of(u8(seed))
    expect explain(edit trial.game, target, 3)
      == plain_histories.explain(trial.game.turns, trial.states, target, 3)
  }
}

test "verdicts are the plain ones, however few censuses are kept" (tokens: u8, steps: List<Step>) {
  check_verdicts(tokens, steps, each(0, 1 << 20))
}

test "verdicts are the plain ones after a long run of swaps" (seed: u8) {
  var rng = random.new(seed)
  steps = List.filled_by(150, at => Step.move(MoveSeed {
    kind: if at < 3 { :split } else { :swap },
    shuffle: u16(rng.below(60_000)),
    has_condition: at % 2 == 1,
  }))

  check_verdicts(0b1000_0001, steps, 1 << 20)
}
