// Why what can be seen of a state is what its model says.
part of state

proof fn State.shown_total(self, shown: [Branch], goal: Goal) {
  require @model().is_shown_by(shown, @shift())
  claim squared_total(shown, goal) == @part(goal)

  (boards, measure) = (shown.map(branch => branch.board), model.Measure.reduced(@shift()))
  @model().total_by_keys(goal, measure, boards)
  prove every branch in shown {
    measure.of(@model().weight(branch.board)) == branch.weight * branch.weight
  }
}

proof fn State.shows(self, shown: [Branch]) {
  require @model().is_shown_by(shown, @shift())
  claim every branch in shown { branch.weight != 0 }
  claim every position: Board {
    @weight(position) == 0 or any branch in shown { branch.board == position }
  }

  claim shown.size == @totals.count
  claim every goal: Goal { squared_total(shown, goal) == @part(goal) } by {
    @shown_total(shown, goal)
  }

  boards = shown.map(branch => branch.board)
  @model().reduced_weights(@shift())

  @model().total_by_keys(anything, :present, boards)
  sum_bounds(boards, position => @model().share(anything, :present, position), 1, 1)
}

pub proof fn State.is_sure_of(self, goal: Goal) {
  claim (@part(goal) == @part(anything))
    == every position: Board { @weight(position) == 0 or goal.is_met_by(position) }

  @model().reduced_weights(@shift())
  @model().is_whole(goal, @shift())
}

pub proof fn State.doubt_by_odds(self, square: Square) {
  claim @model().is_in_doubt(square) == (0 < @part(token_on(square)) < @part(anything))

  unfold @model().is_in_doubt(square)
  @is_sure_of(Goal.of_square(square, true))
  @is_sure_of(Goal.of_square(square, false))
  @model().total_by_square(anything, square, :reduced(@shift()))
}

proof fn one_more_step(steps: [Step], step: Step, now: Model, saved: [Model?]) {
  require lead_to(steps, step.before, saved),
    step.before.is_within_limit(),
    if step.move is some(move) { step.before.allows(move) and now == step.before.after(move) }

  longer = if step.move is none { saved + [step.before] } else { saved }
  claim lead_to(steps + [step], now, longer)
}

proof fn State.shows_the_same(self, shown: [Branch], other: State, others: [Branch]) {
  require @model() == other.model(),
    @model().is_shown_by(shown, @shift()),
    other.model().is_shown_by(others, other.shift())
  claim @shift() == other.shift() and shown == others

  if @shift() < other.shift() { @model().has_fewer_twos(other.shift(), @shift() + 1) }
  if @shift() > other.shift() { @model().has_fewer_twos(@shift(), other.shift() + 1) }
  (mine, theirs) = (shown.map(branch => branch.board), others.map(branch => branch.board))
  order.same_boards(mine, theirs)
}

pub proof fn State.is_multiple_of_weights(self) {
  claim @model().has_multiples(@shift())
  claim every position: Board {
    @model().weight(position) == @weight(position) * (1 << @shift())
  }
}

// Any weights that are in proportion to the state's give a goal the same chance.
pub proof fn State.has_chances_of(self, other: Model, goal: Goal) {
  require other.is_like(@model())
  claim other.total(anything, :squared) > 0
  claim other.total(goal, :squared) * @part(anything)
    == other.total(anything, :squared) * @part(goal)

  @totals.parts_are(@model())
  other.same_chances(@model(), @shift(), goal)
}
