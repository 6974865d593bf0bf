// What advice should mean, for its claims. This tries all five moves on every turn, against the
// moves that he really makes, and knows nothing of distances. None of it runs.
part of coach

// You've won, or some moves of yours would win, on or before that turn.
pub spec fn can_win(
  course: Course,
  foresight: Foresight,
  position: Position,
  deadline: Int,
) -> Bool {
  decreases (max(deadline - position.turns_played, 0), 1)

  if position.race.outcome(course.floor) is some(outcome) {
    return outcome == :you_won and position.turns_played <= deadline
  }

  wins_with(course, foresight, position, :hold, deadline)
    or wins_with(course, foresight, position, :faster, deadline)
    or wins_with(course, foresight, position, :left, deadline)
    or wins_with(course, foresight, position, :right, deadline)
    or wins_with(course, foresight, position, :slower, deadline)
}

// The same, once you've settled on your next move.
pub spec fn wins_with(
  course: Course,
  foresight: Foresight,
  position: Position,
  move: Move,
  deadline: Int,
) -> Bool {
  decreases (max(deadline - position.turns_played, 0), 0)

  next = position.after(course, foresight, move)
  position.turns_played < next.turns_played <= deadline
    and can_win(course, foresight, next, deadline)
}

// The move is one that you may make, and is the first of h, f, l, r, s to win by that turn.
pub spec fn is_first_to_win(
  course: Course,
  foresight: Foresight,
  position: Position,
  move: Move,
  deadline: Int,
) -> Bool {
  position.race.you.stride.allows(move)
    and wins_with(course, foresight, position, move, deadline)
    and every other: Move {
      if Int(other) < Int(move) { not wins_with(course, foresight, position, other, deadline) }
    }
}

// If you follow a hint, you either win on the turn that it named or get a hint that names it again.
// Each move takes a turn, so following them all wins on that turn.
pub proof fn hints_keep_their_word(
  course: Course,
  foresight: Foresight,
  position: Position,
  given: Hint,
) {
  require position.is_in_play(course) and hint(course, foresight, position) == given

  spec next = position.after_choosing(course, foresight, given.move)
  claim position.turns_played < next.turns_played <= given.winning_turn
  claim if next.race.outcome(course.floor) is some(outcome) {
    outcome == :you_won and next.turns_played == given.winning_turn
  }

  claim if next.race.outcome(course.floor) is none {
    if hint(course, foresight, next) returns again { again?.winning_turn == given.winning_turn }
  }

  // The soonest win is on the same turn after the move, and after any refill, as it was before.
  turn = given.winning_turn
  moved = position.after(course, foresight, given.move)
  prove can_win(course, foresight, moved, turn) and not can_win(course, foresight, moved, turn - 1)
  prove every move: Move {
    if moved.race.you.glass is :spilled {
      moved.after(course, foresight, move) == moved.after(course, foresight, :hold)
    }
  }

  prove can_win(course, foresight, next, turn) and not can_win(course, foresight, next, turn - 1)
  prove every deadline: Int {
    can_win(course, foresight, next, deadline) == (deadline >= turn)
  } by {
    more_time_never_hurts(course, foresight, next, turn, deadline)
  }

  prove if next.race.outcome(course.floor) is none
      and hint(course, foresight, next) is some(again) {
    again.winning_turn == turn
  } by {
    if hint(course, foresight, next) is some(again) {
      prove can_win(course, foresight, next, again.winning_turn)
    }
  }
}

proof fn more_time_never_hurts(
  course: Course,
  foresight: Foresight,
  position: Position,
  sooner: Int,
  later: Int,
) {
  decreases max(sooner - position.turns_played, 0)

  claim if sooner <= later and can_win(course, foresight, position, sooner) {
    can_win(course, foresight, position, later)
  }

  if Move.all.first_where(move => wins_with(course, foresight, position, move, sooner))
      is some(move) {
    more_time_never_hurts(course, foresight, position.after(course, foresight, move), sooner, later)
  }
}

// Nobody wins sooner than his turns to go allow.
proof fn a_winner_is_near_enough(
  course: Course,
  foresight: Foresight,
  position: Position,
  deadline: Int,
) {
  require course.floor.is_open(position.race.you.stride.square)
  require can_win(course, foresight, position, deadline)
  decreases max(deadline - position.turns_played, 0)

  claim course.is_within(position.race.you, deadline - position.turns_played)

  if position.race.outcome(course.floor) is none {
    move = Move.all.first_where(move => wins_with(course, foresight, position, move, deadline))
      else :hold
    next = position.after(course, foresight, move)
    a_winner_is_near_enough(course, foresight, next, deadline)
    a_turn_gains_at_most_one(
      course,
      position.race.you,
      move,
      position.race.him.sent,
      deadline - next.turns_played,
    )
  }
}

// The real search skips a move that leaves you too far away, or that counts as holding.
proof fn only_hopeless_moves_are_skipped(
  course: Course,
  foresight: Foresight,
  position: Position,
  deadline: Int,
) {
  require position.is_in_play(course)

  claim every move: Move {
    if wins_with(course, foresight, position, move, deadline) {
      position.turns_played + 1 + course.turns_left(position.race.forecast(course.floor, move))
          <= deadline
        and (rival.is_option(position.race.you, move)
          or wins_with(course, foresight, position, :hold, deadline))
    }
  } by {
    if wins_with(course, foresight, position, move, deadline) {
      a_winner_is_near_enough(course, foresight, position.after(course, foresight, move), deadline)
    }
  }
}
