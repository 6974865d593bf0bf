// Advice for the player. The same moves from you always get the same moves from him, so trying
// yours against his real answers settles whether a race can be won by a given turn.
part winning

import ./course { Course, a_turn_gains_at_most_one }
import ./position { Position }
import ./rival { Foresight }
import ./walking { Move }

// Advice is only about wins on or before this turn. The claims spell out the README's 15 again, so
// that a slip here can't change them as well.
pub const last_turn = 15

pub data Hint { move: Move, winning_turn: Int }

// The move that wins soonest. This is none if no moves win by the last turn, though some may later.
pub fn hint(course: Course, foresight: Foresight, position: Position) -> Hint? {
  proved require position.is_in_play(course)
  claim (result is none) == not can_win(course, foresight, position, 15)
  claim if result is some(given) {
    given.winning_turn <= 15
      and is_first_to_win(course, foresight, position, given.move, given.winning_turn)
      and not can_win(course, foresight, position, given.winning_turn - 1)
  }

  // An early deadline leaves few moves to try, so the searches that fail first cost little.
  for deadline in position.turn()..last_turn + 1 {
    // So the first win that's found is the soonest.
    invariant not can_win(course, foresight, position, deadline - 1)

    if winning_move(course, foresight, position, deadline) is some(move) {
      proof more_time_never_hurts(course, foresight, position, deadline, last_turn)
      return Hint { move, winning_turn: deadline }
    }
  }

  none
}

// The latest of these positions from which you could still have won by the last turn.
pub fn last_chance(course: Course, foresight: Foresight, positions: [Position]) -> Position? {
  proved require every position in positions { position.is_in_play(course) }
  claim match result {
    some(chance) => any at in 0..positions.size {
      positions[at] == chance
        and can_win(course, foresight, chance, 15)
        and every later in at + 1..positions.size {
          not can_win(course, foresight, positions[later], 15)
        }
    }
    none => every position in positions { not can_win(course, foresight, position, 15) }
  }

  positions.last_where(position => winning_move(course, foresight, position, last_turn) is not none)
}

// The first move, in the order h, f, l, r, s, with which you can win on or before that turn.
fn winning_move(course: Course, foresight: Foresight, position: Position, deadline: Int) -> Move? {
  proved require position.is_in_play(course) and deadline <= 15
  decreases max(deadline - position.turns_played, 0)
  claim (result is not none) == can_win(course, foresight, position, deadline)
  claim if result is some(move) { is_first_to_win(course, foresight, position, move, deadline) }

  race = position.race
  turn = position.turn()

  // His search takes nearly all the time, so it's only run if you could still arrive by then.
  moves = Move.all.filter(move => {
    rival.is_option(race.you, move)
      and turn + course.turns_to_go(race.forecast(course.floor, move)) <= deadline
  })

  proof only_hopeless_moves_are_skipped(course, foresight, position, deadline)
  if moves.is_empty() { return none }

  his = rival.choose(course, race, foresight, position.turns_played)
  for at, move in moves {
    invariant every tried in moves[..at] {
      not wins_with(course, foresight, position, tried, deadline)
    }

    next = Position { race: race.after(course.floor, move, his), turns_played: turn }
    prove next == position.after(course, foresight, move)
    prove course.floor.is_open(next.race.you.stride.square) and turn <= deadline
    is_winning = match next.race.outcome(course.floor) {
      some(outcome) => outcome == :you_won
      none => winning_move(course, foresight, next, deadline) is not none
    }

    prove is_winning == wins_with(course, foresight, position, move, deadline)
    if is_winning {
      prove every other in moves {
        if Int(other) < Int(move) { moves[..at].has(other) }
      }

      return move
    }
  }

  none
}
