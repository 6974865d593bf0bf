// Advice for the player. The same moves from you always get the same moves from him, so trying
// yours against his real answers settles whether a race can still be won.
import ./course { Course }
import ./race { Race }
import ./rival { Foresight }
import ./walking { Move }

// Advice is only about wins on or before this turn.
pub const last_turn = 15

// All that the rest of a race depends on, in a given room.
pub data Position { race: Race, turns_played: Int }

// The turn that's about to be played.
pub fn Position.turn(self) -> Int { @turns_played + 1 }

pub data Hint { move: Move, winning_turn: Int }

// The move that wins soonest. This is none if it's too late.
pub fn hint(course: Course, foresight: Foresight, position: Position) -> Hint? {
  // An early deadline leaves few moves to try, so the searches that fail first cost little.
  for deadline in position.turn()..last_turn + 1 {
    if winning_move(course, foresight, position, deadline) is some(move) {
      return Hint { move, winning_turn: deadline }
    }
  }

  none
}

// The latest of these positions from which you could still have won.
pub fn last_chance(course: Course, foresight: Foresight, positions: [Position]) -> Position? {
  positions.last_where(position => winning_move(course, foresight, position, last_turn) is not none)
}

// The first move, in the order h, f, l, r, s, with which you can win on or before that turn.
fn winning_move(course: Course, foresight: Foresight, position: Position, deadline: Int) -> Move? {
  race = position.race
  turn = position.turn()

  // His search takes nearly all the time, so it's only run if you could still arrive by then.
  moves = Move.all.filter(move => {
    rival.is_option(race.you, move)
      and turn + course.turns_to_go(race.forecast(course.floor, move)) <= deadline
  })

  if moves.is_empty() { return none }

  his = rival.choose(course, race, foresight, position.turns_played)
  for move in moves {
    next = Position { race: race.after(course.floor, move, his), turns_played: turn }
    can_win = match next.race.outcome(course.floor) {
      some(outcome) => outcome == :you_won
      none => winning_move(course, foresight, next, deadline) is not none
    }

    if can_win { return move }
  }

  none
}
