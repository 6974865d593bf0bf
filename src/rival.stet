// How the other waiter chooses. He sees only what you see, and assumes that on each turn to come
// you'll make the move that's worst for him.
part full_search

import ./course { Course, ripples_cannot_hold_anyone_back }
import ./race { Race, Waiter }
import ./walking { Move }

// Once this many turns have been played, he makes only moves that bring him nearer. Otherwise a
// player who kept threatening a spill might hold him in one place for ever.
// The claims spell out the README's 30 again, so that a slip here can't change them as well.
pub const patience = 30

// How many turns he looks ahead.
pub type Foresight = Int where it >= 1

pub fn choose(course: Course, race: Race, foresight: Foresight, turns_played: Int) -> Move {
  proved require race.outcome(course.floor) is none
  claim terminates

  // No move that he would consider is better, by a full search. For 30 turns that's every move.
  claim every move: Move {
    if turns_played < 30 or is_nearer(course, race.him, move) {
      full_lead_after(course, race, move, foresight)
        <= full_lead_after(course, race, result, foresight)
    }
  }

  // That leaves no choice open, so a change to the search can't change how he plays.
  claim is_considered(course, race.him, result, turns_played)
  claim every move: Move {
    if is_considered(course, race.him, move, turns_played)
        and full_lead_after(course, race, move, foresight)
          == full_lead_after(course, race, result, foresight) {
      tie_break(course, race, result) <= tie_break(course, race, move)
    }
  }

  claim if turns_played >= 30 {
    course.turns_at_worst(race.him.after(course.floor, result, race.you.sent))
      < course.turns_at_worst(race.him)
  }

  // Among moves that are equally safe he prefers to get on, and then to have calm water.
  moves = candidates(course, race.him, turns_played).sorted_by(move => {
    next = race.him.after(course.floor, move, race.you.sent)
    (course.turns_to_go(next), if next.glass is :full(tilt) { tilt.abs() } else { 0 }, Int(move))
  })

  // In that order, a move is only searched far enough to tell whether it beats the best so far.
  var chosen = moves.first() else panic("until he has finished, some move brings him nearer")
  if moves.size > 1 {
    var best = lead_after(course, race, chosen, foresight, Int.min_value(), Int.max_value())
    for at in 1..moves.size {
      invariant best == full_lead_after(course, race, chosen, foresight) and moves.has(chosen)
      invariant every tried in moves[..at] {
        full_lead_after(course, race, tried, foresight) < best
          or (full_lead_after(course, race, tried, foresight) == best
            and tie_break(course, race, chosen) <= tie_break(course, race, tried))
      }

      invariant moves[..at].has(chosen)

      lead = lead_after(course, race, moves[at], foresight, best, Int.max_value())
      if lead > best { (chosen, best) = (moves[at], lead) }
    }
  }

  proof every_move_has_an_option(course, race, foresight)

  // A move that brings him nearer is progress even if it spills.
  prove if turns_played >= 30 {
    course.turns_at_worst(race.him.after(course.floor, chosen, race.you.sent))
      < course.turns_at_worst(race.him)
  } by {
    ripples_cannot_hold_anyone_back(course, race.him, chosen, race.you.sent)
  }

  chosen
}

spec fn is_considered(course: Course, him: Waiter, move: Move, turns_played: Int) -> Bool {
  is_option(him, move)
    and (turns_played < 30 or him.glass is :spilled or is_nearer(course, him, move))
}

// The moves that he chooses among.
fn candidates(course: Course, him: Waiter, turns_played: Int) -> List<Move> {
  proved require not him.has_finished(course.floor)
  claim not result.is_empty()
  claim every move: Move {
    result.has(move) == is_considered(course, him, move, turns_played)
  }

  is_hurrying = turns_played >= patience and him.glass is :full(_)
  var moves = List<Move>()
  for at, move in Move.all {
    invariant every kept: Move {
      moves.has(kept)
        == (Move.all[..at].has(kept)
          and is_option(him, kept)
          and (not is_hurrying or is_nearer(course, him, kept)))
    }

    invariant if is_hurrying and at > 0 { course.known_distance(him.stride) > 0 }

    if is_option(him, move) and (not is_hurrying or brings_nearer(course, him, move)) {
      moves.push(move)
    }
  }

  proof some_option_is_nearer(course, him)
  moves
}

proof fn some_option_is_nearer(course: Course, him: Waiter) {
  claim if him.glass is :full(_) and course.known_distance(him.stride) > 0 {
    any move in Move.all { is_option(him, move) and is_nearer(course, him, move) }
  }
}

pub fn is_option(waiter: Waiter, move: Move) -> Bool {
  if waiter.glass is :spilled { move == :hold } else { waiter.stride.allows(move) }
}

fn brings_nearer(course: Course, waiter: Waiter, move: Move) -> Bool {
  claim result == is_nearer(course, waiter, move)
  claim course.known_distance(waiter.stride) > 0 or waiter.stride.square == course.floor.far_table

  course.distance(waiter.stride.step(course.floor, move).stride) < course.distance(waiter.stride)
}

spec fn is_nearer(course: Course, waiter: Waiter, move: Move) -> Bool {
  opaque
  course.known_distance(waiter.stride.step(course.floor, move).stride)
    < course.known_distance(waiter.stride)
}

// The lead, in turns, that he can be sure of having `depth` turns from now if he makes this move.
// This is alpha-beta search: the answer is exact if it's between `low` and `high`, and otherwise
// only says which side.
fn lead_after(course: Course, race: Race, his_move: Move, depth: Int, low: Int, high: Int) -> Int {
  proved require depth >= 1 and low < high
  decreases depth
  spec exact = full_lead_after(course, race, his_move, depth)
  claim min(max(result, low), high) == min(max(exact, low), high)

  var worst = high
  for at, yours in Move.all {
    invariant min(exact, high) <= max(worst, low) and worst <= high
    invariant every tried in Move.all[..at] {
      if is_option(race.you, tried) {
        worst <= max(full_lead(course, played(course, race, tried, his_move), depth - 1), low)
      }
    }

    if worst <= low { break }
    if not is_option(race.you, yours) { continue }
    next = race.after(course.floor, yours, his_move)
    prove next == played(course, race, yours, his_move)
    if depth <= 1 or next.outcome(course.floor) is not none {
      worst = min(worst, course.turns_to_go(next.you) - course.turns_to_go(next.him))
      continue
    }

    var best = low
    for reply_at, reply in Move.all {
      // Within the window, `best` is no more than the true lead, and no less than any reply so far.
      invariant low <= best and min(best, worst) <= max(full_lead(course, next, depth - 1), low)
      invariant every tried in Move.all[..reply_at] {
        if is_option(next.him, tried) {
          min(full_lead_after(course, next, tried, depth - 1), worst) <= best
        }
      }

      if best >= worst { break }
      if is_option(next.him, reply) {
        best = max(best, lead_after(course, next, reply, depth - 1, best, worst))
      }
    }

    proof his_options_are_enough(course, next, depth - 1)
    worst = min(worst, best)
  }

  proof your_options_are_enough(course, race, his_move, depth)
  worst
}
