// How the other waiter chooses. He sees only what you see, and assumes that on each turn to come
// you'll make the move that's worst for him.
import ./course { Course }
import ./race { Race, Waiter }
import ./walking { Move }

// Once this many turns have been played, he makes only moves that bring him nearer. Otherwise a
// player who kept threatening a spill might hold him in one place for ever.
pub const patience = 30

// How many turns he looks ahead.
pub type Foresight = Int where it >= 1

pub fn choose(course: Course, race: Race, foresight: Foresight, turns_played: Int) -> Move {
  var moves = options(race.him)
  if turns_played >= patience and race.him.glass is :full(_) {
    moves.retain(move => brings_nearer(course, race.him, move))
  }

  // Among moves that are equally safe he prefers to get on, and then to have calm water.
  best = moves.min_by(move => {
    next = race.him.after(course.floor, move, race.you.sent)
    lead = lead_after(course, race, move, foresight, Int.min_value(), Int.max_value())
    (-lead, course.turns_to_go(next), if next.glass is :full(tilt) { tilt.abs() } else { 0 })
  })

  best else panic("until he has finished, some move brings him nearer")
}

fn options(waiter: Waiter) -> List<Move> { Move.all.filter(move => is_option(waiter, move)) }

fn is_option(waiter: Waiter, move: Move) -> Bool {
  if waiter.glass is :spilled { move == :hold } else { waiter.stride.allows(move) }
}

fn brings_nearer(course: Course, waiter: Waiter, move: Move) -> Bool {
  course.distance(waiter.stride.step(course.floor, move).stride) < course.distance(waiter.stride)
}

// The lead, in turns, that he can be sure of having `depth` turns from now. This is alpha-beta
// search: the answer is exact if it's between `low` and `high`, and otherwise only says which side.
fn assured_lead(course: Course, race: Race, depth: Int, low: Int, high: Int) -> Int {
  if depth == 0 or race.outcome(course.floor) is not none {
    return course.turns_to_go(race.you) - course.turns_to_go(race.him)
  }

  var best = low
  for move in Move.all {
    if best >= high { break }
    if is_option(race.him, move) {
      best = max(best, lead_after(course, race, move, depth, best, high))
    }
  }

  best
}

// The same, once he has settled on his next move.
fn lead_after(course: Course, race: Race, his_move: Move, depth: Int, low: Int, high: Int) -> Int {
  var worst = high
  for move in Move.all {
    if worst <= low { break }
    if is_option(race.you, move) {
      next = race.after(course.floor, move, his_move)
      worst = min(worst, assured_lead(course, next, depth - 1, low, worst))
    }
  }

  worst
}
