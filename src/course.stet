// A floor, with how many turns each stride on it is from the far table if nothing is spilled.
import ./floor { Floor, Heading, Square }
import ./race { Waiter }
import ./walking { Move, Stride, top_pace }
import ./water { Ripple }

type Distances = Map<Stride, Size>

pub type Course { pub readonly floor: Floor, distances: Distances }
  claim can_be_walked(@floor, @distances)
  claim every stride: Stride {
    if stride.square == @floor.far_table { @distances.has(stride) }
  }
  claim has_no_shortcut(@floor, @distances, [])

// This is opaque because the proofs here don't depend on how a waiter walks.
spec fn moved(floor: Floor, stride: Stride, move: Move) -> Stride {
  opaque
  stride.step(floor, move).stride
}

spec fn has_move_to(floor: Floor, distances: Distances, stride: Stride, turns: Int) -> Bool {
  opaque
  any move in Move.all {
    distances.get(moved(floor, stride, move)) is some(left) and left == turns
  }
}

// No distance is too small. Only the far table is at 0, and from anywhere else a move gains a turn.
spec fn can_be_walked(floor: Floor, distances: Distances) -> Bool {
  every stride, turns in distances {
    turns >= 0
      and (turns == 0) == (stride.square == floor.far_table)
      and (turns == 0 or has_move_to(floor, distances, stride, turns - 1))
  }
}

// No distance is too large or missing, apart from those of the strides that are still to be
// entered.
spec fn has_no_shortcut(floor: Floor, distances: Distances, pending: [Stride]) -> Bool {
  every stride: Stride {
    every move: Move {
      if floor.is_open(stride.square) and distances.get(moved(floor, stride, move)) is some(left) {
        pending.has(stride) or (distances.get(stride) is some(turns) and turns <= left + 1)
      }
    }
  }
}

pub fn all_strides(floor: Floor) -> List<Stride> {
  claim every stride: Stride { result.has(stride) == floor.is_open(stride.square) }

  var strides = List<Stride>()
  for y in 0..floor.height() {
    for x in 0..floor.width() {
      invariant every stride: Stride {
        strides.has(stride)
          == (floor.is_open(stride.square) and (stride.square.y, stride.square.x) < (y, x))
      }

      square = Square { x, y }
      if floor.is_open(square) { strides.append(strides_on(square)) }
    }
  }

  strides
}

fn strides_on(square: Square) -> List<Stride> {
  claim every stride: Stride { result.has(stride) == (stride.square == square) }

  var strides = List<Stride>()
  for heading in Heading.all {
    for pace in 0..=top_pace { strides.push(Stride { square, heading, pace }) }
  }

  strides
}

// Works outward from the far table, one turn at a time.
pub fn Course.new(plan: Str) -> Course {
  floor = Floor.new(plan)
  strides = all_strides(floor)
  var distances = Distances(), turns = 0
  var ring = strides.filter(stride => stride.square == floor.far_table)
  while not ring.is_empty() {
    invariant turns >= 0 and every _, known in distances { known < turns }
    invariant can_be_walked(floor, distances) and has_no_shortcut(floor, distances, ring)
    invariant every stride: Stride {
      if stride.square == floor.far_table { distances.has(stride) or ring.has(stride) }
    }

    invariant every stride in ring {
      not distances.has(stride)
        and (turns == 0) == (stride.square == floor.far_table)
        and (turns == 0 or has_move_to(floor, distances, stride, turns - 1))
    }

    invariant every stride in ring {
      every move: Move {
        if distances.get(moved(floor, stride, move)) is some(left) { left == turns - 1 }
      }
    }

    spec inner = distances
    enter_ring(edit distances, ring, turns)
    proof moves_are_kept(floor, inner, distances)
    turns += 1
    ring = next_ring(floor, strides, distances)
  }

  Course { floor, distances }
}

fn enter_ring(edit distances: Distances, ring: [Stride], turns: Size) {
  claim every stride: Stride {
    distances.get(stride)
      == if ring.has(stride) { some(turns) } else { (old distances).get(stride) }
  }

  for stride in ring { distances[stride] = turns }
}

proof fn moves_are_kept(floor: Floor, fewer: Distances, more: Distances) {
  require every stride, turns in fewer { more.get(stride) == turns }

  claim every stride: Stride {
    every turns: Int {
      if has_move_to(floor, fewer, stride, turns) { has_move_to(floor, more, stride, turns) }
    }
  }
}

// The strides that have no distance yet, and are one move from a stride that has.
fn next_ring(floor: Floor, strides: [Stride], distances: Distances) -> List<Stride> {
  claim every stride: Stride {
    result.has(stride)
      == (strides.has(stride)
        and not distances.has(stride)
        and any move in Move.all { distances.has(moved(floor, stride, move)) })
  }

  strides.filter(stride => {
    not distances.has(stride)
      and Move.all.any(move => distances.has(stride.step(floor, move).stride))
  })
}

pub fn Course.distance(self, stride: Stride) -> Int {
  claim result == @known_distance(stride)
  claim result >= 0 and (result == 0) == (stride.square == @floor.far_table)

  @distances.get(stride) else panic("the far table can be reached from wherever a waiter can go")
}

// So there's a way that takes just as long as the distance says.
pub proof fn some_move_is_nearer(course: Course, stride: Stride) {
  claim if course.distances.get(stride) is some(turns) and turns > 0 {
    any move in Move.all {
      course.distances.get(stride.step(course.floor, move).stride) == turns - 1
    }
  }
}

spec fn walked(floor: Floor, stride: Stride, moves: [Move]) -> Stride {
  first = moves.first() else return stride
  walked(floor, moved(floor, stride, first), moves[1..])
}

// If any moves lead to the far table then the stride has a distance, and they take at least that
// long.
pub proof fn no_way_is_shorter(course: Course, stride: Stride, moves: [Move]) {
  require course.floor.is_open(stride.square)
  require walked(course.floor, stride, moves).square == course.floor.far_table

  claim course.distances.get(stride) is some(turns) and turns <= moves.size

  if moves.size > 0 {
    no_way_is_shorter(course, moved(course.floor, stride, moves[0]), moves[1..])
  }
}

// These two are for claims, so they have a value even for a stride that's cut off.
pub spec fn Course.known_distance(self, stride: Stride) -> Int { @distances.get(stride) else 0 }

pub spec fn Course.turns_left(self, waiter: Waiter) -> Int {
  @known_distance(waiter.stride) + if waiter.glass is :full(_) { 0 } else { 1 }
}

// Whether he could finish in that many turns if nothing more were spilled.
pub spec fn Course.is_within(self, waiter: Waiter, turns: Int) -> Bool {
  @distances.has(waiter.stride) and @turns_left(waiter) <= turns
}

pub proof fn a_turn_gains_at_most_one(
  course: Course,
  waiter: Waiter,
  move: Move,
  incoming: Ripple,
  turns: Int,
) {
  require course.floor.is_open(waiter.stride.square)
  require course.is_within(waiter.after(course.floor, move, incoming), turns)

  claim course.is_within(waiter, turns + 1)
}

// The fewest turns in which this waiter could finish, counting a refill that he owes.
pub fn Course.turns_to_go(self, waiter: Waiter) -> Int {
  claim (result == 0) == waiter.has_finished(@floor)
  claim result == @turns_left(waiter)

  @distance(waiter.stride) + if waiter.glass is :spilled { 1 } else { 0 }
}

// The largest distance in the room.
pub fn Course.farthest(self) -> Int {
  claim every stride: Stride { @known_distance(stride) <= result }

  @distances.values().max() else 0
}

// How long a waiter takes by the shortest way if he spills at every move.
pub spec fn Course.turns_at_worst(self, waiter: Waiter) -> Int {
  @known_distance(waiter.stride) + @turns_left(waiter)
}

// Whatever ripples he's sent, a waiter who heads for the far table uses up turns_at_worst.
pub proof fn ripples_cannot_hold_anyone_back(
  course: Course,
  waiter: Waiter,
  move: Move,
  incoming: Ripple,
) {
  require waiter.glass is :spilled
    or course.known_distance(waiter.stride.step(course.floor, move).stride)
      < course.known_distance(waiter.stride)

  claim 0
    <= course.turns_at_worst(waiter.after(course.floor, move, incoming))
    < course.turns_at_worst(waiter)
}
