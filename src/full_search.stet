// What his search should find, for its claims. This tries all five moves for each waiter on every
// turn, and cuts nothing short. None of it runs.
part of rival

// This is opaque because the search's proof doesn't depend on the rules of a turn.
spec fn played(course: Course, race: Race, yours: Move, his: Move) -> Race {
  opaque
  race.after(course.floor, yours, his)
}

// The lead that he can be sure of in `depth` turns, or at the finish if that comes sooner.
spec fn full_lead(course: Course, race: Race, depth: Int) -> Int {
  decreases (max(depth, 0), 1)
  claim Int.min_value() < result < Int.max_value()

  if depth <= 0 or race.outcome(course.floor) is not none {
    return course.turns_left(race.you) - course.turns_left(race.him)
  }

  hold = full_lead_after(course, race, :hold, depth)
  faster = full_lead_after(course, race, :faster, depth)
  left = full_lead_after(course, race, :left, depth)
  right = full_lead_after(course, race, :right, depth)
  slower = full_lead_after(course, race, :slower, depth)
  max(hold, max(max(faster, slower), max(left, right)))
}

// The same, once he has settled on his next move.
spec fn full_lead_after(course: Course, race: Race, his: Move, depth: Int) -> Int {
  decreases (max(depth, 0), 0)
  claim Int.min_value() < result < Int.max_value()

  if depth <= 0 { return 0 }
  hold = full_lead(course, played(course, race, :hold, his), depth - 1)
  faster = full_lead(course, played(course, race, :faster, his), depth - 1)
  left = full_lead(course, played(course, race, :left, his), depth - 1)
  right = full_lead(course, played(course, race, :right, his), depth - 1)
  slower = full_lead(course, played(course, race, :slower, his), depth - 1)
  min(hold, min(min(faster, slower), min(left, right)))
}

// Of two moves that make sure of the same lead, he takes the one for which this is less.
spec fn tie_break(course: Course, race: Race, his: Move) -> (Int, Int, Int) {
  him = race.him.after(course.floor, his, race.you.sent)
  (course.turns_left(him), if him.glass is :full(tilt) { tilt.abs() } else { 0 }, Int(his))
}

// A move that isn't an option counts as holding, so by these three lemmas the real search loses
// nothing when it skips one.
proof fn every_move_has_an_option(course: Course, race: Race, depth: Int) {
  claim every his: Move {
    is_option(race.him, his)
      or full_lead_after(course, race, his, depth) == full_lead_after(course, race, :hold, depth)
  }

  prove every his: Move {
    is_option(race.him, his)
      or full_lead_after(course, race, his, depth) == full_lead_after(course, race, :hold, depth)
  } by {
    prove every yours: Move {
      is_option(race.him, his)
        or played(course, race, yours, his) == played(course, race, yours, :hold)
    }
  }
}

proof fn his_options_are_enough(course: Course, race: Race, depth: Int) {
  require depth >= 1 and race.outcome(course.floor) is none

  claim any his in Move.all {
    is_option(race.him, his)
      and full_lead_after(course, race, his, depth) == full_lead(course, race, depth)
  }

  every_move_has_an_option(course, race, depth)
}

proof fn your_options_are_enough(course: Course, race: Race, his: Move, depth: Int) {
  require depth >= 1

  claim any yours in Move.all {
    is_option(race.you, yours)
      and full_lead(course, played(course, race, yours, his), depth - 1)
        == full_lead_after(course, race, his, depth)
  }

  prove every yours: Move {
    is_option(race.you, yours)
      or played(course, race, yours, his) == played(course, race, :hold, his)
  }
}
