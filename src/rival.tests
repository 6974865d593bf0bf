const plan = """
  A..#.....
  .#...#.#.
  B..#....*
  """

// Tries every pair of moves, and cuts nothing short.
fn plain_lead(course: Course, race: Race, his_move: Move, depth: Int) -> Int {
  leads = Move.all.map(yours => {
    next = race.after(course.floor, yours, his_move)
    if depth == 1 or next.outcome(course.floor) is not none {
      course.turns_to_go(next.you) - course.turns_to_go(next.him)
    } else {
      Move.all.map(his => plain_lead(course, next, his, depth - 1)).max() else panic("no moves")
    }
  })

  leads.min() else panic("no moves")
}

test "his choice is as good as any that a full search finds" (opening: List<(Move, Move)>) {
  course = Course.new(plan)
  var race = Race.new(course.floor)
  for (yours, his) in opening {
    next = race.after(course.floor, yours, his)
    if next.outcome(course.floor) is none { race = next }
  }

  for foresight in 1..=3 {
    chosen = choose(course, race, foresight, 0)
    best = Move.all.map(move => plain_lead(course, race, move, foresight)).max()
    expect best == plain_lead(course, race, chosen, foresight)
  }
}

test "out of patience, he comes nearer on every turn that he isn't refilling" (moves: List<Move>) {
  course = Course.new(plan)
  var race = Race.new(course.floor)
  for yours in moves {
    if race.outcome(course.floor) is not none { return }
    next = race.after(course.floor, yours, choose(course, race, 3, patience))
    if race.him.glass is :full(_) {
      expect course.distance(next.him.stride) == course.distance(race.him.stride) - 1
    }

    race = next
  }
}
