import ./rooms { Room }

const plan = """
  A..#.....
  .#...#.#.
  B..#....*
  """

// Tries every pair of moves, and cuts nothing short.
fn plain_lead(course: Course, race: Race, his_move: Move, depth: Int) -> Int {
  leads = Move.all.map(yours => {
    next = race.after(course.floor, yours, his_move)
    if depth == 1 or next.outcome(course.floor) is not none {
      course.turns_to_go(next.you) - course.turns_to_go(next.him)
    } else {
      Move.all.map(his => plain_lead(course, next, his, depth - 1)).max() else panic("no moves")
    }
  })

  leads.min() else panic("no moves")
}

fn unfinished_race(course: Course, opening: [(Move, Move)]) -> Race {
  var race = Race.new(course.floor)
  for (yours, his) in opening {
    next = race.after(course.floor, yours, his)
    if next.outcome(course.floor) is none { race = next }
  }

  race
}

test "his choice is as good as any that a full search finds" (opening: List<(Move, Move)>) {
  course = Course.new(plan)
  race = unfinished_race(course, opening)
  for foresight in 1..=3 {
    chosen = choose(course, race, foresight, 0)
    best = Move.all.map(move => plain_lead(course, race, move, foresight)).max()
    expect best == plain_lead(course, race, chosen, foresight)
  }
}

// The same plain search, but it remembers each position, which makes six turns affordable.
fn remembered_lead(
  course: Course,
  race: Race,
  his_move: Move,
  depth: Int,
  edit known: Map<(Race, Int), Int>,
) -> Int {
  var worst = Int.max_value()
  for yours in Move.all {
    next = race.after(course.floor, yours, his_move)
    if depth == 1 or next.outcome(course.floor) is not none {
      worst = min(worst, course.turns_to_go(next.you) - course.turns_to_go(next.him))
      continue
    }

    if not known.has((next, depth)) {
      var best = Int.min_value()
      for his in Move.all {
        best = max(best, remembered_lead(course, next, his, depth - 1, edit known))
      }

      known[(next, depth)] = best
    }

    worst = min(worst, known[(next, depth)])
  }

  worst
}

test "in each room he looks just as far as its number, and chooses as a full search would" {
  room = each(Room.all)
  course = Course.new(room.plan)
  var race = Race.new(course.floor), known = Map<(Race, Int), Int>()
  for turn, yours in [Move.faster, :right, :left] {
    var leads = List<Int>()
    for move in Move.all {
      leads.push(remembered_lead(course, race, move, room.number(), edit known))
    }

    chosen = choose(course, race, room.foresight, turn)
    expect leads.max() == leads[Int(chosen)]
    expect lead_after(course, race, chosen, room.foresight, -99, 99) == leads[Int(chosen)]
    race = race.after(course.floor, yours, chosen)
  }
}

test "out of patience, he comes nearer on every turn that he isn't refilling" (moves: List<Move>) {
  course = Course.new(plan)
  var race = Race.new(course.floor)
  for yours in moves {
    if race.outcome(course.floor) is not none { return }
    next = race.after(course.floor, yours, choose(course, race, 3, patience))
    if race.him.glass is :full(_) {
      expect course.distance(next.him.stride) == course.distance(race.him.stride) - 1
    }

    race = next
  }
}

test "of equally good moves he takes the nearest, then the calmest, then the first of h f l r s" (
  opening: List<(Move, Move)>,
) {
  course = Course.new(plan)
  race = unfinished_race(course, opening)
  for foresight in 1..=3 {
    best = Move.all.min_by(move => {
      him = race.swapped().forecast(course.floor, move)
      rocking = if him.glass is :full(tilt) { tilt.abs() } else { 0 }
      (-plain_lead(course, race, move, foresight), course.turns_to_go(him), rocking)
    })

    expect best == choose(course, race, foresight, 0)
  }
}
