import ./race { Race }

fn turns_from_door(plan: Str) -> Int {
  course = Course.new(plan)
  course.turns_to_go(Race.new(course.floor).you)
}

test "distances count the turns spent speeding up and cornering" {
  expect turns_from_door("BA*") == 1
  expect turns_from_door("BA....*") == 3
  expect turns_from_door("BA.....*") == 4
  expect turns_from_door("*AB") == 3  // He turns twice on the spot, and sets off.
  expect turns_from_door("A...\nB##.\n###*") == 3
}

test "a refill adds a turn" {
  course = Course.new("BA....*")
  expect course.turns_to_go(Waiter { ..Race.new(course.floor).you, glass: :spilled }) == 4
}

test "every distance is one more than the best move leaves" {
  course = Course.new("A..#...\n.#...#.\nB..#..*")
  for stride in all_strides(course.floor) {
    if stride.square == course.floor.far_table {
      expect course.distance(stride) == 0
    } else {
      left = Move.all.map(move => course.distance(stride.step(course.floor, move).stride))
      expect left.min() == course.distance(stride) - 1
    }
  }
}
