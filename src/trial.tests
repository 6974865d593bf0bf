import ./course { all_strides }
import ./racing { Placed, race_among }
import ./wording

test "what a verdict says is what happened, however close the finish" (you: Placed, him: Placed) {
  room = Room.breakfast_room
  course = Course.new(room.plan)
  near = all_strides(course.floor).filter(stride => 1 <= course.distance(stride) <= 2)
  race = race_among(near, you, him)
  var trial = Trial { room, course, position: Position { race, turns_played: 0 }, choices: [] }
  var history: List<Race> = [race]
  while trial.outcome() is none {
    now = trial.position.race
    move = Move.all.min_by(move => course.distance(now.forecast(course.floor, move).stride))
    _ = trial.play_turn(move else panic("no moves"))
    history.push(trial.position.race)
  }

  // It's taken at its word, so the water counts only if it speaks of a full glass.
  said = wording.verdict(trial) else panic("no verdict")
  expect said.contains(" far table")
  is_there = history.map(past => [past.you, past.him].map(waiter => {
    waiter.stride.square == course.floor.far_table
      and (waiter.glass is :full(_) or not said.contains("full glass"))
  }))

  turn = is_there.find_where(there => there.has(true)) else panic("nobody got there")
  is_shared = not said.contains(" first")
  expect said.contains(" in {turn} turn")
  expect is_there[turn][0] == (is_shared or said.starts_with("You "))
  expect is_there[turn][1] == (is_shared or said.starts_with("He "))
}
