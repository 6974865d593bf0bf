import ./course { Course, all_strides }
import ./position { Position }
import ./race { Outcome, Race }
import ./racing { against_him, play_keys, winning_line }
import ./rival
import ./walking { Move }

const longest_race = 57  // in turns, as README.md promises

// Plays a room to its end, and returns the position before each turn and after the last.
fn play(room: Room, your_move: fn(Course, Race) -> Move) -> List<Position> {
  course = Course.new(room.plan)
  var position = Position.start(course.floor), history: List<Position> = [position]
  while position.race.outcome(course.floor) is none {
    expect history.size <= longest_race
    race = position.race
    yours: Move = if race.you.glass is :spilled { :hold } else { your_move(course, race) }
    position = against_him(course, room, position, yours)
    history.push(position)
  }

  history
}

fn outcome(room: Room, history: [Position]) -> Outcome? {
  history[history.size - 1].race.outcome(Course.new(room.plan).floor)
}

test "every room can be won by turn 15, so a lost race always had a last chance" {
  room = each(Room.all)
  history = play_keys(Course.new(room.plan), room, winning_line(room))
  expect outcome(room, history) == :you_won and history.size - 1 <= 15
}

test "no room is won by hurrying with no thought for the water" {
  room = each(Room.all)
  history = play(room, (course, race) => {
    Move.all.min_by(move => course.distance(race.forecast(course.floor, move).stride))
      else panic("no moves")
  })

  expect outcome(room, history) != :you_won
}

test "the doors are equally far, and no open square is cut off from the far table" {
  course = Course.new(each(Room.all).plan)
  start = Race.new(course.floor)
  expect course.turns_to_go(start.you) == course.turns_to_go(start.him)
  for stride in all_strides(course.floor) { expect course.distance(stride) >= 0 }
}

test "he finishes even if you stand at the door and shake your glass" {
  room = each(Room.all)
  move = each(Move.hold, Move.left, Move.right)
  expect outcome(room, play(room, (_, _) => move)) == :he_won
}

test "no room is so large that the proved limit on a race is over 57 turns" {
  expect 31 + 2 * Course.new(each(Room.all).plan).farthest() <= longest_race
}

// `play` fails if a race goes on too long.
test "a race ends whatever moves you repeat" (room: Room, first: Move, rest: List<Move>) {
  moves = [first] + rest
  var at = -1
  history = play(room, (_, _) => {
    at += 1
    moves[at % moves.size]
  })

  expect outcome(room, history) is not none
}

// You never finish, and pick the move that leaves him furthest back after his answer to it.
fn stalling_move(course: Course, race: Race, foresight: Foresight) -> Move {
  his = rival.choose(course, race, foresight, 0)
  best = Move.all.max_by(yours => {
    next = race.after(course.floor, yours, his)
    if next.outcome(course.floor) is not none { return (-1, 0) }
    answer = rival.choose(course, next, foresight, 0)
    (
      course.turns_to_go(next.swapped().forecast(course.floor, answer)),
      -course.turns_to_go(next.you),
    )
  })

  best else panic("no moves")
}

test "a race ends even if you know his moves, and play only to hold him up" {
  set_time_limit(120s)
  room = each(Room.all)
  history = play(room, (course, race) => stalling_move(course, race, room.foresight))
  expect outcome(room, history) == :he_won

  // There this player outlasts his patience, so the test reaches the rule that ends a race.
  if room == :unlisted_room { expect history.size > rival.patience + 1 }
}

test "in the later rooms he stops dead, though walking on would be quicker and spill nothing" {
  room = each(Room.grill_room, Room.banquet_hall, Room.winter_garden, Room.unlisted_room)
  course = Course.new(room.plan)
  history = play_keys(course, room, winning_line(room))
  var needless_stops = 0
  for turn in 1..history.size {
    before = history[turn - 1].race
    him = history[turn].race.him
    had_better = Move.all.any(move => {
      instead = before.swapped().forecast(course.floor, move)
      instead.glass is :full(_) and course.turns_to_go(instead) < course.turns_to_go(him)
    })

    if before.him.stride.pace > 0 and him.stride.pace == 0 and had_better { needless_stops += 1 }
  }

  expect needless_stops > 0
}
