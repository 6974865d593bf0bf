import ./race { Race }
import ./racing { against_him, hinted_win, play_keys, winning_line }
import ./rooms { Room }

fn after_keys(course: Course, room: Room, keys: Str) -> Position {
  play_keys(course, room, keys).last() else panic("a history has its start")
}

// Plays all five moves on every turn up to 15, and knows nothing of distances.
fn plain_hint(course: Course, room: Room, start: Position) -> Hint? {
  // Each race that can be reached, with the first of the opening moves that lead to it.
  var reached = Map<Race, Move>()
  for move in [Move.hold, :faster, :left, :right, :slower] {
    _ = reached.get_or_insert(against_him(course, room, start, move).race, move)
  }

  for turn in start.turns_played + 1..16 {
    var next = Map<Race, Move>()
    for race, first in reached {
      outcome = race.outcome(course.floor)
      if outcome == :you_won { return Hint { move: first, winning_turn: turn } }
      if outcome is not none or turn == 15 { continue }
      his = rival.choose(course, race, room.foresight, turn)
      for move in Move.all {
        _ = next.get_or_insert(race.after(course.floor, move, his), first)
      }
    }

    reached = next
  }

  none
}

fn hint_after(room: Room, keys: Str) -> Hint? {
  course = Course.new(room.plan)
  hint(course, room.foresight, after_keys(course, room, keys))
}

test hint_after {
  :breakfast_room, ""        => Hint { move: :faster, winning_turn: 9 }
  :breakfast_room, "frlf"    => Hint { move: :slower, winning_turn: 9 }
  :breakfast_room, "frlfshl" => Hint { move: :faster, winning_turn: 10 }
  :breakfast_room, "frlfh"   => none
  :palm_court, "frlfsf"      => Hint { move: :hold, winning_turn: 11 }
}

// A win, less its last three moves.
fn nearly_won(room: Room) -> Text {
  keys: Text = if room == :unlisted_room { hinted_win } else { winning_line(room) }
  keys[..keys.size - 3]
}

test "a hint is what a plain search finds, whether the win comes just in time or just too late" {
  room = each(Room.all)
  course = Course.new(room.plan)
  race = after_keys(course, room, nearly_won(room)).race
  var found = List<Hint?>()
  for turns_played in 11..=16 {
    position = Position { race, turns_played }
    found.push(hint(course, room.foresight, position))
    expect found.last() == some(plain_hint(course, room, position))
  }

  expect found.any(given => given?.winning_turn == 15) and found.has(none)
}

test "a hint is what a plain search finds, wherever you have strayed" (
  is_room_2: Bool,
  good_moves: u8,
  strayed: Move?,
) {
  room: Room = if is_room_2 { :palm_court } else { :breakfast_room }
  course = Course.new(room.plan)
  keys = nearly_won(room)
  var position = after_keys(course, room, keys[..keys.size - Int(good_moves) % 3])
  if strayed is some(move) { position = against_him(course, room, position, move) }
  expect hint(course, room.foresight, position) == plain_hint(course, room, position)
}
