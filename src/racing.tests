// Helpers that set up and play races, for the tests of several modules.
import ./course { Course }
import ./floor { Floor }
import ./position { Position }
import ./race { Race, Waiter }
import ./rival
import ./rooms { Room }
import ./walking { Move, Stride }
import ./water { Glass, Ripple }

// This has a line for each room, in order. test/run.sh types the same ones.
const winning_lines: Str = embed "../test/winning_lines.txt"

// The letters of moves that win the room, if they're typed one to a line.
pub fn winning_line(room: Room) -> Text { winning_lines.lines()[Int(room)] }

// The hints in the last room lead to this other win, on turn 15.
pub const hinted_win = "frlhhhlrhhfrsf"

// The race after these turns, in each of which both moves are given.
pub fn race_after(floor: Floor, turns: [(Move, Move)]) -> Race {
  var race = Race.new(floor)
  for (yours, his) in turns { race = race.after(floor, yours, his) }
  race
}

// The position a turn later, when he has chosen his move as he does in that room.
pub fn against_him(course: Course, room: Room, position: Position, yours: Move) -> Position {
  his = rival.choose(course, position.race, room.foresight, position.turns_played)
  race = position.race.after(course.floor, yours, his)
  Position { race, turns_played: position.turns_played + 1 }
}

// Plays moves that are given by their letters against him, and the refills that they cause. It
// returns the position before each turn and after the last.
pub fn play_keys(course: Course, room: Room, keys: Str) -> List<Position> {
  var position = Position.start(course.floor), history: List<Position> = [position]
  for key in keys.bytes {
    expect position.race.outcome(course.floor) is none
    move: Move = Move.all.first_where(move => move.name[0] == key) else panic("not a move")
    position = against_him(course, room, position, move)
    history.push(position)
    if position.race.you.glass is :spilled and position.race.outcome(course.floor) is none {
      position = against_him(course, room, position, :hold)
      history.push(position)
    }
  }

  history
}

// A waiter for a test to draw. `place` picks one of the strides that the test offers.
pub data Placed { place: u16, glass: Glass, sent: Ripple }

pub fn race_among(strides: [Stride], you: Placed, him: Placed) -> Race {
  waiters = [you, him].map(waiter => {
    Waiter {
      stride: strides[Int(waiter.place) % strides.size],
      glass: waiter.glass,
      sent: waiter.sent,
    }
  })

  Race { you: waiters[0], him: waiters[1] }
}
