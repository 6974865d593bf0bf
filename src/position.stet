// Where a race has got to, and the terms in which claims speak of where it goes next.
import ./course { Course }
import ./floor { Floor }
import ./race { Race }
import ./rival { Foresight }
import ./walking { Move }

// All that the rest of a race depends on, in a given room.
pub data Position { race: Race, turns_played: Int }

pub fn Position.start(floor: Floor) -> Position {
  Position { race: Race.new(floor), turns_played: 0 }
}

// The turn that's about to be played.
pub fn Position.turn(self) -> Int { @turns_played + 1 }

// The race isn't over, and you're on the carpet.
pub spec fn Position.is_in_play(self, course: Course) -> Bool {
  @race.outcome(course.floor) is none and course.floor.is_open(@race.you.stride.square)
}

// The position a turn later. The limit only keeps the count inside an Int.
pub spec fn Position.after(self, course: Course, foresight: Foresight, move: Move) -> Position {
  if @race.outcome(course.floor) is not none or @turns_played == Int.max_value() { return self }
  his = rival.choose(course, @race, foresight, @turns_played)
  Position { race: @race.after(course.floor, move, his), turns_played: @turns_played + 1 }
}

// Where you're next asked, or where the race ends. A refill passes without a question.
pub spec fn Position.after_choosing(
  self,
  course: Course,
  foresight: Foresight,
  move: Move,
) -> Position {
  next = @after(course, foresight, move)
  if next.race.you.glass is :spilled { next.after(course, foresight, :hold) } else { next }
}

// The race is sure to end by its limit. After 30 turns he walks in, and at worst he starts with a
// refill and spills at every move. These are the README's numbers, and not `rival.patience`, so
// that a slip in that constant can't change the claims as well.
pub spec fn Position.will_end_in_time(self, course: Course) -> Bool {
  limit = 31 + 2 * course.farthest()
  @turns_played <= limit
    and (@turns_played <= 30 or @turns_played + course.turns_at_worst(@race.him) <= limit)
}
