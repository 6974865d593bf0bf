// What playing and going back should do to a trial, for its claims and the session's. None of it
// runs.
part of trial

// You aren't left waiting on a turn that you spend refilling.
pub spec fn Trial.needs_no_refill(self) -> Bool {
  @position.race.you.glass is :full(_) or @outcome() is not none
}

pub spec fn Trial.is_at_start_of(self, room: Room) -> Bool {
  @room == room
    and @position.race == Race.new(@course.floor)
    and @position.turns_played == 0
    and @choices.is_empty()
}

pub spec fn Trial.stands_as(self, before: Trial) -> Bool {
  @room == before.room and @position == before.position and @choices == before.choices
}

// Where the move led depends only on the room and the position, and that position has been kept.
pub spec fn Trial.goes_on_from(self, before: Trial, move: Move) -> Bool {
  @position == before.position.after_choosing(before.course, before.room.foresight, move)
    and @choices == before.choices + [before.position]
}

// The race and its record are just as they were when you were about to make that choice.
pub spec fn Trial.is_back_at(self, at: Int, before: Trial) -> Bool {
  0 <= at < before.choices.size
    and @room == before.room
    and @position == before.choices[at]
    and @choices == before.choices[..at]
}

pub spec fn Trial.is_back_on(self, turn: Int?, before: Trial) -> Bool {
  match before.choices.find_where(
    choice => turn is some(number) and choice.turns_played + 1 == number
  ) {
    some(at) => @is_back_at(at, before)
    none => @stands_as(before)
  }
}

// The move did what its forecast said. If that was a spill it took one more turn, which refilled
// the glass, unless he had finished by then.
pub spec fn Trial.has_made(self, move: Move, before: Trial) -> Bool {
  shown = before.position.race.forecast(before.course.floor, move)
  turns = @position.turns_played - before.position.turns_played
  if @room != before.room { return false }
  if shown.glass is :full(_) { return turns == 1 and @position.race.you == shown }

  @position.race.you.stride == shown.stride and match @position.race.you.glass {
    :full(_) => turns == 2 and @position.race.you.sent == 0
    :spilled => turns == 1 and @outcome() == :he_won
  }
}

// Where you made that choice of this race. After the last of them comes where you are now.
spec fn Trial.position_at(self, at: Int) -> Position { @choices.get(at) else @position }

// Whether a line goes on to this move, when it has played that many.
spec fn is_playable(course: Course, race: Race, move: Move, played: Int) -> Bool {
  race.outcome(course.floor) is none
    and race.you.stride.allows(move)
    and (played == 0 or race.forecast(course.floor, move).glass is :full(_))
}

// Each move was playable, led where it does on a line of its own, and was kept as its own choice.
spec fn Trial.has_played(self, moves: [Move], before: Trial) -> Bool {
  start = before.choices.size
  @room == before.room
    and @choices.size == start + moves.size
    and @choices[..start] == before.choices
    and @position_at(start) == before.position
    and every at, move in moves {
      is_playable(before.course, @position_at(start + at).race, move, at)
        and @position_at(start + at + 1)
          == @position_at(start + at).after_choosing(before.course, before.room.foresight, move)
    }
}

// The line was played up to the first move that wasn't playable, and no further.
pub spec fn Trial.has_played_line(self, moves: [Move], before: Trial) -> Bool {
  played = @choices.size - before.choices.size
  0 <= played <= moves.size
    and @has_played(moves[..played], before)
    and (played == moves.size
      or not is_playable(before.course, @position.race, moves[played], played))
}

// From that choice on, no turn went on a refill, and none is owed.
pub spec fn Trial.has_not_spilled_since(self, at: Int) -> Bool {
  choice = @choices.get(at) else return true
  @position.turns_played - choice.turns_played == @choices.size - at
    and @position.race.you.glass is :full(_)
}
