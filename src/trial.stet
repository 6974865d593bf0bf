// One running of a room: where the race stands, and the choices that led there. Nothing here is
// worded for the player.
part playing

import ./coach { Hint }
import ./course { Course }
import ./position { Position }
import ./race { Outcome, Race }
import ./rival
import ./rooms { Room }
import ./walking { Move }

pub type Trial {
  pub readonly room: Room,
  pub readonly course: Course,
  pub readonly position: Position,
  pub readonly choices: List<Position>,  // where you chose each move of this race, as it now stands
}
  claim identical(@course, Course.new(@room.plan))

  // Every race ends, whatever you do, and wherever you go back to.
  claim @position.will_end_in_time(@course)
  claim every choice in @choices { choice.will_end_in_time(@course) }

  // Going back can only lead to an earlier turn, on which you could be asked for a move.
  claim @course.floor.is_open(@position.race.you.stride.square)
  claim every choice in @choices {
    choice.is_in_play(@course)
      and choice.race.you.glass is :full(_)
      and choice.turns_played < @position.turns_played
  }
  claim every later in 0..@choices.size {
    every at in 0..later { @choices[at].turns_played < @choices[later].turns_played }
  }

// One turn, as it was chosen.
pub data Turn { number: Int, before: Race, your_move: Move, his_move: Move }

// Why a move wasn't played.
pub type Refusal = impossible(Move) | would_spill(Move)

// What came of a line of moves. Its turns include any refills.
pub data Progress { turns: List<Turn>, moves_left: Int, refusal: Refusal? }

pub fn Trial.new(room: Room) -> Trial {
  claim result.is_at_start_of(room) and result.outcome() != :you_won

  course = Course.new(room.plan)
  Trial { room, position: Position.start(course.floor), course, choices: [] }
}

// This is none while the race goes on.
pub fn Trial.outcome(self) -> Outcome? {
  // Other claims are worded by this function, so a slip in it mustn't go unnoticed.
  claim result == @position.race.outcome(@course.floor)

  @position.race.outcome(@course.floor)
}

// Plays the moves of one line, until the race ends or one of them is refused.
pub fn Trial.play_line(edit self, moves: [Move]) -> Progress {
  proved require @needs_no_refill() and @outcome() is none
  claim identical(@course, old @course) and @needs_no_refill()
  claim @has_played_line(moves, old self) and @has_not_spilled_since((old @choices).size + 1)
  claim if @choices.size == (old @choices).size + 1 { @has_made(moves[0], old self) }

  var turns = List<Turn>(), played = 0, refusal: Refusal? = none
  while played < moves.size and @outcome() is none {
    invariant identical(@course, old @course) and @needs_no_refill()
    invariant 0 <= played <= moves.size and @has_played(moves[..played], old self)
    invariant @has_not_spilled_since((old @choices).size + 1)
    invariant if played == 1 { @has_made(moves[0], old self) }

    refusal = @refusal(moves[played], is_forecast_shown: played == 0)
    if refusal is not none { break }
    turns.append(@make(moves[played]))
    played += 1
  }

  Progress { turns, moves_left: moves.size - played, refusal }
}

// This is none if the move may be played.
fn Trial.refusal(self, move: Move, is_forecast_shown: Bool) -> Refusal? {
  race = @position.race
  if not race.you.stride.allows(move) { return :impossible(move) }

  // No spill is a surprise, so you can only spill by a move whose row you've been shown.
  if not is_forecast_shown and race.forecast(@course.floor, move).glass is :spilled {
    return :would_spill(move)
  }

  none
}

// Returns the turn of the move, and that of any refill.
fn Trial.make(edit self, move: Move) -> List<Turn> {
  proved require @needs_no_refill() and @outcome() is none
  claim identical(@course, old @course) and @needs_no_refill()
  claim @has_made(move, old self) and @goes_on_from(old self, move)

  asked_at = @position
  var turns: List<Turn> = [@play_turn(move)]
  @choices.push(asked_at)

  // There's nothing to choose on the turn that you refill, so it passes without a question.
  if @position.race.you.glass is :spilled and @outcome() is none { turns.push(@play_turn(:hold)) }

  turns
}

fn Trial.play_turn(edit self, your_move: Move) -> Turn {
  proved require @outcome() is none  // A race stops when someone has finished.
  spec was = old @position
  claim @position.turns_played == was.turns_played + 1

  // His move comes from the race as it stood, and not from your move, and room N's looks N ahead.
  spec his = rival.choose(old @course, was.race, Int(old @room) + 1, was.turns_played)
  claim @position.race == was.race.after(@course.floor, your_move, his)

  before = @position.race
  number = @position.turn()
  his_move = rival.choose(@course, before, @room.foresight, @position.turns_played)
  @position = Position {
    race: before.after(@course.floor, your_move, his_move),
    turns_played: number,
  }

  Turn { number, before, your_move, his_move }
}

// Returns how many moves were taken back. This is none if you didn't choose a move on that turn.
pub fn Trial.go_back(edit self, turn: Int?) -> Int? {
  claim @is_back_on(turn, old self)

  at = try @choices.find_where(choice => choice.turn() == turn)
  taken_back = @choices.size - at
  @position = @choices[at]
  @choices.truncate(at)
  taken_back
}

pub fn Trial.hint(self) -> Hint? {
  proved require @outcome() is none

  coach.hint(@course, @room.foresight, @position)
}

// The turn of your last chance, in a race that you can no longer win in time.
pub fn Trial.last_chance(self) -> Int {
  chance = coach.last_chance(@course, @room.foresight, @choices)
    else panic("every room can be won in time from its first turn")
  chance.turn()
}

// Where the next race is run, once this one has its verdict.
pub fn Trial.next_room(self) -> Room {
  if @outcome() != :you_won { return @room }
  @room.next() else panic("winning the last room ends the session")
}
