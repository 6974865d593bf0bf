// One sitting at the terminal: it takes the player's lines, and returns the lines to print.
import ./board
import ./coach
import ./command { parse }
import ./course { Course }
import ./observer { Observer, Turn }
import ./position { Position }
import ./race { Outcome, Race }
import ./rival
import ./rooms { Room }
import ./walking { Move }

const rules = """
  You are A. Get a full glass to the far table [*] before B does. B is a tray at
  shoulder height. You both move at once, and you can walk through him.

  Each turn, type one move. You then go 0, 1 or 2 squares, by your pace.
    f faster -2     l left -1     h hold 0     r right +1     s slower +2
  The number is the ripple that the move makes. If you bump a table [o] or a
  wall you stop dead, and the ripple is +3 instead.

  Water swings: what was +2 on one turn is -2 on the next. Your ripple is added
  to your glass now, and to his a turn later. His are added to yours likewise.
  Past +3 or -3 the glass spills, and you lose a turn refilling it.
  If it spills as you arrive, you have to refill it before it counts.

  "To go" is the fewest turns left if nothing more is spilled. The doors are
  equally far, so time your lurches to calm your water and upset his.

  You can type several moves on one line, such as frlf. The line stops at a
  verdict, an impossible move, or before any move but its first that would spill
  your glass, and you're told how many moves weren't played.

  Type back to take back your last move, or back 5 to return to turn 5, even
  after a verdict. Type hint for the move that wins soonest. Hints look no
  further than turn 15. If no moves win by then, you're told your last chance to
  win by turn 15. A later win still counts, and any win lists your help.
  """

// The help that you've had in one room, however often you've run it.
data Aid { hints: Int = 0, moves_taken_back: Int = 0 }

pub type Session {
  room: Room,
  course: Course,
  position: Position,
  choices: List<Position>,  // where you chose each move of this race, as it now stands
  aid: Aid,
  observer: Observer,
  pub readonly is_over: Bool,
}
  claim identical(@course, Course.new(@room.plan))

  // Every race ends, whatever you do, and wherever you go back to.
  claim @position.will_end_in_time(@course)
  claim every choice in @choices { choice.will_end_in_time(@course) }

  // Going back can only lead to an earlier turn, on which you could be asked for a move.
  claim @course.floor.is_open(@position.race.you.stride.square)
  claim every choice in @choices {
    choice.is_in_play(@course)
      and choice.race.you.glass is :full(_)
      and choice.turns_played < @position.turns_played
  }
  claim every later in 0..@choices.size {
    every at in 0..later { @choices[at].turns_played < @choices[later].turns_played }
  }

spec fn Session.is_at_start_of(self, room: Room) -> Bool {
  @room == room
    and @position.race == Race.new(@course.floor)
    and @position.turns_played == 0
    and @choices.is_empty()
    and @can_be_asked()
}

spec fn Session.stands_as(self, before: Session) -> Bool {
  @room == before.room and @position == before.position and @choices == before.choices
}

// Where the move led depends only on the room and the position, and that position has been kept.
spec fn Session.goes_on_from(self, before: Session, move: Move) -> Bool {
  @position == before.position.after_choosing(before.course, before.room.foresight, move)
    and @choices == before.choices + [before.position]
}

// The race and its record are just as they were when you were about to make that choice.
spec fn Session.is_back_at(self, at: Int, before: Session) -> Bool {
  0 <= at < before.choices.size
    and @room == before.room
    and @position == before.choices[at]
    and @choices == before.choices[..at]
}

spec fn Session.is_back_on(self, turn: Int?, before: Session) -> Bool {
  match before.choices.find_where(
    choice => turn is some(number) and choice.turns_played + 1 == number
  ) {
    some(at) => @is_back_at(at, before)
    none => @stands_as(before)
  }
}

// The move did what its forecast said. If that was a spill it took one more turn, which refilled
// the glass, unless he had finished by then.
spec fn Session.has_made(self, move: Move, before: Session) -> Bool {
  shown = before.position.race.forecast(before.course.floor, move)
  turns = @position.turns_played - before.position.turns_played
  if @room != before.room { return false }
  if shown.glass is :full(_) { return turns == 1 and @position.race.you == shown }

  @position.race.you.stride == shown.stride and match @position.race.you.glass {
    :full(_) => turns == 2 and @position.race.you.sent == 0
    :spilled => turns == 1 and @position.race.outcome(@course.floor) == :he_won
  }
}

// Where you made that choice of this race. After the last of them comes where you are now.
spec fn Session.position_at(self, at: Int) -> Position { @choices.get(at) else @position }

// Whether a line goes on to this move, when it has played that many.
spec fn is_playable(course: Course, race: Race, move: Move, played: Int) -> Bool {
  race.outcome(course.floor) is none
    and race.you.stride.allows(move)
    and (played == 0 or race.forecast(course.floor, move).glass is :full(_))
}

// Each move was playable, led where it does on a line of its own, and was kept as its own choice.
spec fn Session.has_played(self, moves: [Move], before: Session) -> Bool {
  start = before.choices.size
  @room == before.room
    and @choices.size == start + moves.size
    and @choices[..start] == before.choices
    and @position_at(start) == before.position
    and every at, move in moves {
      is_playable(before.course, @position_at(start + at).race, move, at)
        and @position_at(start + at + 1)
          == @position_at(start + at).after_choosing(before.course, before.room.foresight, move)
    }
}

// The line was played up to the first move that wasn't playable, and no further.
spec fn Session.has_played_line(self, moves: [Move], before: Session) -> Bool {
  played = @choices.size - before.choices.size
  0 <= played <= moves.size
    and @has_played(moves[..played], before)
    and (played == moves.size
      or not is_playable(before.course, @position.race, moves[played], played))
}

// From that choice on, no turn went on a refill, and none is owed.
spec fn Session.has_not_spilled_since(self, at: Int) -> Bool {
  choice = @choices.get(at) else return true
  @position.turns_played - choice.turns_played == @choices.size - at
    and @position.race.you.glass is :full(_)
}

spec fn Session.has_won_the_last_room(self) -> Bool {
  @room == :unlisted_room and @position.race.outcome(@course.floor) == :you_won
}

// The game goes on, and you aren't being asked for a move on a turn that you spend refilling.
pub spec fn Session.can_be_asked(self) -> Bool {
  not @is_over
    and not @has_won_the_last_room()
    and (@position.race.you.glass is :full(_) or @position.race.outcome(@course.floor) is not none)
}

pub fn Session.new(room: Room) -> Session {
  claim result.is_at_start_of(room)

  course = Course.new(room.plan)
  position = Position.start(course.floor)
  Session {
    room,
    course,
    position,
    choices: [],
    aid: Aid {},
    observer: Observer.new(),
    is_over: false,
  }
}

pub fn Session.greet(edit self) -> List<Text> {
  claim @is_at_start_of(old @room)

  title: List<Text> = ["THE OTHER WAITER'S GLASS", ""]
  title + rules_lines() + @enter(@room)
}

pub fn Session.answer(edit self, line: Str) -> List<Text> {
  proved require @can_be_asked()
  claim @is_over or @can_be_asked()

  spec before = old self
  spec ended = before.position.race.outcome(before.course.floor)
  spec command = parse(line)
  claim @is_over == (command == :quit or @has_won_the_last_room())
  claim match command {
    :moves([move]) if ended is none and before.position.race.you.stride.allows(move) =>
      @has_made(move, before) and @goes_on_from(before, move)
    :moves(moves) if ended is none and moves.size > 1 => @has_played_line(moves, before)
    :blank if ended == :you_won => @is_at_start_of(@room) and Int(@room) == Int(before.room) + 1
    :blank if ended is not none => @is_at_start_of(before.room)
    :again => @is_at_start_of(before.room)
    :back if not before.choices.is_empty() => @is_back_at(before.choices.size - 1, before)
    :back_to(turn) => @is_back_on(turn, before)
    else => @stands_as(before)
  }

  // No spill is a surprise. Only a line's first move had its forecast shown, so no other spills.
  claim @has_not_spilled_since(before.choices.size + 1)

  outcome = @position.race.outcome(@course.floor)
  match parse(line) {
    :quit => {
      @is_over = true
      ["You set down the tray."]
    }
    :help => rules_lines() + [""] + @screen()
    :again => @enter(@room)
    :back => @go_back(@choices.last()?.turn())
    :back_to(turn) => @go_back(turn)
    :hint => @give_hint() + [@prompt()]
    :blank if outcome is some(last) => @enter(@room_after(last))
    :moves(moves) if outcome is none => @attempt(moves)
    :moves(_) | :blank => [@prompt()]
    :unknown => ["That line isn't understood.", @prompt()]
  }
}

fn rules_lines() -> List<Text> { rules.lines().map(line => "{line}") }

fn Session.enter(edit self, room: Room) -> List<Text> {
  claim @is_at_start_of(room)

  aid = if room == @room { @aid } else { Aid {} }
  self = Session { ..Session.new(room), aid, observer: @observer }
  var lines: List<Text> = [""]
  lines.append(@observer.note_start(room))
  lines + [""] + @screen()
}

fn Session.room_after(self, outcome: Outcome) -> Room {
  if outcome != :you_won { return @room }
  @room.next() else panic("winning the last room ends the session")
}

// Plays the moves of one line, until the race ends or one of them is refused.
fn Session.attempt(edit self, moves: [Move]) -> List<Text> {
  proved require @can_be_asked() and @position.race.outcome(@course.floor) is none
  claim identical(@course, old @course) and @is_over == @has_won_the_last_room()
  claim @has_played_line(moves, old self) and @has_not_spilled_since((old @choices).size + 1)
  claim if @choices.size == (old @choices).size + 1 { @has_made(moves[0], old self) }

  var observations = List<Text>(), played = 0, reason: Text? = none
  while played < moves.size and @position.race.outcome(@course.floor) is none {
    invariant identical(@course, old @course) and @is_over == @has_won_the_last_room()
    invariant @position.race.you.glass is :full(_)
      or @position.race.outcome(@course.floor) is not none
    invariant 0 <= played <= moves.size and @has_played(moves[..played], old self)
    invariant @has_not_spilled_since((old @choices).size + 1)
    invariant if played == 1 { @has_made(moves[0], old self) }

    reason = @refusal(moves[played], is_forecast_shown: played == 0)
    if reason is not none { break }
    observations.append(@make(moves[played]))
    played += 1
  }

  var lines = List<Text>()
  if played > 0 { lines = [""] + observations + [""] + @scene() }
  if @is_over { return lines + [""] + @observer.note_last_word() }
  if reason is some(text) { lines.push(text) }
  if moves.size > 1 and played < moves.size {
    lines.push("Moves not played: {moves.size - played}.")
  }

  lines + [@prompt()]
}

// Why that move isn't played. This is none if it is.
fn Session.refusal(self, move: Move, is_forecast_shown: Bool) -> Text? {
  if not @position.race.you.stride.allows(move) {
    return if move == :faster { "You're already running." } else { "You're already still." }
  }

  // No spill is a surprise, so you can only spill by a move whose row you've been shown.
  if not is_forecast_shown and @position.race.forecast(@course.floor, move).glass is :spilled {
    return "Your next move, {move.key()} ({move.name}), would spill."
  }

  none
}

// Returns the observations of the move, of any refill, and of the finish if it ends the race.
fn Session.make(edit self, move: Move) -> List<Text> {
  proved require @can_be_asked() and @position.race.outcome(@course.floor) is none
  claim identical(@course, old @course) and @is_over == @has_won_the_last_room()
  claim @has_made(move, old self) and @goes_on_from(old self, move)

  asked_at = @position
  var lines = @play_turn(move)
  @choices.push(asked_at)

  // There's nothing to choose on the turn that you refill, so it passes without a question.
  if @position.race.you.glass is :spilled and @position.race.outcome(@course.floor) is none {
    lines.append(@play_turn(:hold))
  }

  if @position.race.outcome(@course.floor) is some(outcome) {
    lines.append(@observer.note_finish(@room, outcome))
    @is_over = outcome == :you_won and @room.next() is none
  }

  lines
}

// Returns the observation of the turn.
fn Session.play_turn(edit self, your_move: Move) -> List<Text> {
  // A race stops when someone has finished.
  proved require @position.race.outcome(@course.floor) is none
  claim @position.turns_played == old @position.turns_played + 1

  // His move comes from the race as it stood, and not from your move, and room N's looks N ahead.
  spec his =
    rival.choose(old @course, old @position.race, Int(old @room) + 1, old @position.turns_played)
  claim @position.race == (old @position.race).after(@course.floor, your_move, his)

  his_move = rival.choose(@course, @position.race, @room.foresight, @position.turns_played)
  turn = Turn { number: @position.turn(), before: @position.race, your_move, his_move }
  @position = Position {
    race: turn.before.after(@course.floor, your_move, his_move),
    turns_played: turn.number,
  }

  @observer.note_turn(@room, @course.floor, turn)
}

fn Session.go_back(edit self, turn: Int?) -> List<Text> {
  claim @is_back_on(turn, old self)

  if @choices.is_empty() {
    return ["There's no move to take back in this race.", @prompt()]
  }

  at = @choices.find_where(choice => choice.turn() == turn)
    else return ["That isn't a turn on which you chose a move in this race.", @prompt()]

  @position = @choices[at]
  @aid.moves_taken_back += @choices.size - at
  @choices.truncate(at)
  var lines: List<Text> = [""]
  lines.append(@observer.note_going_back(@room, @position.turn()))
  lines + [""] + @screen()
}

fn Session.give_hint(edit self) -> List<Text> {
  // Advice says no more than is known. A race that goes on may yet be won after turn 15. That's
  // the README's number, and not `coach.last_turn`, so that a slip there can't change this as well.
  spec ended = (old @position.race).outcome((old @course).floor)
  claim result.any(line => line.starts_with("Too late")) == (ended is some(:he_won | :dead_heat))
  claim result.any(line => line.starts_with("No moves win by turn 15,"))
    == (ended is none and not coach.can_win(@course, @room.foresight, @position, 15))

  outcome = @position.race.outcome(@course.floor)
  if outcome == :you_won { return ["You have already won."] }
  if outcome is not none { return ["Too late. {@last_chance()}"] }
  if coach.hint(@course, @room.foresight, @position) is some(hint) {
    @aid.hints += 1
    return ["Hint: {hint.move.key()} ({hint.move.name}) can win on turn {hint.winning_turn}."]
  }

  [
    "No moves win by turn {coach.last_turn}, and hints look no further. A later win still counts.",
    @last_chance(),
  ]
}

fn Session.screen(self) -> List<Text> { @scene() + [@prompt()] }

// Where the race stands, or how it ended.
fn Session.scene(self) -> List<Text> {
  if @position.race.outcome(@course.floor) is some(outcome) {
    var lines =
      board.map_lines(@course.floor, @position.race) + [verdict(outcome, @position.turns_played)]
    lines.push(if outcome == :you_won { credit(@aid) } else { @last_chance() })
    return lines
  }

  heading = "Room {@room.number()} of {Room.all.size}, {@room.title}, turn {@position.turn()}"
  picture = board.room_lines(@course, @position.race, heading)
  picture + [""] + board.choice_lines(@course, @position.race)
}

fn verdict(outcome: Outcome, turns: Int) -> Text {
  match outcome {
    :you_won => "You get a full glass to the far table first, in {turns} turns. You win."
    :he_won => "He gets a full glass to the far table first, in {turns} turns. You lose."
    :dead_heat => "You both get a full glass to the far table, in {turns} turns. Nobody wins."
  }
}

fn credit(aid: Aid) -> Text {
  if aid == Aid {} { return "Unaided." }
  "Hints: {aid.hints}. Moves taken back: {aid.moves_taken_back}."
}

fn Session.last_chance(self) -> Text {
  chance = coach.last_chance(@course, @room.foresight, @choices)
    else panic("every room can be won in time from its first turn")
  turn = chance.turn()
  "Your last chance to win by turn {coach.last_turn} was turn {turn}: type back {turn}."
}

fn Session.prompt(self) -> Text {
  match @position.race.outcome(@course.floor) {
    none => {
      keys = Move.all.filter(move => @position.race.you.stride.allows(move)).map(move => move.key())
      back = if @choices.is_empty() { "" } else { "back, " }
      "Your move? Type {keys.join(", ")}, or hint, {back}help, again or quit."
    }
    some(:you_won) =>
      "Press Enter for the {@room_after(:you_won).title}, or type back, again or quit."
    some(:he_won | :dead_heat) => "Press Enter to try this room again, or type back or quit."
  }
}
