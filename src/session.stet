// One sitting at the terminal: it takes the player's lines, and returns the lines to print.
import ./board
import ./coach
import ./command { parse }
import ./observer { Observer }
import ./rooms { Room }
import ./trial { Progress, Refusal, Trial, Turn }
import ./walking { Move }

const rules = """
  You are A. Get a full glass to the far table [*] before B does. B is a tray at
  shoulder height. You both move at once, and you can walk through him.

  Each turn, type one move. You then go 0, 1 or 2 squares, by your pace.
    f faster -2     l left -1     h hold 0     r right +1     s slower +2
  The number is the ripple that the move makes. If you bump a table [o] or a
  wall you stop dead, and the ripple is +3 instead.

  Water swings: what was +2 on one turn is -2 on the next. Your ripple is added
  to your glass now, and to his a turn later. His are added to yours likewise.
  Past +3 or -3 the glass spills, and you lose a turn refilling it.
  If it spills as you arrive, you have to refill it before it counts.

  "To go" is the fewest turns left if nothing more is spilled. The doors are
  equally far, so time your lurches to calm your water and upset his.

  You can type several moves on one line, such as frlf. The line stops at a
  verdict, an impossible move, or before any move but its first that would spill
  your glass, and you're told how many moves weren't played.

  Type back to take back your last move, or back 5 to return to turn 5, even
  after a verdict. Type hint for the move that wins soonest. Hints look no
  further than turn 15. If no moves win by then, you're told your last chance to
  win by turn 15. A later win still counts, and any win lists your help.
  """

// The help that you've had in one room, however often you've run it.
data Aid { hints: Int = 0, moves_taken_back: Int = 0 }

pub type Session { trial: Trial, aid: Aid, observer: Observer, pub readonly is_over: Bool }

spec fn Session.has_won_the_last_room(self) -> Bool {
  @trial.room == :unlisted_room and @trial.outcome() == :you_won
}

// The game goes on, and you aren't being asked for a move on a turn that you spend refilling.
pub spec fn Session.can_be_asked(self) -> Bool {
  not @is_over and not @has_won_the_last_room() and @trial.needs_no_refill()
}

spec fn Session.is_at_start_of(self, room: Room) -> Bool {
  @trial.is_at_start_of(room) and @can_be_asked()
}

pub fn Session.new(room: Room) -> Session {
  claim result.is_at_start_of(room)

  Session { trial: Trial.new(room), aid: Aid {}, observer: Observer.new(), is_over: false }
}

pub fn Session.greet(edit self) -> List<Text> {
  claim @is_at_start_of(old @trial.room)

  title: List<Text> = ["THE OTHER WAITER'S GLASS", ""]
  title + rules_lines() + @enter(@trial.room)
}

pub fn Session.answer(edit self, line: Str) -> List<Text> {
  proved require @can_be_asked()
  claim @is_over or @can_be_asked()

  spec before = old @trial
  spec ended = before.outcome()
  spec command = parse(line)
  claim @is_over == (command == :quit or @has_won_the_last_room())
  claim match command {
    :moves([move]) if ended is none and before.position.race.you.stride.allows(move) =>
      @trial.has_made(move, before) and @trial.goes_on_from(before, move)
    :moves(moves) if ended is none and moves.size > 1 => @trial.has_played_line(moves, before)
    :blank if ended == :you_won =>
      @is_at_start_of(@trial.room) and Int(@trial.room) == Int(before.room) + 1
    :blank if ended is not none => @is_at_start_of(before.room)
    :again => @is_at_start_of(before.room)
    :back if not before.choices.is_empty() => @trial.is_back_at(before.choices.size - 1, before)
    :back_to(turn) => @trial.is_back_on(turn, before)
    else => @trial.stands_as(before)
  }

  // No spill is a surprise. Only a line's first move had its forecast shown, so no other spills.
  claim @trial.has_not_spilled_since(before.choices.size + 1)

  is_racing = @trial.outcome() is none
  match parse(line) {
    :quit => {
      @is_over = true
      ["You set down the tray."]
    }
    :help => rules_lines() + [""] + @screen()
    :again => @enter(@trial.room)
    :back => @go_back(@trial.choices.last()?.turn())
    :back_to(turn) => @go_back(turn)
    :hint => @give_hint() + [@prompt()]
    :blank if not is_racing => @enter(@trial.next_room())
    :moves(moves) if is_racing => {
      progress = @trial.play_line(moves)
      @is_over = @trial.outcome() == :you_won and @trial.room.next() is none
      @report(progress, is_counted: moves.size > 1)
    }
    :moves(_) | :blank => [@prompt()]
    :unknown => ["That line isn't understood.", @prompt()]
  }
}

fn rules_lines() -> List<Text> { rules.lines().map(line => "{line}") }

fn Session.enter(edit self, room: Room) -> List<Text> {
  claim @is_at_start_of(room)

  aid = if room == @trial.room { @aid } else { Aid {} }
  self = Session { ..Session.new(room), aid, observer: @observer }
  var lines: List<Text> = [""]
  lines.append(@observer.note_start(room))
  lines + [""] + @screen()
}

// Lays out the answer to a line of moves that has been played.
fn Session.report(edit self, progress: Progress, is_counted: Bool) -> List<Text> {
  var lines = List<Text>()
  if not progress.turns.is_empty() {
    observations = @observe(progress.turns)
    lines = [""] + observations + [""] + @scene()
  }

  if @is_over { return lines + [""] + @observer.note_last_word() }
  if progress.refusal is some(refusal) { lines.push(reason(refusal)) }
  if is_counted and progress.moves_left > 0 {
    lines.push("Moves not played: {progress.moves_left}.")
  }

  lines + [@prompt()]
}

// The observations of the turns that were just played, and of the finish if they ended the race.
fn Session.observe(edit self, turns: [Turn]) -> List<Text> {
  var lines = List<Text>()
  for turn in turns {
    lines.append(@observer.note_turn(@trial.room, @trial.course.floor, turn))
  }

  if @trial.outcome() is some(outcome) { lines.append(@observer.note_finish(@trial.room, outcome)) }

  lines
}

fn reason(refusal: Refusal) -> Text {
  match refusal {
    :impossible(:faster) => "You're already running."
    :impossible(_) => "You're already still."
    :would_spill(move) => "Your next move, {move.key()} ({move.name}), would spill."
  }
}

fn Session.go_back(edit self, turn: Int?) -> List<Text> {
  claim @trial.is_back_on(turn, old @trial)

  if @trial.choices.is_empty() {
    return ["There's no move to take back in this race.", @prompt()]
  }

  taken_back = @trial.go_back(turn)
    else return ["That isn't a turn on which you chose a move in this race.", @prompt()]

  @aid.moves_taken_back += taken_back
  var lines: List<Text> = [""]
  lines.append(@observer.note_going_back(@trial.room, @trial.position.turn()))
  lines + [""] + @screen()
}

fn Session.give_hint(edit self) -> List<Text> {
  // Advice says no more than is known. A race that goes on may yet be won after turn 15. That's
  // the README's number, and not `coach.last_turn`, so that a slip there can't change this as well.
  spec ended = (old @trial).outcome()
  claim result.any(line => line.starts_with("Too late")) == (ended is some(:he_won | :dead_heat))
  claim result.any(line => line.starts_with("No moves win by turn 15,"))
    == (ended is none
      and not coach.can_win(@trial.course, @trial.room.foresight, @trial.position, 15))

  outcome = @trial.outcome()
  if outcome == :you_won { return ["You have already won."] }
  if outcome is not none { return ["Too late. {@last_chance()}"] }
  if @trial.hint() is some(hint) {
    @aid.hints += 1
    return ["Hint: {hint.move.key()} ({hint.move.name}) can win on turn {hint.winning_turn}."]
  }

  [
    "No moves win by turn {coach.last_turn}, and hints look no further. A later win still counts.",
    @last_chance(),
  ]
}

fn Session.screen(self) -> List<Text> { @scene() + [@prompt()] }

// Where the race stands, or how it ended.
fn Session.scene(self) -> List<Text> {
  race = @trial.position.race
  if verdict(@trial) is some(said) {
    afterword = if @trial.outcome() == :you_won { credit(@aid) } else { @last_chance() }
    return board.map_lines(@trial.course.floor, race) + [said, afterword]
  }

  room = @trial.room
  heading = "Room {room.number()} of {Room.all.size}, {room.title}, turn {@trial.position.turn()}"
  board.room_lines(@trial.course, race, heading) + [""] + board.choice_lines(@trial.course, race)
}

// This is none while the race goes on.
pub fn verdict(trial: Trial) -> Text? {
  turns = trial.position.turns_played
  match try trial.outcome() {
    :you_won => "You get a full glass to the far table first, in {turns} turns. You win."
    :he_won => "He gets a full glass to the far table first, in {turns} turns. You lose."
    :dead_heat => "You both get a full glass to the far table, in {turns} turns. Nobody wins."
  }
}

fn credit(aid: Aid) -> Text {
  if aid == Aid {} { return "Unaided." }
  "Hints: {aid.hints}. Moves taken back: {aid.moves_taken_back}."
}

fn Session.last_chance(self) -> Text {
  turn = @trial.last_chance()
  "Your last chance to win by turn {coach.last_turn} was turn {turn}: type back {turn}."
}

fn Session.prompt(self) -> Text {
  match @trial.outcome() {
    none => {
      stride = @trial.position.race.you.stride
      keys = Move.all.filter(move => stride.allows(move)).map(move => move.key())
      back = if @trial.choices.is_empty() { "" } else { "back, " }
      "Your move? Type {keys.join(", ")}, or hint, {back}help, again or quit."
    }
    some(:you_won) => "Press Enter for the {@trial.next_room().title}, or type back, again or quit."
    some(:he_won | :dead_heat) => "Press Enter to try this room again, or type back or quit."
  }
}
