// One sitting at the terminal: it takes the player's lines, and returns the lines to print.
import ./board
import ./coach
import ./command { parse }
import ./observer { Observer }
import ./rooms { Room }
import ./trial { Progress, Trial, Turn }
import ./wording

// The help that you've had in one room, however often you've run it.
data Aid { hints: Int = 0, moves_taken_back: Int = 0 }

pub type Session { trial: Trial, aid: Aid, observer: Observer, pub readonly is_over: Bool }

spec fn Session.has_won_the_last_room(self) -> Bool {
  @trial.room == :unlisted_room and @trial.outcome() == :you_won
}

// The game goes on, and you aren't being asked for a move on a turn that you spend refilling.
pub spec fn Session.can_be_asked(self) -> Bool {
  not @is_over and not @has_won_the_last_room() and @trial.needs_no_refill()
}

spec fn Session.is_at_start_of(self, room: Room) -> Bool {
  @trial.is_at_start_of(room) and @can_be_asked()
}

pub fn Session.new(room: Room) -> Session {
  claim result.is_at_start_of(room)

  Session { trial: Trial.new(room), aid: Aid {}, observer: Observer.new(), is_over: false }
}

pub fn Session.greet(edit self) -> List<Text> {
  claim @is_at_start_of(old @trial.room)

  title: List<Text> = [wording.title, ""]
  title + wording.rules_lines() + @enter(@trial.room)
}

pub fn Session.answer(edit self, line: Str) -> List<Text> {
  proved require @can_be_asked()
  claim @is_over or @can_be_asked()

  spec before = old @trial
  spec ended = before.outcome()
  spec command = parse(line)
  claim @is_over == (command == :quit or @has_won_the_last_room())
  claim match command {
    :moves([move]) if ended is none and before.position.race.you.stride.allows(move) =>
      @trial.has_made(move, before) and @trial.goes_on_from(before, move)
    :moves(moves) if ended is none and moves.size > 1 => @trial.has_played_line(moves, before)
    :blank if ended == :you_won =>
      @is_at_start_of(@trial.room) and Int(@trial.room) == Int(before.room) + 1
    :blank if ended is not none => @is_at_start_of(before.room)
    :again => @is_at_start_of(before.room)
    :back if not before.choices.is_empty() => @trial.is_back_at(before.choices.size - 1, before)
    :back_to(turn) => @trial.is_back_on(turn, before)
    else => @trial.stands_as(before)
  }

  // No spill is a surprise. Only a line's first move had its forecast shown, so no other spills.
  claim @trial.has_not_spilled_since(before.choices.size + 1)

  is_racing = @trial.outcome() is none
  match parse(line) {
    :quit => {
      @is_over = true
      [wording.goodbye]
    }
    :help => wording.rules_lines() + [""] + @screen()
    :again => @enter(@trial.room)
    :back => @go_back(@trial.choices.last()?.turn())
    :back_to(turn) => @go_back(turn)
    :hint => @give_hint() + [@prompt()]
    :blank if not is_racing => @enter(@trial.next_room())
    :moves(moves) if is_racing => {
      progress = @trial.play_line(moves)
      @is_over = @trial.outcome() == :you_won and @trial.room.next() is none
      @report(progress, is_counted: moves.size > 1)
    }
    :moves(_) | :blank => [@prompt()]
    :unknown => [wording.not_understood, @prompt()]
  }
}

fn Session.enter(edit self, room: Room) -> List<Text> {
  claim @is_at_start_of(room)

  aid = if room == @trial.room { @aid } else { Aid {} }
  self = Session { ..Session.new(room), aid, observer: @observer }
  var lines: List<Text> = [""]
  lines.append(@observer.note_start(room))
  lines + [""] + @screen()
}

// Lays out the answer to a line of moves that has been played.
fn Session.report(edit self, progress: Progress, is_counted: Bool) -> List<Text> {
  var lines = List<Text>()
  if not progress.turns.is_empty() {
    observations = @observe(progress.turns)
    lines = [""] + observations + [""] + @scene()
  }

  if @is_over { return lines + [""] + @observer.note_last_word() }
  if progress.refusal is some(refusal) { lines.push(wording.reason(refusal)) }
  if is_counted and progress.moves_left > 0 {
    lines.push(wording.moves_not_played(progress.moves_left))
  }

  lines + [@prompt()]
}

// The observations of the turns that were just played, and of the finish if they ended the race.
fn Session.observe(edit self, turns: [Turn]) -> List<Text> {
  var lines = List<Text>()
  for turn in turns {
    lines.append(@observer.note_turn(@trial.room, @trial.course.floor, turn))
  }

  if @trial.outcome() is some(outcome) { lines.append(@observer.note_finish(@trial.room, outcome)) }

  lines
}

fn Session.go_back(edit self, turn: Int?) -> List<Text> {
  claim @trial.is_back_on(turn, old @trial)

  if @trial.choices.is_empty() { return [wording.nothing_to_take_back, @prompt()] }

  taken_back = @trial.go_back(turn) else return [wording.not_a_choice, @prompt()]
  @aid.moves_taken_back += taken_back
  var lines: List<Text> = [""]
  lines.append(@observer.note_going_back(@trial.room, @trial.position.turn()))
  lines + [""] + @screen()
}

fn Session.give_hint(edit self) -> List<Text> {
  // Advice says no more than is known. A race that goes on may yet be won after turn 15. That's
  // the README's number, and not `coach.last_turn`, so that a slip there can't change this as well.
  spec ended = (old @trial).outcome()
  claim result.any(line => line.starts_with("Too late")) == (ended is some(:he_won | :dead_heat))
  claim result.any(line => line.starts_with("No moves win by turn 15,"))
    == (ended is none
      and not coach.can_win(@trial.course, @trial.room.foresight, @trial.position, 15))

  outcome = @trial.outcome()
  if outcome == :you_won { return [wording.already_won] }
  if outcome is not none { return [wording.too_late(@trial.last_chance())] }
  if @trial.hint() is some(hint) {
    @aid.hints += 1
    return [wording.hint(hint)]
  }

  wording.no_win_in_time(@trial.last_chance())
}

fn Session.screen(self) -> List<Text> { @scene() + [@prompt()] }

// Where the race stands, or how it ended.
fn Session.scene(self) -> List<Text> {
  race = @trial.position.race
  if wording.verdict(@trial) is some(verdict) {
    afterword = if @trial.outcome() == :you_won {
      wording.credit(@aid.hints, @aid.moves_taken_back)
    } else {
      wording.last_chance(@trial.last_chance())
    }

    return board.map_lines(@trial.course.floor, race) + [verdict, afterword]
  }

  picture = board.room_lines(@trial.course, race, wording.heading(@trial))
  picture + [""] + board.choice_lines(@trial.course, race)
}

fn Session.prompt(self) -> Text { wording.prompt(@trial) }
