import ./race { Race }
import ./racing { winning_line }
import ./reading { read_his_water, read_row, read_screen }
import ./walking { Move }

// A sitting, with what the player has been shown. It's here because it looks inside a Session, and
// the tests in the other files that play whole games use it too.
pub data Game {
  session: Session,
  answer: List<Text>,   // to the last line, or else the greeting
  printed: List<Text>,  // in the whole sitting
}

pub fn Game.new(room: Room) -> Game {
  var session = Session.new(room)
  greeting = session.greet()
  Game { session, answer: greeting, printed: greeting }
}

// A new game, in which these lines have been typed.
pub fn Game.after(room: Room, lines: [Text]) -> Game {
  var game = Game.new(room)
  _ = game.type_in(lines)
  game
}

// Returns the answer to the last of the lines.
pub fn Game.type_in(edit self, lines: [Text]) -> Text {
  for line in lines {
    @answer = @session.answer(line)
    @printed.extend(@answer)
  }

  @answer.join("\n")
}

// A line for each letter.
pub fn one_by_one(keys: Str) -> List<Text> { keys.char_list().map(key => "{key}") }

pub fn Game.trial(self) -> read Trial { @session.trial }
pub fn Game.race(self) -> Race { @session.trial.position.race }
pub fn Game.turn(self) -> Int { @session.trial.position.turn() }
pub fn Game.is_racing(self) -> Bool { @session.trial.outcome() is none }
pub fn Game.screen(self) -> List<Text> { @session.screen() }
pub fn Game.prompt(self) -> Text { @session.prompt() }

// The line gets one line and the prompt, and changes nothing, even for the observer.
pub fn Game.expect_refuses(edit self, line: Str, reason: Str) {
  before = copy @session
  _ = @type_in([line])
  expect @answer == [reason, before.prompt()] and @session == before
}

// Returns the advice, which is followed by the prompt and leaves the race and the observer alone.
pub fn Game.ask_for_hint(edit self) -> Text {
  before = copy @session
  answer = @type_in(["hint"])
  expect @session == Session { ..before, aid: @session.aid }
  answer.strip_suffix("\n{before.prompt()}") else panic("advice isn't followed by the prompt")
}

pub const nothing_to_take_back = "There's no move to take back in this race."

pub fn last_chance_was(turn: Int) -> Text {
  "Your last chance to win by turn 15 was turn {turn}: type back {turn}."
}

// A line for a test to draw.
pub type Line =
  | move(Move)
  | moves(Move, Move, Move)
  | back
  | back_to(SmallTurn)
  | blank
  | again
  | help
  | other(Text)

pub type SmallTurn = Int where 0 <= it <= 8

pub fn Line.typed(self) -> Text {
  match self {
    :move(move) => move.key()
    :moves(first, second, third) => "{first.key()}{second.key()} {third.key()}"
    :back => "back"
    :back_to(turn) => "back {turn}"
    :blank => ""
    :again => "again"
    :help => "help"
    :other(text) => text
  }
}

// Types each letter as a line, and returns the answer to the last.
fn Session.type_keys(edit self, keys: Str) -> Text {
  var answer = ""
  for key in keys.chars { answer = @answer("{key}").join("\n") }
  answer
}

test "a line that isn't a possible move costs no turn" {
  var session = Session.new(:breakfast_room)
  before = session.trial.position.race
  expect session.answer(each("", "s", "help", "dance")).last() == session.prompt()
  expect session.trial.position.race == before and session.trial.position.turns_played == 0
}

test "a line that isn't understood is told so, in a race or after it, and a blank one isn't" {
  var session = Session.new(:breakfast_room)
  expect session.answer(" ") == [session.prompt()]
  expect session.answer("dance") == ["That line isn't understood.", session.prompt()]
  _ = session.type_keys(winning_line(:breakfast_room))
  expect session.answer("dance") == ["That line isn't understood.", session.prompt()]
}

test "a win leads to the next room" {
  var session = Session.new(:breakfast_room)
  expect session.type_keys(winning_line(:breakfast_room)).contains("You win.")
  expect session.type_keys("h") == "Press Enter for the Palm Court, or type back, again or quit."
  expect session.answer("").join("\n").contains("Room 2 of 6, Palm Court, turn 1")
}

test "a loss leads to the same room" {
  var session = Session.new(:palm_court)
  expect session.type_keys("h".repeat(30)).contains("try this room again")
  expect session.trial.outcome() == :he_won
  expect session.answer("").join("\n").contains("Palm Court, turn 1")
}

test "a dead heat is nobody's win, and leads to the same room" {
  var session = Session.new(:grill_room)
  expect session.type_keys("lfrfrslffhl").contains("Nobody wins.")
  expect session.screen().last_items(3).join("\n") == """
    You both get a full glass to the far table, in 12 turns. Nobody wins.
    Your last chance to win by turn 15 was turn 7: type back 7.
    Press Enter to try this room again, or type back or quit.
    """
  expect session.answer("").join("\n").contains("Grill Room, turn 1")
}

test "the verdict names the winner, and counts the turns" {
  var won = Session.new(:breakfast_room), lost = Session.new(:breakfast_room)
  expect won.type_keys(winning_line(:breakfast_room))
    .contains("You get a full glass to the far table first, in 9 turns. You win.")
  _ = lost.type_keys("h".repeat(30))
  expect lost.screen().has("He gets a full glass to the far table first, in 8 turns. You lose.")
}

test "when a spill on arrival decides a race, the verdict says that a full glass is what counts" {
  // You reach the far table on turn 12 and spill. He reaches it on turn 13, as you refill.
  var level = Session.new(:palm_court)
  expect level.type_keys("lffrsfhsrlhr")
    .contains("You both get a full glass to the far table, in 13 turns. Nobody wins.")

  // You both reach it on turn 12, and he spills.
  var won = Session.new(:winter_garden)
  expect won.type_keys(winning_line(:winter_garden))
    .contains("You get a full glass to the far table first, in 12 turns. You win.")
}

test "a change of pace that can't be made is refused with its reason, and isn't offered" {
  var session = Session.new(:breakfast_room)
  expect session.type_keys("s")
    == "You're already still.\nYour move? Type h, f, l, r, or hint, help, again or quit."
  expect session.type_keys("frlff")
    == "You're already running.\nYour move? Type h, l, r, s, or hint, back, help, again or quit."
}

test "again starts the room afresh" {
  var session = Session.new(:grill_room)
  _ = session.type_keys("lf")
  _ = session.answer("again")
  expect session.trial.position.race == Race.new(session.trial.course.floor)
    and session.trial.position.turns_played == 0
}

test "winning the last room ends the session" {
  var session = Session.new(:unlisted_room)
  expect session.type_keys(winning_line(:unlisted_room)).contains("You win.") and session.is_over
}

// This reads only what a player would: the row for a move, and then the next screen.
test "what a move's row says is what happens" (room: Room, moves: List<Move>) {
  set_time_limit(120s)
  var session = Session.new(room)
  var shown = session.greet()
  for move in moves {
    label = "{move.key()}  {move.name}"
    row = "{shown.first_where(line => line.starts_with(label)) else continue}"
    water = (row.cut('=').1 else panic("no sum")).words().first() else panic("no total")
    turns_before = session.trial.position.turns_played
    seen = read_screen(shown)
    expect seen.race == session.trial.position.race
    promised = read_row(shown, move, seen.race.you.stride.square) else panic("the row has gone")
    his_water = read_his_water(shown).values()

    shown = session.answer(move.key())
    if session.trial.outcome() is not none { return }
    next = read_screen(shown)
    expect next.race.you.stride.square == promised.square
    if row.contains("SPILL") {
      expect water.to_int() is some(level) and level.abs() > 3
      expect session.trial.position.turns_played == turns_before + 2

      // The refill has passed by now, and made no ripple.
      expect next.your_turns_to_go == promised.turns_to_go - 1 and next.race.you.sent == 0
    } else {
      expect shown.first_where(line => line.contains("] forward"))?.ends_with(" {water}") == true
      expect session.trial.position.turns_played == turns_before + 1
      expect next.your_turns_to_go == promised.turns_to_go and next.race.you.sent == promised.own
      if his_water.is_empty() {
        expect next.race.him.stride == seen.race.him.stride
        expect next.race.him.glass == :full(seen.race.you.sent)
      } else {
        expect his_water.has(next.race.him.glass)
      }
    }
  }
}

test "any answer fits 80 columns, ends in a question, and says too late only after a verdict" (
  room: Room,
  lines: List<Line>,
) {
  set_time_limit(5m)
  var session = Session.new(room)

  // A hint is slow in a test's build, so there's just one, from wherever the other lines led.
  for line in lines.map(line => line.typed()) + ["hint"] {
    answer = session.answer(line)
    expect answer.all(printed => printed.size <= 80)
    if answer.join(" ").lower_ascii().contains("too late") {
      expect session.trial.outcome() is not none
    }

    if session.is_over { return }
    expect answer.last() == session.prompt()
  }
}

fn Session.type_line(edit self, line: Str) -> Text { @answer(line).join("\n") }

fn greeted(room: Room) -> Session {
  var session = Session.new(room)
  _ = session.greet()
  session
}

test "the screen counts one turn to go in the singular" {
  var session = greeted(:breakfast_room)
  answer = session.type_line("frlfshhl")
  expect answer.contains("Breakfast Room, turn 9\n")
  expect answer.contains("You (A) walking north, 1 turn to go\n")
  expect answer.contains("Him (B) running north, 2 turns to go\n")
}
