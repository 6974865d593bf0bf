// First come the helpers that type at a game, which are here because they look inside a Session.
// advice.tests, going_back.tests, lines.tests, observations.tests and verdicts.tests use them too.
import ./race { Race }
import ./racing { winning_line }
import ./reading { read_his_water, read_row, read_screen }
import ./walking { Move }

// A sitting, with what the player has been shown.
pub data Game {
  session: Session,
  answer: List<Text>,   // to the last line, or else the greeting
  printed: List<Text>,  // in the whole sitting
}

pub fn Game.new(room: Room) -> Game {
  var session = Session.new(room)
  greeting = session.greet()
  Game { session, answer: greeting, printed: greeting }
}

// A new game, in which these lines have been typed.
pub fn Game.after(room: Room, lines: [Text]) -> Game {
  var game = Game.new(room)
  _ = game.type_in(lines)
  game
}

// Returns the answer to the last of the lines.
pub fn Game.type_in(edit self, lines: [Text]) -> Text {
  for line in lines {
    @answer = @session.answer(line)
    @printed.extend(@answer)
  }

  @answer.join("\n")
}

// A line for each letter.
pub fn one_by_one(keys: Str) -> List<Text> { keys.char_list().map(key => "{key}") }

pub fn Game.trial(self) -> read Trial { @session.trial }
pub fn Game.race(self) -> Race { @session.trial.position.race }
pub fn Game.turn(self) -> Int { @session.trial.position.turn() }
pub fn Game.is_racing(self) -> Bool { @session.trial.outcome() is none }
pub fn Game.screen(self) -> List<Text> { @session.screen() }
pub fn Game.prompt(self) -> Text { @session.prompt() }

// The line gets one line and the prompt, and changes nothing, even for the observer.
pub fn Game.expect_refuses(edit self, line: Str, reason: Str) {
  before = copy @session
  _ = @type_in([line])
  expect @answer == [reason, before.prompt()] and @session == before
}

// Returns the advice, which is followed by the prompt and leaves the race and the observer alone.
pub fn Game.ask_for_hint(edit self) -> Text {
  before = copy @session
  answer = @type_in(["hint"])
  expect @session == Session { ..before, aid: @session.aid }
  answer.strip_suffix("\n{before.prompt()}") else panic("advice isn't followed by the prompt")
}

pub const nothing_to_take_back = "There's no move to take back in this race."

pub fn last_chance_was(turn: Int) -> Text {
  "Your last chance to win by turn 15 was turn {turn}: type back {turn}."
}

// A line for a test to draw.
pub type Line =
  | move(Move)
  | moves(Move, Move, Move)
  | back
  | back_to(SmallTurn)
  | blank
  | again
  | help
  | other(Text)

pub type SmallTurn = Int where 0 <= it <= 8

pub fn Line.typed(self) -> Text {
  match self {
    :move(move) => move.key()
    :moves(first, second, third) => "{first.key()}{second.key()} {third.key()}"
    :back => "back"
    :back_to(turn) => "back {turn}"
    :blank => ""
    :again => "again"
    :help => "help"
    :other(text) => text
  }
}

test "a line that isn't a possible move costs no turn" {
  var game = Game.new(:breakfast_room)
  before = game.race()
  _ = game.type_in([each("", "s", "help", "dance")])
  expect game.answer.last() == game.prompt() and game.race() == before and game.turn() == 1
}

test "a line that isn't understood is told so, in a race or after it, and a blank one isn't" {
  var game = Game.new(:breakfast_room)
  expect game.type_in([" "]) == game.prompt()
  game.expect_refuses("dance", "That line isn't understood.")
  _ = game.type_in(one_by_one(winning_line(:breakfast_room)))
  game.expect_refuses("dance", "That line isn't understood.")
}

test "a change of pace that can't be made is refused with its reason, and isn't offered" {
  var game = Game.new(:breakfast_room)
  expect game.type_in(["s"])
    == "You're already still.\nYour move? Type h, f, l, r, or hint, help, again or quit."
  expect game.type_in(one_by_one("frlff"))
    == "You're already running.\nYour move? Type h, l, r, s, or hint, back, help, again or quit."
}

test "again starts the room afresh" {
  game = Game.after(:grill_room, ["l", "f", "again"])
  expect game.race() == Race.new(game.trial().course.floor) and game.turn() == 1
}

test "the screen counts one turn to go in the singular" {
  var game = Game.new(:breakfast_room)
  answer = game.type_in(["frlfshhl"])
  expect answer.contains("Breakfast Room, turn 9\n")
  expect answer.contains("You (A) walking north, 1 turn to go\n")
  expect answer.contains("Him (B) running north, 2 turns to go\n")
}

// This reads only what a player would: the row for a move, and then the next screen.
test "what a move's row says is what happens" (room: Room, moves: List<Move>) {
  set_time_limit(120s)
  var game = Game.new(room)
  for move in moves {
    shown = copy game.answer
    label = "{move.key()}  {move.name}"
    row = "{shown.first_where(line => line.starts_with(label)) else continue}"
    water = (row.cut('=').1 else panic("no sum")).words().first() else panic("no total")
    asked_on = game.turn()
    seen = read_screen(shown)
    expect seen.race == game.race()
    promised = read_row(shown, move, seen.race.you.stride.square) else panic("the row has gone")
    his_water = read_his_water(shown).values()

    _ = game.type_in([move.key()])
    if not game.is_racing() { return }
    next = read_screen(game.answer)
    expect next.race.you.stride.square == promised.square
    if row.contains("SPILL") {
      expect water.to_int() is some(level) and level.abs() > 3
      expect game.turn() == asked_on + 2

      // The refill has passed by now, and made no ripple.
      expect next.your_turns_to_go == promised.turns_to_go - 1 and next.race.you.sent == 0
    } else {
      gauge = game.answer.first_where(line => line.contains("] forward"))
      expect gauge?.ends_with(" {water}") == true
      expect game.turn() == asked_on + 1
      expect next.your_turns_to_go == promised.turns_to_go and next.race.you.sent == promised.own
      if his_water.is_empty() {
        expect next.race.him.stride == seen.race.him.stride
        expect next.race.him.glass == :full(seen.race.you.sent)
      } else {
        expect his_water.has(next.race.him.glass)
      }
    }
  }
}

test "any answer fits 80 columns, ends in a question, and says too late only after a verdict" (
  room: Room,
  lines: List<Line>,
) {
  set_time_limit(5m)
  var game = Game.new(room)

  // A hint is slow in a test's build, so there's just one, from wherever the other lines led.
  for line in lines.map(line => line.typed()) + ["hint"] {
    said = game.type_in([line]).replace("\n", " ")
    expect game.answer.all(printed => printed.size <= 80)
    if said.lower_ascii().contains("too late") { expect not game.is_racing() }
    if game.session.is_over { return }
    expect game.answer.last() == game.prompt()
  }
}
