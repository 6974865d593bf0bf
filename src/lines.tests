// Several moves on one line, as a player types them.
import ./racing { hinted_win, winning_line }
import ./reading { observation_numbers }
import ./rooms { Room }
import ./session { Game, last_chance_was }
import ./walking { Move }

type LineOfMoves = List<Move> where 1 <= it.size <= 12
type LinesOfMoves = List<LineOfMoves> where it.size <= 6

fn on_one_line(moves: [Move]) -> Text { moves.map(move => move.key()).join("") }

fn shows_a_spill(screen: [Text], move: Move) -> Bool {
  screen.any(row => row.starts_with("{move.key()}  {move.name}") and row.contains("SPILL"))
}

// The model types a line's letters one to a line, and puts its answer together from theirs.
fn answer_by_letters(edit game: Game, moves: [Move]) -> Text {
  var observations = "", screen = "", reason = "", played = 0
  for move in moves {
    if not game.is_racing() { break }
    if played > 0 and shows_a_spill(game.screen(), move) {
      reason = "Your next move, {move.key()} ({move.name}), would spill.\n"
      break
    }

    answer = game.type_in([move.key()])
    shown = if game.session.is_over { answer[..] } else { answer.trim_suffix(game.prompt()) }
    (observed, some(rest)) = shown.cut_text("\n\n+") else {
      reason = shown
      break
    }

    observations.add(observed)
    screen = "\n\n+{rest}"
    played += 1
  }

  if game.session.is_over { return observations + screen }
  is_counted = moves.size > 1 and played < moves.size and (played > 0 or reason != "")
  count = if is_counted { "Moves not played: {moves.size - played}.\n" } else { "" }
  "{observations}{screen}{reason}{count}{game.prompt()}"
}

test "a line of moves gets each observation and then one screen, and back takes back one move" {
  var game = Game.new(:breakfast_room)
  answer = game.type_in(["frl"])
  expect observation_numbers(game.answer) == [2, 3, 4] and not answer.contains("Moves not played")
  expect answer.count("Room 1 of 6") == 1 and answer.contains("Breakfast Room, turn 4\n")
  expect game.type_in(["back"]).contains("Breakfast Room, turn 3\n")
}

test "a refill uses no letter of a line" {
  var game = Game.after(:breakfast_room, ["frlf"])
  answer = game.type_in(["hs"])
  expect observation_numbers(game.answer) == [6, 7, 8]
  expect answer.contains("Breakfast Room, turn 8\n")
  expect answer.contains(each("6. Subject A kept", "7. Subject A refilled", "8. Subject A slowed"))
  expect game.type_in(["back"]).contains("Breakfast Room, turn 7\n")
}

test "a line with any other character in it plays nothing" {
  var game = Game.new(:breakfast_room)
  game.expect_refuses(each("frx", "f,r", "f2", "faster right"), "That line isn't understood.")
}

test "a line stops at an impossible move, and has no screen if that's its first" {
  var game = Game.new(:breakfast_room)
  answer = game.type_in(["frlffs"])
  ending = "You're already running.\nMoves not played: 2.\n{game.prompt()}"
  expect observation_numbers(game.answer) == [2, 3, 4, 5]
  expect answer.contains("Breakfast Room, turn 5\n") and answer.ends_with("\n{ending}")
  stopped = copy game.session
  expect game.type_in(["fs"]) == ending and game.session == stopped
}

test "a line stops before a spill that wasn't shown, and the next line may begin with it" {
  var game = Game.new(:breakfast_room)
  answer = game.type_in(["frlfhs"])
  expect observation_numbers(game.answer) == [2, 3, 4, 5]
  expect answer.contains("Breakfast Room, turn 5\n") and shows_a_spill(game.answer, :hold)
  expect answer.ends_with(
    "\nYour next move, h (hold), would spill.\nMoves not played: 2.\n{game.prompt()}"
  )

  _ = game.type_in(["hs"])
  expect observation_numbers(game.answer) == [6, 7, 8]
}

test "a line that wins with its last letter has no count" {
  var game = Game.new(:breakfast_room)
  expect game.type_in([" F R L f  shhlr "])
    .ends_with("in 9 turns. You win.\nUnaided.\n{game.prompt()}")
}

test "the moves after a verdict are dropped and counted, and another line gets just the prompt" {
  var game = Game.new(:breakfast_room)
  expect game.type_in([winning_line(:breakfast_room) + "hh"])
    .ends_with("in 9 turns. You win.\nUnaided.\nMoves not played: 2.\n{game.prompt()}")
  won = copy game
  expect game.type_in(["hh"]) == won.prompt() and game.session == won.session
  expect game.type_in(["back 5", "shhlr"]).contains("You win.\nHints: 0. Moves taken back: 5.\n")
}

test "a very long line stops at its verdict, and the count follows the last chance" {
  var game = Game.new(:breakfast_room)
  expect game.type_in(["h".repeat(100_000)]).ends_with(
    "in 8 turns. You lose.\n{last_chance_was(1)}\nMoves not played: 99992.\n{game.prompt()}"
  )
}

test "a line that wins the last room ends the game with no count" {
  // Its third move spills, so that has to begin a line.
  var game = Game.after(:unlisted_room, [hinted_win[..2]])
  answer = game.type_in([hinted_win[2..] + "hh"])
  expect answer.contains("in 15 turns. You win.\nUnaided.\n\nObservation 18. In a different hand.")
  expect answer.ends_with("it is called Subject A.") and game.session.is_over
  expect not answer.contains("Moves not played")
}

test "the moves that a line plays do just what they'd have done typed one to a line" (
  room: Room,
  lines: LinesOfMoves,
) {
  set_time_limit(120s)
  var game = Game.new(room), model = Game.new(room)
  for moves in lines {
    expect game.type_in([on_one_line(moves)]) == answer_by_letters(edit model, moves)
    expect game.session == model.session
    if game.session.is_over { return }
  }
}

// This reads only what a player would: the screen before a line, and the line's observations.
test "whatever line is typed, you spill only as the screen before it said" (
  room: Room,
  lines: LinesOfMoves,
) {
  set_time_limit(120s)
  var game = Game.new(room), screen = copy game.answer
  for moves in lines {
    said = game.type_in([on_one_line(moves)]).replace("\n", " ")
    spills = said.count("Subject A spilled.") + said.count("Subject A's water over the rim.")
    expect spills == if shows_a_spill(screen, moves[0]) { 1 } else { 0 }
    if not game.is_racing() { return }
    if said.contains("Observation") { screen = game.answer }
  }
}
