// `back` and `back N`, as a player types them. observations.tests has what the observer then cites.
import ./race { Race }
import ./racing { winning_line }
import ./reading { read_observation }
import ./rooms { Room }
import ./session { Game, Line, nothing_to_take_back, one_by_one }
import ./walking { Move }

const not_a_choice = "That isn't a turn on which you chose a move in this race."

type Step = Line where it is :move(_) | :back | :back_to(_)
type Steps = List<Step> where it.size <= 40

// The answer from its map on, without its observations.
fn screen_in(answer: Str) -> Text { answer.cut_text("\n\n+").1 else panic("no map") }

test "back N after a verdict makes the next observation, and shows that turn as it was" {
  var game = Game.new(:breakfast_room)
  turn_5 = screen_in(game.type_in(one_by_one("frlf")))
  ending = game.type_in(one_by_one("hslr"))
  expect ending.contains("in 9 turns. Nobody wins.") and ending.contains("Observation 11. ")

  answer = game.type_in(["back 5"])
  expect answer.starts_with("\nObservation 12. Subject A went back to turn 5.")
  expect answer.count("Observation") == 1 and screen_in(answer) == turn_5

  // The dead heat's glass is still set.
  won = game.type_in(one_by_one("shhlr")).replace("\n", " ")
  expect won.contains("in 9 turns. You win. Hints: 0. Moves taken back: 4.")
  expect won.contains("Four glasses now set.")
}

test "back N may have capitals, a tab and leading zeros" {
  var game = Game.after(:breakfast_room, ["frlf"]), fresh = Game.new(:breakfast_room)
  answer = game.type_in(["BACK\t003"])
  expect read_observation(game.answer, 6).starts_with("Subject A went back to turn 3.")
  expect answer.contains("Breakfast Room, turn 3\n")
  expect screen_in(answer) == screen_in(fresh.type_in(["fr"]))
}

test "back takes back a move with its refill, and back N needs a turn on which you chose" {
  var game = Game.new(:breakfast_room)
  expect game.type_in(one_by_one("frlfh")).contains("Breakfast Room, turn 7")
  for turn in ["6", "7", "0", "x", "99999999999999999999"] {
    game.expect_refuses("back {turn}", not_a_choice)
  }

  expect game.type_in(["back"]).contains("Breakfast Room, turn 5")
  game.expect_refuses("back 5", not_a_choice)
}

test "going back never reaches into an earlier race or room" {
  var game = Game.after(:breakfast_room, ["f", "again"])
  line = each("back", "back 1")
  game.expect_refuses(line, nothing_to_take_back)
  expect game.type_in(one_by_one(winning_line(:breakfast_room)) + [""])
    .contains("Palm Court, turn 1")
  game.expect_refuses(line, nothing_to_take_back)
}

test "a win that's taken back no longer opens the next room" {
  var game = Game.after(:breakfast_room, one_by_one(winning_line(:breakfast_room)))
  expect game.type_in(["back"]).contains("Breakfast Room, turn 9")
  expect game.type_in([""]) == game.prompt() and game.trial().room == :breakfast_room
}

test "going back gives him back his patience" {
  var game = Game.after(:unlisted_room, one_by_one("lhhh")), races = List<Race>()
  for _ in 0..27 {
    expect game.race().him.stride.square == game.trial().course.floor.his_door
    _ = game.type_in(["h"])
    races.push(game.race())
  }

  expect game.turn() == 32 and game.race().him.stride.pace == 1
  _ = game.type_in(["back 5"])
  for race in races {
    _ = game.type_in(["h"])
    expect game.race() == race
  }
}

// The model keeps only the moves that stand, and types them into a new game.
test "after going back, the game is as if you had never made the moves that you took back" (
  room: Room,
  steps: Steps,
) {
  set_time_limit(120s)
  var game = Game.new(room), standing = List<(Int, Move)>()
  for step in steps {
    asked_on = game.turn()
    _ = game.type_in([step.typed()])
    match step {
      :move(move) => if game.turn() > asked_on { standing.push((asked_on, move)) }
      :back => _ = standing.pop()
      :back_to(turn) => if standing.any(made => made.0 == turn) {
        standing.retain(made => made.0 < turn)
      }
      else => panic("not a step")
    }

    if game.session.is_over { return }
  }

  fresh = Game.after(room, standing.map(((_, move)) => "{move.key()}"))
  expect game.trial().position == fresh.trial().position
  expect game.trial().choices == fresh.trial().choices
}
