// How a race ends, and where it leads. trial.tests compares verdicts with drawn close finishes.
import ./racing { winning_line }
import ./session { Game, one_by_one }

test "the verdict names the winner, and counts the turns" {
  var won = Game.new(:breakfast_room)
  expect won.type_in(one_by_one(winning_line(:breakfast_room)))
    .contains("You get a full glass to the far table first, in 9 turns. You win.")
  lost = Game.after(:breakfast_room, one_by_one("h".repeat(30)))
  expect lost.screen().has("He gets a full glass to the far table first, in 8 turns. You lose.")
}

test "when a spill on arrival decides a race, the verdict says that a full glass is what counts" {
  // You reach the far table on turn 12 and spill. He reaches it on turn 13, as you refill.
  var level = Game.new(:palm_court)
  expect level.type_in(one_by_one("lffrsfhsrlhr"))
    .contains("You both get a full glass to the far table, in 13 turns. Nobody wins.")

  // You both reach it on turn 12, and he spills.
  var won = Game.new(:winter_garden)
  expect won.type_in(one_by_one(winning_line(:winter_garden)))
    .contains("You get a full glass to the far table first, in 12 turns. You win.")
}

test "a win leads to the next room" {
  var game = Game.new(:breakfast_room)
  expect game.type_in(one_by_one(winning_line(:breakfast_room))).contains("You win.")
  expect game.type_in(["h"]) == "Press Enter for the Palm Court, or type back, again or quit."
  expect game.type_in([""]).contains("Room 2 of 6, Palm Court, turn 1")
}

test "a loss leads to the same room" {
  var game = Game.new(:palm_court)
  expect game.type_in(one_by_one("h".repeat(30))).contains("try this room again")
  expect game.trial().outcome() == :he_won
  expect game.type_in([""]).contains("Palm Court, turn 1")
}

test "a dead heat is nobody's win, and leads to the same room" {
  var game = Game.after(:grill_room, one_by_one("lfrfrslffhl"))
  expect game.answer.last_items(3).join("\n") == """
    You both get a full glass to the far table, in 12 turns. Nobody wins.
    Your last chance to win by turn 15 was turn 7: type back 7.
    Press Enter to try this room again, or type back or quit.
    """
  expect game.type_in([""]).contains("Grill Room, turn 1")
}

test "winning the last room ends the session" {
  var game = Game.new(:unlisted_room)
  expect game.type_in(one_by_one(winning_line(:unlisted_room))).contains("You win.")
  expect game.session.is_over
}
