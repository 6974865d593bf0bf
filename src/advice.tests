// Hints, last chances and the counts after a win, as a player gets them.
import ./racing { hinted_win, winning_line }
import ./rooms { Room }
import ./session { Game, last_chance_was, nothing_to_take_back, one_by_one }

fn no_win_in_time(last_chance: Int) -> Text {
  """
    No moves win by turn 15, and hints look no further. A later win still counts.
    {last_chance_was(last_chance)}
    """
}

test "a hint names the move that wins soonest, until you've won" {
  var game = Game.new(:breakfast_room)
  expect game.ask_for_hint() == "Hint: f (faster) can win on turn 9."
  _ = game.type_in(one_by_one("frlf"))
  expect game.ask_for_hint() == "Hint: s (slower) can win on turn 9."
  _ = game.type_in(one_by_one("shl"))
  expect game.ask_for_hint() == "Hint: f (faster) can win on turn 10."
  expect game.type_in(one_by_one("frr"))
    .contains("in 10 turns. You win.\nHints: 3. Moves taken back: 0.\n")
  expect game.ask_for_hint() == "You have already won."
}

test "a tie goes to the first of h, f, l, r, s, and a hint can mend a spill on arrival" {
  var game = Game.after(:palm_court, one_by_one("frlfsf"))
  expect game.ask_for_hint() == "Hint: h (hold) can win on turn 11."
  expect game.type_in(["again"] + one_by_one("lffrsfhsrlhr")).contains(last_chance_was(10))
  _ = game.type_in(["back 10"])
  expect game.ask_for_hint() == "Hint: f (faster) can win on turn 12."
}

test "following hints wins every room, on the turn that each of them names" {
  set_time_limit(120s)
  var game = Game.new(each(Room.all)), keys = "", turns_named = Set<Text>(), answer = ""
  while game.is_racing() {
    ["Hint:", key, _, "can", "win", "on", "turn", turn] =
      game.ask_for_hint().words().list() else panic("not a hint")
    keys.add(key)
    turns_named.add(turn.trim_suffix("."))
    answer = game.type_in([key])
  }

  [turn] = turns_named.keys() else panic("the hints named different turns")
  expect answer.contains("in {turn} turns. You win.\nHints: {keys.size}. Moves taken back: 0.\n")
  if game.trial().room == :unlisted_room {
    expect keys == hinted_win and turn == "15"
    expect game.session.is_over and answer.contains("In a different hand.")
  }
}

test "when no moves win by turn 15, a hint says so, and it's too late only after the verdict" {
  var game = Game.after(:breakfast_room, one_by_one("frlfh"))
  expect game.ask_for_hint() == no_win_in_time(5)
  (keys, ending) = each(("frlfhslr", "Nobody wins."), ("frlfhhhhhhhhhh", "You lose."))
  _ = game.type_in(["again"] + one_by_one(keys))
  expect game.screen().any(line => line.ends_with(ending))
  expect game.ask_for_hint() == "Too late. {last_chance_was(5)}"
}

test "one move from a win on turn 16, a hint doesn't say that it's too late, and isn't counted" {
  var game = Game.after(:banquet_hall, one_by_one("frrlhlfrslhhfh"))
  expect game.ask_for_hint() == no_win_in_time(12)
  expect game.type_in(["l"]).contains("in 16 turns. You win.\nUnaided.\n")
}

test "when no moves win by turn 15, going back to the last chance gets a hint that does" {
  var game = Game.after(:banquet_hall, one_by_one("frrlhlfrslh"))
  expect game.ask_for_hint() == no_win_in_time(12)
  _ = game.type_in(["back 12"])
  expect game.ask_for_hint() == "Hint: f (faster) can win on turn 15."
}

test "the last chance comes between the prompt and a verdict that isn't a win" {
  set_time_limit(120s)
  (room, keys, ending, turn) = each(
    (Room.breakfast_room, "frlfhslr", "in 9 turns. Nobody wins.", 5),
    (Room.palm_court, "lffrsfhsrlhr", "in 13 turns. Nobody wins.", 10),
    (Room.unlisted_room, "rflfrslfrl", "in 13 turns. You lose.", 1),
  )

  var game = Game.new(room)
  expect game.type_in(one_by_one(keys))
    .ends_with("{ending}\n{last_chance_was(turn)}\n{game.prompt()}")
  expect game.type_in(["back {turn}"]).contains("{room.title}, turn {turn}\n")
  if turn == 1 { game.expect_refuses("back", nothing_to_take_back) }
}

test "the last chance is in the race as it now stands" {
  var game = Game.new(:breakfast_room)
  expect game.type_in(one_by_one("frlfhslr")).contains(last_chance_was(5))
  _ = game.type_in(["back 2"] + one_by_one("h".repeat(20)) + ["help"])
  expect game.answer.has(last_chance_was(2))
}

test "a win with no hint and no move taken back is unaided" {
  var game = Game.after(:breakfast_room, ["f", "again", "back"])
  expect game.type_in(one_by_one(winning_line(:breakfast_room))).contains("You win.\nUnaided.\n")
  expect game.ask_for_hint() == "You have already won."
  expect game.type_in(["help"]).contains("\nUnaided.\n")
}

test "a refill, a refusal and a hint that names no move aren't counted, and again keeps the counts" {
  var game = Game.after(:breakfast_room, one_by_one("frlfh") + ["hint", "back 6", "back", "again"])
  expect game.type_in(one_by_one(winning_line(:breakfast_room)))
    .contains("You win.\nHints: 0. Moves taken back: 1.\n")
}

test "the counts last through a loss and a win in the same room, and the next room starts at 0" {
  var game = Game.after(:breakfast_room, ["hint", "hint", "f", "r", "back 1"])
  expect game.type_in(one_by_one("hhhhhhhh")).contains("You lose.")
  for restart in ["", "again"] {
    expect game.type_in([restart] + one_by_one(winning_line(:breakfast_room)))
      .contains("You win.\nHints: 2. Moves taken back: 2.\n")
  }

  expect game.type_in([""] + one_by_one(winning_line(:palm_court))).contains("You win.\nUnaided.\n")
}
