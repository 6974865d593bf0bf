// The observations of whole games. observer.tests has those of single turns.
import ./racing { winning_line }
import ./reading { observation_numbers, read_observation, spills_in }
import ./rooms { Room }
import ./session { Game, one_by_one }
import ./walking { Move }

// A move that's made twice. The first time it's followed by others, and they're all taken back.
data Rethink { kept: Move, tried: Tried }
type Tried = List<Move> where it.size <= 2
type Rethinks = List<Rethink> where it.size <= 12

// The spills of a game that goes back once, between two runs of moves.
fn spills_around(room: Room, before: Str, back: Text, after: Str) -> List<(Int, Int?)> {
  spills_in(Game.after(room, one_by_one(before) + [back] + one_by_one(after)).printed)
}

// Numbers run on when you go back, so this gives each reference as a place among these
// observations.
fn references_in(printed: [Text]) -> List<Int?> {
  numbers = observation_numbers(printed)
  spills_in(printed).map(((_, stop)) => stop.map(number => {
    numbers.find(number) else panic("a spill refers to an observation that doesn't stand")
  }))
}

test "observations are numbered in one run, through losses, restarts and new rooms" {
  loss = one_by_one("h".repeat(20)) + [""]
  win = one_by_one(winning_line(:breakfast_room)) + [""]
  game = Game.after(:breakfast_room, ["f", "again"] + loss + win)
  expect game.trial().room == :palm_court
  for at, line in game.printed.filter(line => line.starts_with("Observation ")) {
    expect line.starts_with("Observation {at + 1}. ")
  }
}

test "the first time that the waiters share a square is remarked on, and only the first" {
  game = Game.after(:breakfast_room, one_by_one("frl") + ["again"] + one_by_one("frl"))
  expect read_observation(game.printed, 3)
    .ends_with("Subject A reports a smell of starch, and a murmured apology.")
  expect read_observation(game.printed, 7).ends_with("Subject B turned left. No wires found.")
}

test "a dead heat is observed, and sets a glass" {
  game = Game.after(:breakfast_room, one_by_one("frlfhslr"))
  expect read_observation(game.answer, 11)
    == "Both glasses set down together. Only one sound. Three glasses now set."
}

test "a loss in the last room is observed, and sets a glass" {
  var game = Game.new(:unlisted_room)
  expect game.type_in(one_by_one("rflfrslfrl")).contains("in 13 turns. You lose.")
  expect read_observation(game.answer, 15)
    == "I served first. Correction: Subject B served first. Three glasses now set."
}

test "the glasses are counted in words up to twelve, and then in digits" {
  var game = Game.new(:breakfast_room), losses = List<Text>()
  for _ in 0..11 {
    losses.push(game.type_in(["hhhhhhhh"]).replace("\n", " "))
    _ = game.type_in([""])
  }

  expect losses[0].contains("Three glasses now set.")
  expect losses[9].contains("Twelve glasses now set.")
  expect losses[10].contains("13 glasses now set.")
}

test "a reference to an earlier observation isn't printed as if it were a new one" {
  game = Game.after(:banquet_hall, one_by_one("frlrff"))
  expect game.printed.join(" ").contains("See observation 4.")
  expect game.printed.count(line => line.starts_with("Observation 4.")) == 1
}

test "taking back a dead stop leaves the one before it, and making it again gives it a new number" {
  expect spills_in(Game.after(:winter_garden, one_by_one("fllllh")).printed) == [(7, 6)]
  expect spills_around(:winter_garden, "flllll", "back", "h") == [(9, 6)]
  expect spills_around(:winter_garden, "fllll", "back", "lh") == [(9, 8)]
}

test "going back several moves keeps a dead stop that's before them, and not one that's among them" {
  // He pauses on turn 3, in observation 4. Your spill on that same turn doesn't use it up.
  expect spills_around(:banquet_hall, "frlr", "back 5", "rff") == [(4, none), (10, 4)]
  expect spills_around(:banquet_hall, "frlr", "back 1", "lfh") == [(4, none), (10, none)]
}

test "a spill that you took back hasn't used up the reference to a dead stop" {
  expect spills_around(:grill_room, "lhfh", "back", "h") == [(4, none), (6, 5), (9, 5)]
  expect spills_around(:winter_garden, "frffhh", "back", "h") == [(7, 6), (10, 6)]
  expect spills_around(:unlisted_room, "hlhhlf", "back", "hhh") == [(6, none), (8, 7), (13, 7)]
}

test "a spill that stands has used up the reference to a dead stop, even after going back" {
  expect spills_around(:grill_room, "lhfrhh", "back", "f") == [(4, none), (7, 5), (11, none)]
}

test "whatever you take back, a spill refers to the same dead stop as if you had never made it" (
  room: Room,
  rethinks: Rethinks,
) {
  set_time_limit(120s)
  var game = Game.new(room), fresh = Game.new(room)
  var standing = List<Text>(), expected = List<Text>()
  for rethink in rethinks {
    turn = game.turn()
    _ = game.type_in(([rethink.kept] + rethink.tried).map(move => "{move.key()}"))
    if game.session.is_over { return }

    _ = game.type_in(["back {turn}", rethink.kept.key()])
    _ = fresh.type_in([rethink.kept.key()])
    standing.extend(game.answer)
    expected.extend(fresh.answer)
    expect references_in(standing) == references_in(expected)
    if not game.is_racing() { return }
  }
}
