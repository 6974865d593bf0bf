import ./course { all_strides }
import ./racing { Placed, race_after, race_among }
import ./reading { read_his_water, read_map, read_row, read_screen }
import ./rooms { Room }
import ./water { Tilt }

const plan = """
  A....#.
  ..#...*
  B......
  """

test "the room is drawn with both glasses, and both ripples that are on their way" {
  course = Course.new(plan)
  race = race_after(course.floor, [(:faster, :left), (:faster, :faster)])
  expect room_lines(course, race, "Turn 3").join("\n") == """
    +---------------------+  Turn 3
    | .  .  .  A> . [o] . |  You (A) running east, 4 turns to go
    | B^ . [o] .  .  . [*]|    back [ . . ~ | . . . ] forward  -1
    | .  .  .  .  .  .  . |    his ripple of -2 lands this turn
    +---------------------+
                             Him (B) walking north, 6 turns to go
                               back [ ~ ~ ~ | . . . ] forward  -3
                               your ripple of -2 lands this turn
    """
}

test "each move that can be made is shown with its sum" {
  course = Course.new(plan)
  race = race_after(course.floor, [(:faster, :left), (:faster, :faster)])
  expect choice_lines(course, race).join("\n") == """
       move    takes you          swing  his  own   water     to go
    h  hold    1 east, bump          +1   -2   +3 = +2            4
    l  left    nowhere, bump         +1   -2   +3 = +2            5
    r  right   2 south               +1   -2   +1 =  0            3
    s  slower  1 east                +1   -2   +2 = +1            3
    His water, by his move: h +1, f SPILL, l SPILL, r +2, s +3
    """
}

test "waiters who share a square are both drawn" {
  course = Course.new("AB.*")
  expect map_lines(course.floor, race_after(course.floor, [(:faster, :hold)]))[1]
    == "| . A&B . [*]|"
}

test "a waiter who is refilling is shown so, with the ripple that will land in his fresh glass" {
  course = Course.new(plan)
  race = race_after(course.floor, [(:faster, :left), (:faster, :faster), (:right, :left)])
  expect (room_lines(course, race, "Turn 4") + choice_lines(course, race)).join("\n") == """
    +---------------------+  Turn 4
    | .  .  .  .  . [o] . |  You (A) running south, 3 turns to go
    |<B  . [o] .  .  . [*]|    back [ . . . | . . . ] forward  0
    | .  .  .  Av .  .  . |    his ripple of +3 lands this turn
    +---------------------+
                             Him (B) facing west, 8 turns to go
                               spilled, and refilling this turn
                               your ripple of +1 lands this turn
       move    takes you          swing  his  own   water     to go
    h  hold    nowhere, bump          0   +3   +3 = +6 SPILL      5
    l  left    2 east                 0   +3   -1 = +2            2
    r  right   2 west                 0   +3   +1 = +4 SPILL      7
    s  slower  nowhere, bump          0   +3   +3 = +6 SPILL      5
    He can't move this turn.
    """
}

fn expect_reads_back(course: Course, race: Race) {
  lines = room_lines(course, race, "Turn 1")
  screen = read_screen(lines)
  expect screen.race == race
  expect screen.your_turns_to_go == course.turns_to_go(race.you)
  expect screen.his_turns_to_go == course.turns_to_go(race.him)
  expect lines.all(line => line.size <= 80)
}

test "the whole position can be read back from the screen" (room: Room, you: Placed, him: Placed) {
  course = Course.new(room.plan)
  expect_reads_back(course, race_among(all_strides(course.floor), you, him))
}

test "every glass is shown with every ripple that could be on its way to it" {
  course = Course.new(plan)
  start = Race.new(course.floor)
  glass =
    each(Glass.spilled, :full(-3), :full(-2), :full(-1), :full(0), :full(1), :full(2), :full(3))
  race = Race {
    you: Waiter { ..start.you, glass },
    him: Waiter { ..start.him, sent: Ripple(each(-3..=3)) },
  }

  expect_reads_back(course, race)
  expect_reads_back(course, race.swapped())
}

test "each room is drawn as its plan says, and blocks just its tables and what's past its walls" {
  room = each(Room.all)
  floor = Floor.new(room.plan)
  rows = room.plan.lines()
  drawn = rows.map(
    row => row.char_list()
      .map(mark => match mark {
        '#' => "[o]"
        '*' => "[*]"
        'A' => " A>"
        'B' => " B>"
        else => " . "
      })
      .join("")
  )

  expect read_map(map_lines(floor, Race.new(floor))).map(row => row.join("")) == drawn
  for y in -2..rows.size + 2 {
    for x in -2..rows[0].size + 2 {
      is_carpet = rows.get(y)?.get(x) is some('.' | 'A' | 'B' | '*')
      expect floor.is_open(Square { x, y }) == is_carpet
    }
  }
}

fn is_possible(waiter: Waiter, move: Move) -> Bool {
  (move, waiter.stride.pace) is not (:faster, 2) | (:slower, 0)
}

test "all that a row says comes true, whichever move he makes" (
  room: Room,
  place: u16,
  tilt: Tilt,
  sent: Ripple,
  him: Placed,
) {
  course = Course.new(room.plan)
  race = race_among(all_strides(course.floor), Placed { place, glass: :full(tilt), sent }, him)
  lines = choice_lines(course, race)
  for yours in Move.all {
    shown = read_row(lines, yours, race.you.stride.square)
    expect (shown is not none) == is_possible(race.you, yours)
    row = shown else continue
    expect row.swing == -tilt and row.his == race.him.sent
    expect row.water == row.swing + row.his + row.own and row.is_spill == (row.water.abs() > 3)

    for his in Move.all {
      you = race.after(course.floor, yours, his).you
      expect row.square == you.stride.square and row.own == you.sent
      expect row.heading == you.stride.heading
        or (row.is_bump and row.square == race.you.stride.square)
      expect row.is_bump == (you.sent == 3)
      expect if you.glass is :full(water) { water == row.water } else { row.is_spill }
      expect row.turns_to_go == course.turns_to_go(you)
    }
  }
}

test "what's said of his water comes true, whichever move you make" (
  room: Room,
  place: u16,
  tilt: Tilt,
  sent: Ripple,
  him: Placed,
) {
  course = Course.new(room.plan)
  race = race_among(all_strides(course.floor), Placed { place, glass: :full(tilt), sent }, him)
  shown = read_his_water(choice_lines(course, race))
  for his in Move.all {
    expect shown.has(his) == (him.glass is :full(_) and is_possible(race.him, his))
    glass = shown.get(his) else continue
    for yours in Move.all {
      expect race.after(course.floor, yours, his).him.glass == glass
    }
  }
}
