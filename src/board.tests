const plan = """
  A....#.
  ..#...*
  B......
  """

fn played(course: Course, turns: [(Move, Move)]) -> Race {
  var race = Race.new(course.floor)
  for (yours, his) in turns { race = race.after(course.floor, yours, his) }
  race
}

test "the room is drawn with both glasses, and both ripples that are on their way" {
  course = Course.new(plan)
  race = played(course, [(:faster, :left), (:faster, :faster)])
  expect room_lines(course, race, "Turn 3").join("\n") == """
    +---------------------+  Turn 3
    | .  .  .  A> . [o] . |  You (A) running east, 4 turns to go
    | B^ . [o] .  .  . [*]|    back [ . . ~ | . . . ] forward  -1
    | .  .  .  .  .  .  . |    his ripple of -2 lands this turn
    +---------------------+
                             Him (B) walking north, 6 turns to go
                               back [ ~ ~ ~ | . . . ] forward  -3
                               your ripple of -2 lands this turn
    """
}

test "each move that can be made is shown with its sum" {
  course = Course.new(plan)
  race = played(course, [(:faster, :left), (:faster, :faster)])
  expect choice_lines(course, race).join("\n") == """
       move    takes you          swing  his  own   water     to go
    h  hold    1 east, bump          +1   -2   +3 = +2            4
    l  left    nowhere, bump         +1   -2   +3 = +2            5
    r  right   2 south               +1   -2   +1 =  0            3
    s  slower  1 east                +1   -2   +2 = +1            3
    His water, by his move: h +1, f SPILL, l SPILL, r +2, s +3
    """
}

test "waiters who share a square are both drawn" {
  course = Course.new("AB.*")
  expect map_lines(course.floor, played(course, [(:faster, :hold)]))[1] == "| . A&B . [*]|"
}
