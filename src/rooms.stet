// The hotel's dining rooms, in the order they're played. In each, both doors are the same number
// of turns from the far table, so the water decides the race.
import ./rival { Foresight }

pub table Room   | title: Str       | foresight: Foresight | plan: Str {
  breakfast_room | "Breakfast Room" | 1                    | breakfast_room_plan
  palm_court     | "Palm Court"     | 2                    | palm_court_plan
  grill_room     | "Grill Room"     | 3                    | grill_room_plan
  banquet_hall   | "Banquet Hall"   | 4                    | banquet_hall_plan
  winter_garden  | "Winter Garden"  | 5                    | winter_garden_plan
  unlisted_room  | "Unlisted Room"  | 6                    | unlisted_room_plan
}

pub fn Room.number(self) -> Int { Int(self) + 1 }
pub fn Room.next(self) -> Room? { Room.all.get(Int(self) + 1) }

const breakfast_room_plan = """
  .....#...
  .....#...
  A.##.#..*
  ........#
  B..##...#
  """

const palm_court_plan = """
  ..........#
  B.#.#.##...
  ....#.##.#*
  A.#.#.##...
  ..........#
  """

const grill_room_plan = """
  ....####*
  A#.......
  .#.#.....
  .#.#.#...
  .#...#...
  ......#..
  B#.......
  """

const banquet_hall_plan = """
  A..##...#..
  ........#..
  .###.....#.
  ....##...#.
  ....##...#*
  .##......#.
  B##........
  """

const winter_garden_plan = """
  .#.........
  ....#....#*
  ..#.#..#.#.
  A.#.#..#.#.
  B.#.#..#.#.
  ....#....#.
  .#.........
  """

const unlisted_room_plan = """
  A.###......
  ......#....
  B.#.#.#.#..
  ..#.#.#.#..
  ..#.....#..
  ..#.....#.*
  .....#.....
  """
