// The floor of a dining room: where its tables stand, and where the race starts and ends.

// x counts from the west wall, and y from the north wall.
pub data Square { x: Int, y: Int }

pub table Heading | dx: Int | dy: Int | left: Heading | right: Heading {
  north           | 0       | -1      | :west         | :east
  east            | 1       | 0       | :north        | :south
  south           | 0       | 1       | :east         | :west
  west            | -1      | 0       | :south        | :north
}

pub type Floor {
  rows: List<Text>,
  pub readonly your_door: Square,
  pub readonly his_door: Square,
  pub readonly far_table: Square,
}
  claim @rows.size > 0 and every row in @rows { row.size == @rows[0].size }
  claim is_carpet(@rows, @your_door)
    and is_carpet(@rows, @his_door)
    and is_carpet(@rows, @far_table)

spec fn is_carpet(rows: [Text], square: Square) -> Bool {
  0 <= square.y < rows.size
    and 0 <= square.x < rows[square.y].size
    and rows[square.y][square.x] != '#'
}

// A plan has a line for each row, with # for a table, A and B for the doors, * for the far table
// and . for carpet. Plans are part of the program, so a bad one is a bug.
pub fn Floor.new(plan: Str) -> Floor {
  rows: List<Text> = plan.lines().map(row => "{row}")
  if rows.any(row => row.size != rows[0].size) { panic("a plan is a rectangle") }

  Floor {
    your_door: find_mark(rows, 'A'),
    his_door: find_mark(rows, 'B'),
    far_table: find_mark(rows, '*'),
    rows,
  }
}

fn find_mark(rows: [Text], mark: u8) -> Square {
  claim 0 <= result.y < rows.size and 0 <= result.x < rows[result.y].size
  claim rows[result.y][result.x] == mark

  for y, row in rows {
    if row.find(mark) is some(x) { return Square { x, y } }
  }

  panic("a plan has two doors and a far table")
}

pub fn Floor.width(self) -> Int { @rows[0].size }
pub fn Floor.height(self) -> Int { @rows.size }

// Whether a waiter may stand here, which he can't on a table or beyond a wall.
pub fn Floor.is_open(self, square: Square) -> Bool {
  claim result == is_carpet(@rows, square)
  claim if result { 0 <= square.x < @width() and 0 <= square.y < @height() }

  @rows.get(square.y) is some(row) and row.get(square.x) is some(mark) and mark != '#'
}

// The next square in that direction, if it's open.
pub fn Floor.way_ahead(self, from: Square, heading: Heading) -> Square? {
  ahead = Square { x: try from.x.checked_add(heading.dx), y: try from.y.checked_add(heading.dy) }
  if @is_open(ahead) { ahead } else { none }
}

// Whether the next square in that direction is a table, and not carpet or a wall.
pub fn Floor.has_table_ahead(self, from: Square, heading: Heading) -> Bool {
  @rows.get(from.y + heading.dy)?.get(from.x + heading.dx) == '#'
}

test "a plan gives the doors, the far table and the open squares" {
  floor = Floor.new("A#*\n.B.")
  expect (floor.width(), floor.height()) == (3, 2)
  expect floor.your_door == Square { x: 0, y: 0 }
  expect floor.his_door == Square { x: 1, y: 1 }
  expect floor.far_table == Square { x: 2, y: 0 }

  square = Square { x: each(-1..=3), y: each(-1..=2) }
  is_inside = 0 <= square.x < 3 and 0 <= square.y < 2
  expect floor.is_open(square) == (is_inside and square != Square { x: 1, y: 0 })
}
