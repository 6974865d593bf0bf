// How a waiter crosses the floor, and the ripple that each move makes. Nothing here knows of the
// other waiter, so the two pass through each other.
import ./floor { Floor, Heading, Square }
import ./water { Ripple }

pub const top_pace = 2

// Squares per turn.
pub type Pace = Int where 0 <= it <= top_pace

pub data Stride { square: Square, heading: Heading, pace: Pace }

pub table Move | ripple: Ripple {
  hold         | 0
  faster       | -2
  left         | -1
  right        | 1
  slower       | 2
}

// The letter that a player types for this move.
pub fn Move.key(self) -> Str { @name[..1] }

// Meeting a table or a wall makes this ripple, in place of the move's own.
pub const bump_ripple: Ripple = 3

// What comes of one move.
pub data Step { stride: Stride, ripple: Ripple, is_bump: Bool }

pub fn Stride.allows(self, move: Move) -> Bool {
  match move {
    :faster => @pace < top_pace
    :slower => @pace > 0
    :hold | :left | :right => true
  }
}

fn Stride.adjusted(self, move: Move) -> Stride {
  match move {
    :hold => self
    :faster => Stride { ..self, pace: @pace + 1 }
    :slower => Stride { ..self, pace: @pace - 1 }
    :left => Stride { ..self, heading: @heading.left }
    :right => Stride { ..self, heading: @heading.right }
  }
}

// The next five say what a step should be. They spell out the README's numbers and the compass
// again, so that a slip in the tables of moves or headings can't change the claims as well.
spec fn pace_asked(pace: Int, move: Move) -> Int {
  if move is :faster { min(pace + 1, 2) } else if move is :slower { max(pace - 1, 0) } else { pace }
}

spec fn ripple_asked(pace: Int, move: Move) -> Int {
  match move {
    :faster if pace < 2 => -2
    :left => -1
    :right => 1
    :slower if pace > 0 => 2
    else => 0
  }
}

spec fn degrees(heading: Heading) -> Int {
  match heading {
    :north => 0
    :east => 90
    :south => 180
    :west => 270
  }
}

spec fn degrees_turned(move: Move) -> Int {
  if move is :right { 90 } else if move is :left { 270 } else { 0 }
}

spec fn is_ahead(from: Square, heading: Heading, squares: Int, to: Square) -> Bool {
  match heading {
    :north => to.x == from.x and to.y == from.y - squares
    :east => to.x == from.x + squares and to.y == from.y
    :south => to.x == from.x and to.y == from.y + squares
    :west => to.x == from.x - squares and to.y == from.y
  }
}

// Changes pace or direction, and then walks at the new pace, but never past the far table.
// A move that the stride doesn't allow changes nothing, so it counts as holding.
pub fn Stride.step(self, floor: Floor, move: Move) -> Step {
  claim never panics

  // Any change rocks the water, and nothing else does, short of walking into a table or a wall.
  claim (result.ripple != 0)
    == (result.stride.pace != @pace or result.stride.heading != @heading or result.is_bump)
  claim if floor.is_open(@square) { floor.is_open(result.stride.square) }

  spec asked = pace_asked(@pace, move)
  spec end = result.stride.square
  spec facing = result.stride.heading
  spec gone = (end.x - @square.x).abs() + (end.y - @square.y).abs()
  claim degrees(facing) == (degrees(@heading) + degrees_turned(move)) % 360
  claim result.stride.pace == if result.is_bump { 0 } else { asked }
  claim result.ripple == if result.is_bump { 3 } else { ripple_asked(@pace, move) }

  // He goes straight ahead by his new pace. Only the far table or a bump stops him short, and he
  // bumps only what's really in his way.
  claim gone <= asked and is_ahead(@square, facing, gone, end)
  claim result.is_bump == (gone < asked and end != floor.far_table)
  claim every next: Square {
    if result.is_bump and is_ahead(end, facing, 1, next) { not floor.is_open(next) }
  }

  // Even at a run he never crosses a table or a wall, or passes the far table.
  claim every crossed: Square {
    if gone == 2 and is_ahead(@square, facing, 1, crossed) {
      floor.is_open(crossed) and crossed != floor.far_table
    }
  }

  claim if @square == floor.far_table { gone == 0 }

  made: Move = if @allows(move) { move } else { :hold }
  @adjusted(made).walk(floor, made.ripple)
}

fn Stride.walk(self, floor: Floor, ripple: Ripple) -> Step {
  var reached = @square
  for _ in 0..@pace {
    if reached == floor.far_table { break }
    reached = floor.way_ahead(reached, @heading) else {
      stopped = Stride { ..self, square: reached, pace: 0 }
      return Step { stride: stopped, ripple: bump_ripple, is_bump: true }
    }
  }

  Step { stride: Stride { ..self, square: reached }, ripple, is_bump: false }
}

// His search relies on this, to skip the moves that a stride doesn't allow.
pub proof fn a_refused_move_holds(stride: Stride, floor: Floor, move: Move) {
  claim stride.allows(move) or stride.step(floor, move) == stride.step(floor, :hold)
}
