// How a waiter crosses the floor, and the ripple that each move makes. Nothing here knows of the
// other waiter, so the two pass through each other.
import ./floor { Floor, Heading, Square }
import ./water { Ripple }

pub const top_pace = 2

// Squares per turn.
pub type Pace = Int where 0 <= it <= top_pace

pub data Stride { square: Square, heading: Heading, pace: Pace }

pub table Move | ripple: Ripple {
  hold         | 0
  faster       | -2
  left         | -1
  right        | 1
  slower       | 2
}

// The letter that a player types for this move.
pub fn Move.key(self) -> Str { @name[..1] }

// Meeting a table or a wall makes this ripple, in place of the move's own.
pub const bump_ripple: Ripple = 3

// What comes of one move.
pub data Step { stride: Stride, ripple: Ripple, is_bump: Bool }

pub fn Stride.allows(self, move: Move) -> Bool {
  match move {
    :faster => @pace < top_pace
    :slower => @pace > 0
    :hold | :left | :right => true
  }
}

fn Stride.adjusted(self, move: Move) -> Stride {
  match move {
    :hold => self
    :faster => Stride { ..self, pace: @pace + 1 }
    :slower => Stride { ..self, pace: @pace - 1 }
    :left => Stride { ..self, heading: @heading.left }
    :right => Stride { ..self, heading: @heading.right }
  }
}

// Changes pace or direction, and then walks at the new pace, but never past the far table.
// A move that the stride doesn't allow changes nothing, so it counts as holding.
pub fn Stride.step(self, floor: Floor, move: Move) -> Step {
  // Any change rocks the water, and nothing else does, short of walking into the furniture.
  claim (result.ripple != 0)
    == (result.stride.pace != @pace or result.stride.heading != @heading or result.is_bump)
  claim if floor.is_open(@square) { floor.is_open(result.stride.square) }

  made: Move = if @allows(move) { move } else { :hold }
  Stride { square, heading, pace } = @adjusted(made)
  var reached = square
  for _ in 0..pace {
    if reached == floor.far_table { break }
    ahead = reached.toward(heading)
    if not floor.is_open(ahead) {
      stopped = Stride { square: reached, heading, pace: 0 }
      return Step { stride: stopped, ripple: bump_ripple, is_bump: true }
    }

    reached = ahead
  }

  Step { stride: Stride { square: reached, heading, pace }, ripple: made.ripple, is_bump: false }
}
