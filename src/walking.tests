const plan = """
  A...#
  ...*.
  B....
  """

fn stride(x: Int, y: Int, heading: Heading, pace: Pace) -> Stride {
  Stride { square: Square { x, y }, heading, pace }
}

fn expect_step(from: Stride, move: Move, to: Stride, ripple: Ripple) {
  expect from.step(Floor.new(plan), move) == Step { stride: to, ripple, is_bump: ripple == 3 }
}

test "each move takes effect before the waiter walks" {
  walking = stride(1, 1, :north, 1)
  expect_step(walking, :hold, stride(1, 0, :north, 1), 0)
  expect_step(walking, :left, stride(0, 1, :west, 1), -1)
  expect_step(walking, :right, stride(2, 1, :east, 1), 1)
  expect_step(walking, :slower, stride(1, 1, :north, 0), 2)
  expect_step(stride(0, 0, :south, 1), :faster, stride(0, 2, :south, 2), -2)
}

test "turning on the spot rocks the water too" {
  expect_step(stride(0, 0, :south, 0), :left, stride(0, 0, :east, 0), -1)
  expect_step(stride(0, 0, :south, 0), :right, stride(0, 0, :west, 0), 1)
}

test "a table or a wall stops a waiter dead, as far along as he got" {
  expect_step(stride(2, 0, :east, 2), :hold, stride(3, 0, :east, 0), 3)
  expect_step(stride(2, 0, :east, 2), :left, stride(2, 0, :north, 0), 3)
  expect_step(stride(3, 0, :east, 0), :faster, stride(3, 0, :east, 0), 3)
}

test "nobody overshoots the far table" {
  expect_step(stride(2, 1, :east, 2), :hold, stride(3, 1, :east, 2), 0)
}

test "a move that can't be made counts as holding" {
  expect_step(stride(0, 2, :east, 2), :faster, stride(2, 2, :east, 2), 0)
  expect_step(stride(0, 2, :east, 0), :slower, stride(0, 2, :east, 0), 0)
}
