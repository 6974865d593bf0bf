// The arithmetic of one glass. Positive numbers are forward, and negative numbers are back.

pub const rim = 3

// How far the water leans. Any further and it would be on the carpet.
pub type Tilt = Int where -rim <= it <= rim

// No ripple is higher than the rim, so one can't spill a glass that has just been refilled.
pub type Ripple = Int where -rim <= it <= rim

pub type Glass = full(Tilt) | spilled

// Where the water goes in one turn, which may be over the rim.
pub fn slosh(tilt: Tilt, incoming: Ripple, own: Ripple) -> Int { -tilt + incoming + own }

// The glass a turn later. A spilled one is refilled level, and the incoming ripple lands in that.
pub fn Glass.after(self, incoming: Ripple, own: Ripple) -> Glass {
  claim if self is :full(tilt) {
    if -3 <= own + incoming - tilt <= 3 {
      result is :full(next) and next == own + incoming - tilt
    } else {
      result is :spilled
    }
  }

  claim if self is :spilled { result is :full(next) and next == incoming }

  :full(tilt) = self else return :full(incoming)
  next = Tilt.of(slosh(tilt, incoming, own)) else return :spilled
  :full(next)
}

test "water that's left alone rocks forward on one turn and back on the next" {
  expect Glass.full(0).after(0, 2) == :full(2)
  expect Glass.full(2).after(0, 0) == :full(-2)
  expect Glass.full(-2).after(0, 0) == :full(2)
}

test "the same lurch calms water or spills it, depending on when it comes" {
  expect Glass.full(2).after(0, 2) == :full(0)
  expect Glass.full(-2).after(0, 2) == :spilled
}

test "water may touch the rim on either side" {
  expect Glass.full(-1).after(1, 1) == :full(3)
  expect Glass.full(1).after(-1, -1) == :full(-3)
  expect Glass.full(1).after(-1, -2) == :spilled
}
