// The rules of a race: two waiters who move at once, and the ripples that pass between them.
import ./floor { Floor, Square }
import ./walking { Move, Stride }
import ./water { Glass, Ripple }

pub data Waiter {
  stride: Stride,
  glass: Glass,
  sent: Ripple,  // made on the last turn, and on its way to the other glass
}

pub data Race { you: Waiter, him: Waiter }

pub type Outcome = you_won | he_won | dead_heat

fn waiting_at(door: Square) -> Waiter {
  Waiter { stride: Stride { square: door, heading: :east, pace: 0 }, glass: :full(0), sent: 0 }
}

pub fn Race.new(floor: Floor) -> Race {
  // Each starts at his own door, and otherwise they start alike: still, level and with no ripple.
  claim result.you.stride.square == floor.your_door and result.him.stride.square == floor.his_door
  claim result.you.stride.heading == result.him.stride.heading
  claim every waiter in [result.you, result.him] {
    waiter.stride.pace == 0 and waiter.glass == :full(0) and waiter.sent == 0
  }

  Race { you: waiting_at(floor.your_door), him: waiting_at(floor.his_door) }
}

// One waiter's turn. If his glass is spilled he spends it refilling, whatever the move.
pub fn Waiter.after(self, floor: Floor, move: Move, incoming: Ripple) -> Waiter {
  if @glass is :spilled {
    return Waiter { stride: @stride, glass: @glass.after(incoming, 0), sent: 0 }
  }

  step = @stride.step(floor, move)
  Waiter { stride: step.stride, glass: @glass.after(incoming, step.ripple), sent: step.ripple }
}

pub fn Race.after(self, floor: Floor, your_move: Move, his_move: Move) -> Race {
  Race { you: @you.after(floor, your_move, @him.sent), him: @him.after(floor, his_move, @you.sent) }
}

// What a move will do to you, worked out before he has chosen his.
pub fn Race.forecast(self, floor: Floor, move: Move) -> Waiter {
  claim every his_move: Move { result == @after(floor, move, his_move).you }

  @you.after(floor, move, @him.sent)
}

// The race as he sees it.
pub fn Race.swapped(self) -> Race { Race { you: @him, him: @you } }

// The forecast that you're shown for his move is what happens to him, whichever move you make.
pub proof fn his_forecast_holds(race: Race, floor: Floor, yours: Move, his: Move) {
  claim race.swapped().forecast(floor, his) == race.after(floor, yours, his).him
}

pub fn Waiter.has_finished(self, floor: Floor) -> Bool {
  @stride.square == floor.far_table and @glass is :full(_)
}

// This is none while the race goes on.
pub fn Race.outcome(self, floor: Floor) -> Outcome? {
  spec you_are_there = @you.stride.square == floor.far_table and @you.glass is not :spilled
  spec he_is_there = @him.stride.square == floor.far_table and @him.glass is not :spilled
  claim (result == :you_won) == (you_are_there and not he_is_there)
  claim (result == :he_won) == (he_is_there and not you_are_there)
  claim (result == :dead_heat) == (you_are_there and he_is_there)

  match (@you.has_finished(floor), @him.has_finished(floor)) {
    (true, true) => :dead_heat
    (true, false) => :you_won
    (false, true) => :he_won
    (false, false) => none
  }
}

// If the waiters change places, so does all that happens to them. The lemmas below speak only of
// you, and this one makes them true of him.
pub proof fn both_obey_the_same_rules(race: Race, floor: Floor, yours: Move, his: Move) {
  spec next = race.after(floor, yours, his)
  spec mirrored = Race { you: race.him, him: race.you }.after(floor, his, yours)
  claim mirrored.you == next.him and mirrored.him == next.you
}

// Your water is last turn's reversed, plus his last ripple, plus the one that you make and send.
pub proof fn ripples_arrive_a_turn_later(race: Race, floor: Floor, yours: Move, his: Move) {
  spec you = race.after(floor, yours, his).you
  claim if race.you.glass is :full(tilt) {
    you.sent == race.you.stride.step(floor, yours).ripple and match you.glass {
      :full(next) => next == race.him.sent + you.sent - tilt
      :spilled => not -3 <= race.him.sent + you.sent - tilt <= 3
    }
  }
}

// Only a spill costs a turn. With a full glass you make your move now, even if it then spills.
pub proof fn a_full_glass_costs_no_turn(race: Race, floor: Floor, yours: Move, his: Move) {
  require race.you.glass is :full(_)

  claim race.after(floor, yours, his).you.stride == race.you.stride.step(floor, yours).stride
}

// After one turn you have a full glass, which holds only his ripple, and all the pace you had.
pub proof fn a_spill_costs_one_turn(race: Race, floor: Floor, yours: Move, his: Move) {
  require race.you.glass is :spilled

  spec you = race.after(floor, yours, his).you
  claim you.glass == :full(race.him.sent) and you.stride == race.you.stride and you.sent == 0
}

// Wherever he stands and whatever he does, you make your move on this turn or the next, and it
// takes you just where it would in an empty room.
pub proof fn nobody_is_blocked(race: Race, floor: Floor, yours: Move, his: Move, his_next: Move) {
  spec alone = race.you.stride.step(floor, yours).stride
  spec next = race.after(floor, yours, his)
  claim next.you.stride == alone or next.after(floor, yours, his_next).you.stride == alone
}
