import ./racing { race_after }

const corridor = """
  A......*
  B.......
  """

fn glasses(race: Race) -> (Glass, Glass) { (race.you.glass, race.him.glass) }

test "your ripple appears in his glass one turn later" {
  floor = Floor.new(corridor)
  expect glasses(race_after(floor, [(:faster, :hold)])) == (:full(-2), :full(0))
  expect glasses(race_after(floor, [(:faster, :hold), (:hold, :hold)])) == (:full(2), :full(-2))
}

test "a well-timed lurch calms your water and pushes his over the rim" {
  floor = Floor.new(corridor)
  start = Race.new(floor)
  rocking = Race {
    you: Waiter { ..start.you, glass: :full(-2) },
    him: Waiter { ..start.him, glass: :full(-2) },
  }

  lurched = rocking.after(floor, :faster, :hold)
  expect glasses(lurched) == (:full(0), :full(2))
  expect glasses(lurched.after(floor, :hold, :hold)) == (:full(0), :spilled)
}

test "a waiter who spills stands for one turn, and then goes on at the same pace" {
  floor = Floor.new(corridor)
  opening: List<(Move, Move)> = [(:faster, :hold), (:hold, :hold), (:faster, :hold)]
  spilled = race_after(floor, opening).you
  expect spilled.glass == :spilled and spilled.stride.square.x == 4

  refilled = race_after(floor, opening + [(:left, :hold)]).you
  expect refilled == Waiter { stride: spilled.stride, glass: :full(0), sent: 0 }
  expect race_after(floor, opening + [(:left, :hold), (:hold, :hold)]).you.stride.square.x == 6
}

test "waiters pass through each other" {
  floor = Floor.new("AB..*")
  expect race_after(floor, [(:faster, :hold)]).you.stride.square == floor.his_door
  expect race_after(floor, [(:faster, :hold), (:hold, :hold)]).you.stride.square.x == 2
}

test "a glass that's spilled on arrival has to be refilled before it wins" {
  floor = Floor.new("A...*\nB....")
  opening: List<(Move, Move)> = [(:faster, :hold), (:hold, :hold), (:faster, :hold)]
  expect race_after(floor, opening).outcome(floor) is none
  expect race_after(floor, opening + [(:hold, :hold)]).outcome(floor) == :you_won
}

test "arriving together is a dead heat" {
  floor = Floor.new("BA.*")
  expect race_after(floor, [(:faster, :faster), (:hold, :faster)]).outcome(floor) == :dead_heat
}

// The model keeps no running total. It adds up every ripple that has reached a glass since it was
// filled, each reversed once for every turn that it has been there.
fn modeled_tilt(own: [Int], other: [Int], filled_on: Int) -> Int {
  var tilt = 0
  for turn in filled_on..own.size {
    landed = own[turn] + if turn > 0 { other[turn - 1] } else { 0 }
    tilt += if (own.size - 1 - turn) % 2 == 0 { landed } else { -landed }
  }

  tilt
}

test "each glass holds the sum of the ripples that have reached it" (turns: List<(Move, Move)>) {
  floor = Floor.new("A..#...\n.#...#.\nB..#..*")
  var race = Race.new(floor), ripples: List<List<Int>> = [[], []], filled_on = [0, 0]
  for turn, (yours, his) in turns {
    race = race.after(floor, yours, his)
    ripples[0].push(race.you.sent)
    ripples[1].push(race.him.sent)
    for who, waiter in [race.you, race.him] {
      tilt = modeled_tilt(ripples[who], ripples[1 - who], filled_on[who])
      if tilt.abs() > 3 {
        expect waiter.glass == :spilled
        filled_on[who] = turn + 1
      } else {
        expect waiter.glass == :full(tilt)
      }
    }
  }
}
