// A floor, with how many turns each stride on it is from the far table if nothing is spilled.
import ./floor { Floor, Heading, Square }
import ./race { Waiter }
import ./walking { Move, Stride, top_pace }

pub type Course { pub readonly floor: Floor, distances: Map<Stride, Int> }

pub fn all_strides(floor: Floor) -> List<Stride> {
  var strides = List<Stride>()
  for y in 0..floor.height() {
    for x in 0..floor.width() {
      square = Square { x, y }
      if not floor.is_open(square) { continue }
      for heading in Heading.all {
        for pace in 0..=top_pace { strides.push(Stride { square, heading, pace }) }
      }
    }
  }

  strides
}

// Works outward from the far table, one turn at a time.
pub fn Course.new(plan: Str) -> Course {
  floor = Floor.new(plan)
  strides = all_strides(floor)
  var distances = Map<Stride, Int>(), turns = 0
  var ring = strides.filter(stride => stride.square == floor.far_table)
  while not ring.is_empty() {
    for stride in ring { distances[stride] = turns }
    turns += 1
    ring = strides.filter(stride => {
      not distances.has(stride)
        and Move.all.any(move => distances.has(stride.step(floor, move).stride))
    })
  }

  Course { floor, distances }
}

pub fn Course.distance(self, stride: Stride) -> Int {
  @distances.get(stride) else panic("the far table can be reached from wherever a waiter can go")
}

// The fewest turns in which this waiter could finish, counting a refill that he owes.
pub fn Course.turns_to_go(self, waiter: Waiter) -> Int {
  @distance(waiter.stride) + if waiter.glass is :spilled { 1 } else { 0 }
}
