import ./course { all_strides }

const plan = """
  A........#
  B........*
  """

// Returns the observation of each turn, on one line.
fn observed(turns: [(Move, Move)]) -> List<Text> {
  floor = Floor.new(plan)
  var observer = Observer.new(), race = Race.new(floor), notes = List<Text>()
  for at, (your_move, his_move) in turns {
    turn = Turn { number: at + 1, before: race, your_move, his_move }
    notes.push(observer.note_turn(:breakfast_room, floor, turn).join(" "))
    race = race.after(floor, your_move, his_move)
  }

  notes
}

test "each pause of his sets another glass" {
  notes = observed([(:hold, :faster), (:faster, :slower)])
  expect notes[0] == "Observation 1. Subject A stood still. Subject B set off. No wires found."
  expect notes[1].contains("Subject B paused.") and notes[1].ends_with("Three glasses now set.")

  calm = observed([(:faster, :faster), (:hold, :hold), (:hold, :slower)])
  expect calm[2].ends_with("Subject B paused. Carpet dry. Three glasses now set.")
}

test "a spill is blamed on whoever caused it" {
  alone = observed([(:faster, :hold), (:hold, :hold), (:faster, :hold), (:hold, :hold)])
  expect alone[2].contains("Subject A spilled. Carpet wet.")
  expect alone[3].contains("Subject A refilled.")
  expect alone[3].contains("Subject A's ripple took Subject B's water over the rim.")
}

test "a spill soon after his pause refers back to it" {
  notes = observed([(:faster, :faster), (:hold, :hold), (:hold, :slower), (:slower, :hold)])
  expect notes[3].ends_with(
    "Subject B's ripple took Subject A's water over the rim. See observation 3."
  )
}

// He pauses on turn 3. This returns the observation of your spill on a later turn, once you've gone
// back to the turn given, if any.
fn spill_after_pause(spill_turn: Int, back_to: Int?) -> Text {
  floor = Floor.new(plan)
  start = Race.new(floor)
  walking = Waiter { ..start.him, stride: start.him.stride.step(floor, :faster).stride }
  pause = Turn {
    number: 3,
    before: Race { ..start, him: walking },
    your_move: :hold,
    his_move: :slower,
  }

  brimming = Race { ..start, you: Waiter { ..start.you, glass: :full(3) } }
  lurch = Turn { number: spill_turn, before: brimming, your_move: :faster, his_move: :hold }

  var observer = Observer.new()
  _ = observer.note_turn(:breakfast_room, floor, pause)
  if back_to is some(turn) { _ = observer.note_going_back(:breakfast_room, turn) }
  observer.note_turn(:breakfast_room, floor, lurch).join(" ")
}

test "a spill refers back to his pause for four turns" {
  turn = each(4..=8)
  expect spill_after_pause(turn, none).ends_with("See observation 1.") == (turn <= 7)
}

test "after going back, a spill refers to his pause only if that wasn't taken back" {
  turn = each(1..=5)
  expect spill_after_pause(5, turn).contains("See observation") == (turn > 3)
}

type Step = turn(has_spilled: Bool, has_stopped: Bool) | back(TurnsBack) | start
type TurnsBack = Int where 1 <= it <= 6

// A turn that stands, with the number of its observation and of the one that it referred you to.
data Noted { observation: Int, has_stopped: Bool, reference: Int? }

// What a spill on the next turn should refer you to.
fn reference_after(standing: [Noted]) -> Int? {
  stop = try standing.last_items(4).last_where(noted => noted.has_stopped)
  if standing.any(noted => noted.reference == stop.observation) { return none }
  stop.observation
}

test "a spill refers to his last dead stop that stands, within four turns, unless one has already" (
  steps: List<Step>,
) {
  floor = Floor.new(plan)
  start = Race.new(floor)
  before = Race {
    you: Waiter { ..start.you, glass: :full(3) },
    him: Waiter { ..start.him, stride: start.him.stride.step(floor, :faster).stride },
  }

  var observer = Observer.new(), standing = List<Noted>()
  for at, step in steps {
    match step {
      :turn(has_spilled, has_stopped) => {
        turn = Turn {
          number: standing.size + 1,
          before,
          your_move: if has_spilled { :faster } else { :hold },
          his_move: if has_stopped { :slower } else { :hold },
        }

        note = observer.note_turn(:breakfast_room, floor, turn).join(" ")
        reference = note.cut_text("See observation ").1?.cut('.').0.to_int()
        expect reference == if has_spilled { reference_after(standing) } else { none }
        standing.push(Noted { observation: at + 1, has_stopped, reference })
      }
      :back(turns) => {
        standing.truncate(max(standing.size - turns, 0))
        _ = observer.note_going_back(:breakfast_room, standing.size + 1)
      }
      :start => {
        standing.clear()
        _ = observer.note_start(:breakfast_room)
      }
    }
  }
}

test "going back gets one observation, which is different in each room" {
  notes = Room.all.map(room => {
    var observer = Observer.new()
    observer.note_going_back(room, 5).join(" ")
  })

  expect notes.all(note => note.starts_with("Observation 1. Subject A went back to turn 5. "))
  expect notes.all(note => note.count("Observation") == 1) and Set.of(notes).size == Room.all.size
}

test "no aside is made twice" {
  all = observed(List.filled(40, (Move.hold, Move.hold))).join(" ")
  for aside in remarks.asides(:breakfast_room) { expect all.count(aside) == 1 }
}

test "a room is introduced only once" {
  var observer = Observer.new()
  expect observer.note_start(:palm_court)[0].starts_with("Observation 1. Palm Court.")
  expect observer.note_start(:palm_court)
    == ["Observation 2. Trial repeated. The carpet has dried."]
}

test "a lurch from a standstill into a wall is a dead stop too" {
  notes = observed([(:hold, :right), (:hold, :hold), (:hold, :faster)])
  expect notes[2].contains("Subject B stopped dead against the wall.")
  expect notes[2].contains("Three glasses now set.")
}

test "a bump into a wall isn't put down to the furniture" {
  notes = observed([(:left, :hold), (:faster, :hold)])
  expect notes[1].contains("Subject A stopped dead against the wall.")
}

// Whether these words are true of a waiter's turn, going by the plan and by how he stood before
// and after it.
fn is_true_of(words: Str, was: Waiter, now: Waiter) -> Bool {
  (from, to) = (was.stride, now.stride)
  ahead = plan.lines().get(to.square.y + to.heading.dy)?.get(to.square.x + to.heading.dx)
  is_bump = now.sent == 3
  match words {
    "stopped dead against the furniture" => is_bump and ahead == '#'
    "stopped dead against the wall" => is_bump and ahead is none
    "stood still" => to == from and to.pace == 0 and not is_bump
    "kept pace" => to.pace == from.pace and to.pace > 0 and to.heading == from.heading
    "set off" => (from.pace, to.pace) == (0, 1)
    "quickened" => (from.pace, to.pace) == (1, 2)
    "slowed" => (from.pace, to.pace) == (2, 1) and not is_bump
    "paused" => (from.pace, to.pace) == (1, 0) and not is_bump
    "turned left" => to.heading == from.heading.left and not is_bump
    "turned right" => to.heading == from.heading.right and not is_bump
    else => false
  }
}

test "what a subject is said to have done is what he did, for any move from anywhere" {
  floor = Floor.new(plan)
  start = Race.new(floor)
  move = each(Move.all)
  for stride in all_strides(floor) {
    if not stride.allows(move) { continue }
    was = Waiter { ..start.you, stride }
    now = was.after(floor, move, 0)
    as_you = Turn {
      number: 1,
      before: Race { ..start, you: was },
      your_move: move,
      his_move: :hold,
    }

    as_him = Turn {
      number: 1,
      before: Race { ..start, him: was },
      your_move: :hold,
      his_move: move,
    }

    for (subject, turn) in [("Subject A ", as_you), ("Subject B ", as_him)] {
      var observer = Observer.new()
      note = observer.note_turn(:breakfast_room, floor, turn).join(" ")
      said = note.cut_text(subject).1 else panic("a subject isn't mentioned")
      expect is_true_of(said.cut('.').0, was, now)
    }
  }
}

test "an observation reports the spills and refills that happened, and a glass for each dead stop" (
  turns: List<(Move, Move)>,
) {
  floor = Floor.new(plan)
  var race = Race.new(floor), made = List<(Move, Move)>(), history: List<Race> = [race]
  for (yours, his) in turns {
    if not race.you.stride.allows(yours) or not race.him.stride.allows(his) { continue }
    race = race.after(floor, yours, his)
    made.push((yours, his))
    history.push(race)
  }

  for at, note in observed(made) {
    (before, after) = (history[at], history[at + 1])
    for (name, was, now) in [("A", before.you, after.you), ("B", before.him, after.him)] {
      is_reported = note.contains("Subject {name} spilled.")
        or note.contains("Subject {name}'s water over the rim.")
      expect is_reported == (now.glass is :spilled)
      expect note.contains("Subject {name} refilled.") == (was.glass is :spilled)
      expect note.contains("Subject {name} stopped dead") == (now.sent == 3)
      expect not (is_reported and note.contains("Carpet dry."))
    }

    has_stopped = after.him.stride.pace == 0 and (before.him.stride.pace > 0 or after.him.sent == 3)
    expect note.contains("glasses now set.") == has_stopped
  }
}

// A line may break at any space, so this looks at every word and not just at those that start one.
test "only its own number reads like the start of an observation" (turns: List<(Move, Move)>) {
  for at, note in observed(turns) {
    expect note.starts_with("Observation {at + 1}. ") and note.count("Observation") == 1
  }
}
