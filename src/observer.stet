// The numbered observations. They report what happened, and have no effect on the race.
import unicode/wrapping
import ./floor { Floor }
import ./race { Outcome, Waiter }
import ./remarks
import ./rooms { Room }
import ./trial { Turn }
import ./walking { Move }
import ./water { Ripple }

// A spill this soon after he has stopped dead refers the reader back to that observation.
const memory_turns = 4

// A dead stop of B's, with the observation that recorded it, or a spill of yours.
type Event = stop(observation: Int) | spill

pub type Observer {
  count: Int = 0,
  glasses_set: Int = 2,
  asides_made: Map<Room, Int> = Map(),  // has an entry for each room that has been entered
  events: List<(Int, Event)> = [],      // with their turns, in this race as it now stands
  has_seen_passing: Bool = false,
}

pub fn Observer.new() -> Observer { Observer {} }

table Deed     | words: Str {
  refilled     | "refilled"
  bumped_table | "stopped dead against the furniture"
  bumped_wall  | "stopped dead against the wall"
  paused       | "paused"
  stood        | "stood still"
  kept_pace    | "kept pace"
  set_off      | "set off"
  quickened    | "quickened"
  slowed       | "slowed"
  turned_left  | "turned left"
  turned_right | "turned right"
}

fn deed(floor: Floor, waiter: Waiter, move: Move) -> Deed {
  if waiter.glass is :spilled { return :refilled }

  step = waiter.stride.step(floor, move)
  if step.is_bump {
    is_table = floor.has_table_ahead(step.stride.square, step.stride.heading)
    return if is_table { :bumped_table } else { :bumped_wall }
  }

  pace = waiter.stride.pace
  match move {
    :hold => if pace == 0 { :stood } else { :kept_pace }
    :faster => if pace == 0 { :set_off } else { :quickened }
    :slower => if pace == 1 { :paused } else { :slowed }
    :left => :turned_left
    :right => :turned_right
  }
}

pub fn Observer.note_start(edit self, room: Room) -> List<Text> {
  @events.clear()
  if @asides_made.has(room) { return @record(["Trial repeated. The carpet has dried."]) }

  @asides_made[room] = 0
  @record([remarks.opening(room)])
}

pub fn Observer.note_turn(edit self, room: Room, floor: Floor, turn: Turn) -> List<Text> {
  before = turn.before
  after = before.after(floor, turn.your_move, turn.his_move)
  yours = deed(floor, before.you, turn.your_move)
  his = deed(floor, before.him, turn.his_move)
  var notes: List<Text> = ["Subject A {yours.words}.", "Subject B {his.words}."]

  if after.you.glass is :spilled {
    notes.push(spill("A", "B", before.you, after.you.sent))
    if @stop_to_cite(turn.number) is some(observation) {
      // With a capital, this would look like a new observation if the line broke after "See".
      notes.push("See observation {observation}.")
    }

    @events.push((turn.number, :spill))
  }

  if after.him.glass is :spilled { notes.push(spill("B", "A", before.him, after.him.sent)) }
  var is_quiet = after.you.glass is :full(_) and after.him.glass is :full(_)

  if his is :paused | :bumped_table | :bumped_wall {
    if is_quiet { notes.push("Carpet dry.") }
    notes.push(@set_another_glass())
    @events.push((turn.number, :stop(@count + 1)))
    is_quiet = false
  }

  if after.you.stride.square == after.him.stride.square and not @has_seen_passing {
    @has_seen_passing = true
    notes.push(remarks.on_passing)
    is_quiet = false
  }

  // He keeps to the bare facts in every other observation.
  if is_quiet and @count % 2 == 0 and @next_aside(room) is some(aside) { notes.push(aside) }

  @record(notes)
}

// The observation that a spill on this turn refers to. Only the first spill after a stop does.
fn Observer.stop_to_cite(self, turn: Int) -> Int? {
  (stopped_on, :stop(observation)) = (try @events.last()) else return none
  if turn - stopped_on <= memory_turns { observation } else { none }
}

// The other waiter is blamed if the water would have stayed in without his ripple.
fn spill(subject: Str, other: Str, waiter: Waiter, own: Ripple) -> Text {
  if waiter.glass.after(0, own) is :spilled {
    "Subject {subject} spilled. Carpet wet."
  } else {
    "Subject {other}'s ripple took Subject {subject}'s water over the rim."
  }
}

// That turn and those after it have been taken back. He remembers them, but no longer cites them.
pub fn Observer.note_going_back(edit self, room: Room, turn: Int) -> List<Text> {
  @events.retain(((happened_on, _)) => happened_on < turn)
  @record(["Subject A went back to turn {turn}.", remarks.on_going_back(room)])
}

pub fn Observer.note_finish(edit self, room: Room, outcome: Outcome) -> List<Text> {
  glasses = @set_another_glass()
  @record(["{remarks.closing(room, outcome)} {glasses}"])
}

pub fn Observer.note_last_word(edit self) -> List<Text> { @record([remarks.last_word]) }

fn Observer.next_aside(edit self, room: Room) -> Text? {
  edit made = @asides_made.get_or_insert(room, 0)
  aside: Text = try remarks.asides(room).get(made)
  made += 1
  aside
}

const number_names = "No One Two Three Four Five Six Seven Eight Nine Ten Eleven Twelve"

fn Observer.set_another_glass(edit self) -> Text {
  @glasses_set += 1
  name = number_names.words().get(@glasses_set) else return "{@glasses_set} glasses now set."
  "{name} glasses now set."
}

fn Observer.record(edit self, notes: [Text]) -> List<Text> {
  @count += 1
  text = "Observation {@count}. {notes.join(" ")}".replace("\n", " ")
  wrapping.at_spaces(text, 78.0, word => F64(word.size))
}
