// The numbered observations. They report what happened, and have no effect on the race.
import unicode/wrapping
import ./floor { Floor }
import ./race { Outcome, Race, Waiter }
import ./remarks
import ./rooms { Room }
import ./trial { Turn }
import ./walking { Move }
import ./water { Ripple }

// A spill this soon after he has stopped dead refers the reader back to that observation.
const memory_turns = 4

// A dead stop of B's, with the number of the observation that recorded it.
data Stop { turn: Int, observation: Int }

pub type Observer {
  count: Int = 0,  // which is also the number of the latest observation
  glasses_set: Int = 2,
  rooms_entered: Set<Room> = Set(),
  asides_made: Map<Room, Int> = Map(),
  has_seen_passing: Bool = false,

  // These two are of this race as it now stands, earliest first.
  his_stops: List<Stop> = [],
  your_spill_turns: List<Int> = [],
}

pub fn Observer.new() -> Observer { Observer {} }

table Deed     | words: Str {
  refilled     | "refilled"
  bumped_table | "stopped dead against the furniture"
  bumped_wall  | "stopped dead against the wall"
  paused       | "paused"
  stood        | "stood still"
  kept_pace    | "kept pace"
  set_off      | "set off"
  quickened    | "quickened"
  slowed       | "slowed"
  turned_left  | "turned left"
  turned_right | "turned right"
}

fn deed(floor: Floor, waiter: Waiter, move: Move) -> Deed {
  if waiter.glass is :spilled { return :refilled }

  step = waiter.stride.step(floor, move)
  if step.is_bump {
    is_table = floor.has_table_ahead(step.stride.square, step.stride.heading)
    return if is_table { :bumped_table } else { :bumped_wall }
  }

  pace = waiter.stride.pace
  match move {
    :hold => if pace == 0 { :stood } else { :kept_pace }
    :faster => if pace == 0 { :set_off } else { :quickened }
    :slower => if pace == 1 { :paused } else { :slowed }
    :left => :turned_left
    :right => :turned_right
  }
}

pub fn Observer.note_start(edit self, room: Room) -> List<Text> {
  @his_stops.clear()
  @your_spill_turns.clear()
  if @rooms_entered.has(room) { return @record(["Trial repeated. The carpet has dried."]) }

  @rooms_entered.add(room)
  @record([remarks.opening(room)])
}

// The observation gives the deeds, any spills, any dead stop of his, and then one remark at most.
pub fn Observer.note_turn(edit self, room: Room, floor: Floor, turn: Turn) -> List<Text> {
  after = turn.before.after(floor, turn.your_move, turn.his_move)
  yours = deed(floor, turn.before.you, turn.your_move)
  his = deed(floor, turn.before.him, turn.his_move)
  is_dry = after.you.glass is :full(_) and after.him.glass is :full(_)
  has_stopped = his is :paused | :bumped_table | :bumped_wall

  var notes: List<Text> = ["Subject A {yours.words}.", "Subject B {his.words}."]
  notes.append(@describe_spills(turn, after))
  if has_stopped and is_dry { notes.push("Carpet dry.") }
  if has_stopped { notes.push(@set_another_glass()) }
  if @remark(room, after, is_uneventful: is_dry and not has_stopped) is some(remark) {
    notes.push(remark)
  }

  lines = @record(notes)
  if has_stopped {
    @his_stops.push(Stop { turn: turn.number, observation: @count })
  }

  if after.you.glass is :spilled { @your_spill_turns.push(turn.number) }

  lines
}

fn Observer.describe_spills(self, turn: Turn, after: Race) -> List<Text> {
  var notes = List<Text>()
  if after.you.glass is :spilled {
    notes.push(blame("A", "B", turn.before.you, after.you.sent))
    if @stop_to_cite(turn.number) is some(stop) {
      // With a capital, this would look like a new observation if the line broke after "See".
      notes.push("See observation {stop.observation}.")
    }
  }

  if after.him.glass is :spilled { notes.push(blame("B", "A", turn.before.him, after.him.sent)) }

  notes
}

// The stop that a spill of yours on this turn refers to, of those on earlier turns. Only the first
// spill after a stop does, and one on the same turn as the stop isn't after it.
fn Observer.stop_to_cite(self, turn: Int) -> Stop? {
  stop = try @his_stops.last()
  is_cited_already = @your_spill_turns.any(spilled_on => spilled_on > stop.turn)
  if turn - stop.turn <= memory_turns and not is_cited_already { stop } else { none }
}

// The other waiter is blamed if the water would have stayed in without his ripple.
fn blame(subject: Str, other: Str, waiter: Waiter, own: Ripple) -> Text {
  if waiter.glass.after(0, own) is :spilled {
    "Subject {subject} spilled. Carpet wet."
  } else {
    "Subject {other}'s ripple took Subject {subject}'s water over the rim."
  }
}

fn Observer.remark(edit self, room: Room, after: Race, is_uneventful: Bool) -> Text? {
  if after.you.stride.square == after.him.stride.square and not @has_seen_passing {
    @has_seen_passing = true
    return remarks.on_passing
  }

  // He keeps to the bare facts in every other observation.
  if is_uneventful and @count % 2 == 0 { @next_aside(room) } else { none }
}

fn Observer.next_aside(edit self, room: Room) -> Text? {
  edit made = @asides_made.get_or_insert(room, 0)
  aside: Text = try remarks.asides(room).get(made)
  made += 1
  aside
}

// That turn and those after it have been taken back. He remembers them, but no longer cites them.
pub fn Observer.note_going_back(edit self, room: Room, turn: Int) -> List<Text> {
  @his_stops.retain(stop => stop.turn < turn)
  @your_spill_turns.retain(spilled_on => spilled_on < turn)
  @record(["Subject A went back to turn {turn}.", remarks.on_going_back(room)])
}

pub fn Observer.note_finish(edit self, room: Room, outcome: Outcome) -> List<Text> {
  glasses = @set_another_glass()
  @record(["{remarks.closing(room, outcome)} {glasses}"])
}

pub fn Observer.note_last_word(edit self) -> List<Text> { @record([remarks.last_word]) }

const number_names = "No One Two Three Four Five Six Seven Eight Nine Ten Eleven Twelve"

fn Observer.set_another_glass(edit self) -> Text {
  @glasses_set += 1
  name = number_names.words().get(@glasses_set) else return "{@glasses_set} glasses now set."
  "{name} glasses now set."
}

fn Observer.record(edit self, notes: [Text]) -> List<Text> {
  @count += 1
  text = "Observation {@count}. {notes.join(" ")}".replace("\n", " ")
  wrapping.at_spaces(text, 78.0, word => F64(word.size))
}
