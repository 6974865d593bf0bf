// What the player is shown before each choice: the room, both glasses, and what every move will do.
import ./course { Course }
import ./floor { Floor, Heading, Square }
import ./race { Race, Waiter }
import ./walking { Move, Pace }
import ./water { Glass, Ripple, rim, slosh }

// The room, with the state of both waiters beside it.
pub fn room_lines(course: Course, race: Race, heading: Str) -> List<Text> {
  var panel: List<Text> = [heading]
  panel.append(waiter_lines(course, race.you, "You (A)", "his", race.him.sent))
  panel.push("")
  panel.append(waiter_lines(course, race.him, "Him (B)", "your", race.you.sent))

  var lines = map_lines(course.floor, race)
  width = lines[0].size
  lines.grow_to(panel.size, " ".repeat(width))
  for at, text in panel {
    if not text.is_empty() { lines[at].add("  {text}") }
  }

  lines
}

pub fn map_lines(floor: Floor, race: Race) -> List<Text> {
  wall = "+{"-".repeat(3 * floor.width())}+"
  var lines: List<Text> = [wall]
  for y in 0..floor.height() {
    var line = "|"
    for x in 0..floor.width() { line.add(cell(floor, race, Square { x, y })) }
    lines.push(line + "|")
  }

  lines + [wall]
}

fn cell(floor: Floor, race: Race, square: Square) -> Text {
  match (race.you.stride.square == square, race.him.stride.square == square) {
    (true, true) => "A&B"
    (true, false) => facing("A", race.you.stride.heading)
    (false, true) => facing("B", race.him.stride.heading)
    (false, false) if square == floor.far_table => "[*]"
    (false, false) => if floor.is_open(square) { " . " } else { "[o]" }
  }
}

fn facing(letter: Str, heading: Heading) -> Text {
  match heading {
    :north => " {letter}^"
    :east => " {letter}>"
    :south => " {letter}v"
    :west => "<{letter} "
  }
}

table gait(pace: Pace) -> Str {
  0    => "facing"
  1    => "walking"
  else => "running"
}

fn waiter_lines(
  course: Course,
  waiter: Waiter,
  name: Str,
  sender: Str,
  incoming: Ripple,
) -> List<Text> {
  stride = waiter.stride
  to_go = course.turns_to_go(waiter).with_noun("turn", "turns")
  [
    "{name} {gait(stride.pace)} {stride.heading.name}, {to_go} to go",
    "  {gauge(waiter.glass)}",
    if incoming == 0 {
      "  no ripple on its way"
    } else {
      "  {sender} ripple of {signed(incoming)} lands this turn"
    },
  ]
}

fn gauge(glass: Glass) -> Text {
  :full(tilt) = glass else return "spilled, and refilling this turn"
  var marks = ""
  for level in -rim..=rim {
    is_wet = min(tilt, 0) <= level <= max(tilt, 0)
    marks.add(if level == 0 { " |" } else if is_wet { " ~" } else { " ." })
  }

  "back [{marks} ] forward  {signed(tilt)}"
}

fn signed(number: Int) -> Text {
  if number > 0 { "+{number}" } else { "{number}" }
}

// A row for each move that you can make, and a line on what his own choices would do to his water.
pub fn choice_lines(course: Course, race: Race) -> List<Text> {
  :full(tilt) = race.you.glass else panic("a waiter who is refilling has no choice")

  var lines: List<Text> = ["   move    takes you          swing  his  own   water     to go"]
  for move in Move.all {
    if not race.you.stride.allows(move) { continue }
    next = race.forecast(course.floor, move)
    terms = [-tilt, race.him.sent, next.sent].map(term => signed(term).pad_start(5)).join("")
    total = signed(slosh(tilt, race.him.sent, next.sent)).pad_start(2)
    verdict = if next.glass is :spilled { "SPILL" } else { "     " }
    to_go = "{course.turns_to_go(next)}".pad_start(5)
    way = route(course.floor, race.you, move).pad_end(19)
    lines.push("{move.key()}  {move.name.pad_end(8)}{way}{terms} = {total} {verdict}  {to_go}")
  }

  lines + [his_prospects(course.floor, race)]
}

fn route(floor: Floor, waiter: Waiter, move: Move) -> Text {
  step = waiter.stride.step(floor, move)
  (from, to) = (waiter.stride.square, step.stride.square)
  squares = (to.x - from.x).abs() + (to.y - from.y).abs()
  heading = step.stride.heading.name
  match (squares, step.is_bump) {
    (0, true) => "nowhere, bump"
    (0, false) => "nowhere, face {heading}"
    (_, true) => "{squares} {heading}, bump"
    (_, false) => "{squares} {heading}"
  }
}

fn his_prospects(floor: Floor, race: Race) -> Text {
  if race.him.glass is :spilled { return "He can't move this turn." }

  prospects = Move.all.filter(move => race.him.stride.allows(move)).map(move => {
    match race.swapped().forecast(floor, move).glass {
      :full(tilt) => "{move.key()} {signed(tilt)}"
      :spilled => "{move.key()} SPILL"
    }
  })

  "His water, by his move: {prospects.join(", ")}"
}
