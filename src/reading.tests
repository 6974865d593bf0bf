// Reads a screen or the observations back as a player would, for the tests of the board and of
// whole games. It works from the printed words alone, and calls none of the code that prints them.
import ./floor { Heading, Square }
import ./race { Race, Waiter }
import ./walking { Move, Pace, Stride }
import ./water { Glass, Ripple, Tilt }

pub data Screen { race: Race, your_turns_to_go: Int, his_turns_to_go: Int }

pub fn read_screen(lines: [Text]) -> Screen {
  (you, him) = (read_panel(lines, "You (A) "), read_panel(lines, "Him (B) "))
  race = Race {
    you: read_waiter(lines, "A", you, read_ripple(him[2], "your")),
    him: read_waiter(lines, "B", him, read_ripple(you[2], "his")),
  }

  Screen { race, your_turns_to_go: read_turns(you[0]), his_turns_to_go: read_turns(him[0]) }
}

// The map's rows, with the three characters of each square.
pub fn read_map(lines: [Text]) -> List<List<Text>> {
  lines.filter(line => line.starts_with("|")).map(line => {
    inside = line[1..].cut('|').0
    List.filled_by(inside.size / 3, x => "{inside[3 * x..3 * x + 3]}")
  })
}

// The three lines about one waiter, without the map beside them or his name.
fn read_panel(lines: [Text], name: Str) -> List<Text> {
  top = lines.find_where(line => line.contains(name)) else panic("a waiter has no panel")
  left = lines[top].find_bytes(name) else panic("a waiter has no panel")
  lines[top..top + 3].map(line => "{line[left..].trim_prefix(name).trim()}")
}

fn read_waiter(lines: [Text], letter: Str, panel: [Text], sent: Ripple) -> Waiter {
  words = panel[0].cut(',').0.words().list()
  heading = Heading.from_name(words[1]) else panic("not a heading")
  pace = Pace.of(["facing", "walking", "running"].find(words[0]) else -1) else panic("not a pace")
  stride = Stride { square: find_on_map(lines, letter, heading), heading, pace }
  Waiter { stride, glass: read_gauge(panel[1]), sent }
}

fn find_on_map(lines: [Text], letter: Str, heading: Heading) -> Square {
  arrow = match heading {
    :north => "^"
    :east => ">"
    :south => "v"
    :west => "<"
  }

  var found = List<Square>()
  for y, row in read_map(lines) {
    for x, cell in row {
      if not cell.contains(letter) { continue }
      expect cell == "A&B" or cell.contains(arrow)
      found.push(Square { x, y })
    }
  }

  expect found.size == 1
  found[0]
}

const gauges = [
  "back [ ~ ~ ~ | . . . ] forward  -3",
  "back [ . ~ ~ | . . . ] forward  -2",
  "back [ . . ~ | . . . ] forward  -1",
  "back [ . . . | . . . ] forward  0",
  "back [ . . . | ~ . . ] forward  +1",
  "back [ . . . | ~ ~ . ] forward  +2",
  "back [ . . . | ~ ~ ~ ] forward  +3",
]

fn read_gauge(text: Str) -> Glass {
  if text == "spilled, and refilling this turn" { return :spilled }
  at = gauges.find_where(gauge => gauge == text) else panic("not a gauge")
  :full(Tilt.of(at - 3) else panic("not a tilt"))
}

fn read_ripple(text: Str, sender: Str) -> Ripple {
  if text == "no ripple on its way" { return 0 }
  size = text.trim_prefix("{sender} ripple of ").trim_suffix(" lands this turn")
  Ripple.of(read_number(size)) else panic("not a ripple")
}

// What one move's row promises.
pub data Row {
  square: Square,
  heading: Heading?,  // The row doesn't say, after "nowhere, bump".
  is_bump: Bool,
  swing: Int,
  his: Int,
  own: Int,
  water: Int,
  is_spill: Bool,
  turns_to_go: Int,
}

// This is none if the move isn't offered. "Takes you" is followed from the square `from`.
pub fn read_row(lines: [Text], move: Move, from: Square) -> Row? {
  line = try lines.first_where(line => line.starts_with("{move.name[..1]}  {move.name} "))
  (before, some(after)) = line.cut('=') else panic("a row has no sum")
  (left, right) = (before.words().list(), after.words().list())
  way = left[2..left.size - 3].map(word => word.trim_suffix(","))
  heading = way.filter_map(word => Heading.from_name(word)).first()
  squares = if way[0] == "nowhere" { 0 } else { read_number(way[0]) }
  Row {
    square: match heading {
      some(:north) => Square { ..from, y: from.y - squares }
      some(:east) => Square { ..from, x: from.x + squares }
      some(:south) => Square { ..from, y: from.y + squares }
      some(:west) => Square { ..from, x: from.x - squares }
      none => from
    },
    heading,
    is_bump: way.has("bump"),
    swing: read_number(left[left.size - 3]),
    his: read_number(left[left.size - 2]),
    own: read_number(left[left.size - 1]),
    water: read_number(right[0]),
    is_spill: right.has("SPILL"),
    turns_to_go: read_number(right[right.size - 1]),
  }
}

// What "His water, by his move" promises. It's empty if the screen says that he can't move.
pub fn read_his_water(lines: [Text]) -> Map<Move, Glass> {
  var glasses = Map<Move, Glass>()
  if lines.has("He can't move this turn.") { return glasses }

  line = lines.first_where(line => line.starts_with("His water, by his move: "))
    else panic("his water isn't shown")
  for entry in (line.cut(':').1 else "").split(',') {
    [key, water] = entry.words().list() else panic("not a move and its water")
    move = Move.all.first_where(move => move.name[..1] == key) else panic("not a move")
    glasses[move] = if water == "SPILL" {
      :spilled
    } else {
      :full(Tilt.of(read_number(water)) else panic("not a tilt"))
    }
  }

  glasses
}

pub fn observation_numbers(printed: [Text]) -> List<Int> {
  printed.filter_map(line => (try line.strip_prefix("Observation ")).cut('.').0.to_int())
}

// That observation's words, on one line and without its number.
pub fn read_observation(printed: [Text], number: Int) -> Text {
  rest = printed.join("\n").cut_text("Observation {number}. ").1 else panic("no such observation")
  rest.cut_text("\n\n").0.cut_text("\nObservation ").0.replace("\n", " ")
}

// The number of each observation of a spill of yours, and of the one that it refers you to.
pub fn spills_in(printed: [Text]) -> List<(Int, Int?)> {
  printed.join(" ").split_text("Observation ").filter_map(note => {
    if not note.contains("Subject A spilled.") and not note.contains("Subject A's water over") {
      return none
    }

    number = note.cut('.').0.to_int() else panic("an observation has no number")
    (number, note.cut_text("See observation ").1?.cut('.').0.to_int())
  })
}

fn read_turns(text: Str) -> Int { read_number(text.words().list()[2]) }

fn read_number(text: Str) -> Int { text.to_int() else panic("not a number") }
