// What the game says to the player, apart from the board and the observations.
import ./coach { Hint, last_turn }
import ./rooms { Room }
import ./trial { Refusal, Trial }
import ./walking { Move }

pub const title = "THE OTHER WAITER'S GLASS"

const rules = """
  You are A. Get a full glass to the far table [*] before B does. B is a tray at
  shoulder height. You both move at once, and you can walk through him.

  Each turn, type one move. You then go 0, 1 or 2 squares, by your pace.
    f faster -2     l left -1     h hold 0     r right +1     s slower +2
  The number is the ripple that the move makes. If you bump a table [o] or a
  wall you stop dead, and the ripple is +3 instead.

  Water swings: what was +2 on one turn is -2 on the next. Your ripple is added
  to your glass now, and to his a turn later. His are added to yours likewise.
  Past +3 or -3 the glass spills, and you lose a turn refilling it.
  If it spills as you arrive, you have to refill it before it counts.

  "To go" is the fewest turns left if nothing more is spilled. The doors are
  equally far, so time your lurches to calm your water and upset his.

  You can type several moves on one line, such as frlf. The line stops at a
  verdict, an impossible move, or before any move but its first that would spill
  your glass, and you're told how many moves weren't played.

  Type back to take back your last move, or back 5 to return to turn 5, even
  after a verdict. Type hint for the move that wins soonest. Hints look no
  further than turn 15. If no moves win by then, you're told your last chance to
  win by turn 15. A later win still counts, and any win lists your help.
  """

pub fn rules_lines() -> List<Text> { rules.lines().map(line => "{line}") }

pub fn heading(trial: Trial) -> Text {
  room = trial.room
  "Room {room.number()} of {Room.all.size}, {room.title}, turn {trial.position.turn()}"
}

pub fn prompt(trial: Trial) -> Text {
  match trial.outcome() {
    none => {
      stride = trial.position.race.you.stride
      keys = Move.all.filter(move => stride.allows(move)).map(move => move.key())
      back = if trial.choices.is_empty() { "" } else { "back, " }
      "Your move? Type {keys.join(", ")}, or hint, {back}help, again or quit."
    }
    some(:you_won) => "Press Enter for the {trial.next_room().title}, or type back, again or quit."
    some(:he_won | :dead_heat) => "Press Enter to try this room again, or type back or quit."
  }
}

pub const goodbye = "You set down the tray."
pub const not_understood = "That line isn't understood."
pub const nothing_to_take_back = "There's no move to take back in this race."
pub const not_a_choice = "That isn't a turn on which you chose a move in this race."

pub fn reason(refusal: Refusal) -> Text {
  match refusal {
    :impossible(:faster) => "You're already running."
    :impossible(_) => "You're already still."
    :would_spill(move) => "Your next move, {move.key()} ({move.name}), would spill."
  }
}

pub fn moves_not_played(count: Int) -> Text { "Moves not played: {count}." }

// This is none while the race goes on.
pub fn verdict(trial: Trial) -> Text? {
  turns = trial.position.turns_played
  match try trial.outcome() {
    :you_won => "You get a full glass to the far table first, in {turns} turns. You win."
    :he_won => "He gets a full glass to the far table first, in {turns} turns. You lose."
    :dead_heat => "You both get a full glass to the far table, in {turns} turns. Nobody wins."
  }
}

// The help that went into a win.
pub fn credit(hints: Int, moves_taken_back: Int) -> Text {
  if hints == 0 and moves_taken_back == 0 { return "Unaided." }
  "Hints: {hints}. Moves taken back: {moves_taken_back}."
}

pub fn hint(given: Hint) -> Text {
  "Hint: {given.move.key()} ({given.move.name}) can win on turn {given.winning_turn}."
}

pub fn last_chance(turn: Int) -> Text {
  "Your last chance to win by turn {last_turn} was turn {turn}: type back {turn}."
}

pub const already_won = "You have already won."

// The claims of `Session.give_hint` know the next two by their first words.
pub fn too_late(chance: Int) -> Text { "Too late. {last_chance(chance)}" }

pub fn no_win_in_time(chance: Int) -> List<Text> {
  [
    "No moves win by turn {last_turn}, and hints look no further. A later win still counts.",
    last_chance(chance),
  ]
}
