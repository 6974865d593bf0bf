// What a typed line asks for.
import ./walking { Move }

pub type Command =
  | moves(List<Move>)  // one or more
  | back
  | back_to(Int?)  // none if what follows the word isn't a number
  | hint
  | blank
  | again
  | help
  | quit
  | unknown

pub fn parse(line: Str) -> Command {
  word = line.trim().lower_ascii()
  if word.is_empty() { return :blank }
  if Move.from_name(word) is some(move) { return :moves([move]) }
  if parse_keys(word) is some(moves) { return :moves(moves) }

  if word.strip_prefix("back") is some(rest) and rest != rest.trim_start() {
    return :back_to(rest.trim_start().parse_digits(10))
  }

  match word {
    "back" => :back
    "hint" => :hint
    "again" => :again
    "help" | "?" => :help
    "quit" | "q" => :quit
    else => :unknown
  }
}

// This is none if there's anything but the letters of moves, and spaces.
fn parse_keys(keys: Str) -> List<Move>? {
  var moves = List<Move>()
  for key in keys.bytes {
    if key != ' ' {
      moves.push(try Move.all.first_where(move => move.key()[0] == key))
    }
  }

  moves
}
