// Reads the player's lines, and prints the game's. All the rest is in modules that use no ports.
import cli
import io
import ./rooms { Room }
import ./session { Session }

type RoomNumber = Int where 1 <= it <= 6

// Race an unseen waiter across a dining room without spilling your water.
data Options {
  room: RoomNumber = 1,  // start in room N
}

Options is cli.Cli { room as "--room N" }

fn print_lines(lines: [Text]) {
  for line in lines { Console.print(line) }
}

fn main() -> u8 {
  options = cli.read<Options>("glass") catch e { return cli.report(e) }
  var session = Session.new(Room.all[options.room - 1]), input = io.stdin()
  print_lines(session.greet())
  while not session.is_over {
    // So the player is never asked for a move while refilling, or after the last win.
    invariant session.is_over or session.can_be_asked()

    typed = input.read_line() catch e { return io.report(1, "glass: {e}") }
    line = typed else break
    print_lines(session.answer(line.utf8_lossy()))
  }

  0
}
