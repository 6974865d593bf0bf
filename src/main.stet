import ./board
import ./course { Course }
import ./race { Race }
import ./rooms { Room }

fn main() {
  Console.print("THE OTHER WAITER'S GLASS")
  course = Course.new(Room.breakfast_room.plan)
  race = Race.new(course.floor)
  for line in board.room_lines(course, race, "Turn 1") + board.choice_lines(course, race) {
    Console.print(line)
  }
}
