import ./water

fn main() {
  Console.print("The Other Waiter's Glass holds water up to {water.rim}.")
}
