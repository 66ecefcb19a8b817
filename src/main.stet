// Six Ropes and Grandfather: a game of typed remarks, played a line at a time.
import ./piano { Piano }

fn main() {
  Console.print("The piano is on floor {Piano.new().floor()}.")
}
