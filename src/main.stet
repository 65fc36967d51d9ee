// Prints one day's calls under a fixed rule.
import ./clerk { Clerk }
import ./rule { Rule }

fn main() {
  var clerk = Clerk(Rule { stride: 7, ending: 3, tens: 6, scale: :halve, divisor: 5 }, 11)
  while not clerk.is_closed() { Console.print("Now serving {clerk.call().zero_pad(2)}.") }
}
