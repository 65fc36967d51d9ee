// Prints one day's calls under a fixed rule.
import ./rule { Rule }

fn main() {
  sample = Rule { stride: 7, ending: 3, tens: 6, scale: :halve, divisor: 5 }
  for number in sample.finish_day([11])[1..] { Console.print("Now serving {number.zero_pad(2)}.") }
}
