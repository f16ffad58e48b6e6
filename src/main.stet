import ./show { Show }
import ./stage { Stage }

fn main() {
  afternoon = Show(1)
  for tick in 0..=afternoon.last_tick() by 130 {
    for line in afternoon.frame(Stage.within(100, 32), tick).lines(true) { Console.print(line) }
    Console.print("")
  }
}
