// The Misprinted Parrot. This is the only module that reads or prints.
import ./view

fn main() -> u8 {
  Console.print(view.mixing_table())
  0
}
