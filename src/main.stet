// The command line, and all of the game's input and output.
import cli
import random
import ./city { City }
import ./grid

// Wards That Drift Overnight: a boundary duel against the computer.
data Options {
  seed: Size?,  // play city number N again
}

Options is cli.Cli { seed as "--seed N" }

fn main() -> u8 {
  options = cli.read<Options>("wards") catch e { return cli.report(e) }
  var rng = random.new(options.seed else Random.below(100_000))
  for row in City.generate(edit rng).blocks.chunks(grid.side) {
    Console.print(row.map(votes => "{votes.otters}:{votes.wrens}".pad_start(7)).join(""))
  }

  0
}
