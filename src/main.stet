// The command line, and all of the game's input and output.
import cli
import io
import ./city { Party }
import ./computer { Level }
import ./duel { Duel, Role, Setup }
import ./limit { Percent }

// Wards That Drift Overnight: a boundary duel against the computer.
data Options {
  party: Party = :otters,  // the party you lead
  level: Level = :normal,  // computer's skill
  first: Role = :pair,     // your first election's role
  seed: Size?,             // play city number N, and not a random one
  limit: Percent?,         // keep wards within N% of equal, from 10 to 50
  inherit: Bool,           // start the second election from the first one's map
}

Options is cli.Cli {
  party as "--party",
  level as "--level",
  first as "--first",
  seed as "--seed N",
  limit as "--limit N",
  inherit as "--inherit"
}

fn main() -> u8 {
  options = cli.read<Options>("wards") catch e { return cli.report(e) }
  seed = options.seed else Random.below(100_000)
  play(Setup {
    seed,
    player: options.party,
    level: options.level,
    first_role: options.first,
    limit: options.limit,
    inherits: options.inherit,
  }) catch e {
    return io.report(1, "wards: {e}")
  }

  0
}

fn play(setup: Setup) {
  var duel = Duel(setup), input = io.stdin()
  Console.print(duel.opening())
  while not duel.is_over() {
    line = input.read_line()?.utf8_lossy() else "quit"
    Console.print(duel.respond(line))
  }
}
