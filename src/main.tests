// These tests run the real main on a simulated machine.
import server/scenarios { becomes_true, run_command, start_command }

fn with_game(scene: fn()) { scenarios.run(main, autostart: false, scene) }

test "a seed chooses the city" with scenarios {
  with_game(() => {
    expect run_command("--seed 1") == run_command("--seed 1")
    expect run_command("--seed 1") != run_command("--seed 2")
  })
}

test "a wrong option is refused" with scenarios {
  with_game(() => {
    expect run_command(each("--seed x", "--seed -1", "--what")).exit_code == 2
  })
}

test "a limit is a whole percent from 10 to 50" with scenarios {
  with_game(() => {
    refused = run_command("--limit {each("9", "51", "12.5", "-20", "ten", "")}")
    expect refused.exit_code == 2 and refused.stdout == "" and refused.stderr.contains("--limit")
    expect run_command("--seed 2 --limit 10").stdout.contains("41 to 49 households (within 10%).")
    expect run_command("--seed 2 --limit 50").stdout.contains("23 to 67 households (within 50%).")
  })
}

test "the options choose the party, the level and the first role" with scenarios {
  with_game(() => {
    opening = run_command("--seed 7 --party wrens --level easy --first draw").stdout
    expect opening.contains("(city 7, easy)") and opening.contains("You lead the Wrens")
    expect opening.contains("FIRST ELECTION. You draw the wards, and the Otters will pair them.")
  })
}

test "--inherit takes no value, and goes with the other options" with scenarios {
  with_game(() => {
    expect run_command("--help").stdout.contains("--inherit")
    expect run_command("--help").stdout.lines().all(line => line.char_count() <= 80)
    expect run_command("--inherit yes").exit_code == 2
    options = "--seed 2 --inherit --party wrens --level easy --first draw --limit 20"
    expect run_command(options, input: "done\n\n").stdout.contains("They started from your map.")
  })
}

test "each line is answered as it arrives, even if it isn't UTF-8" with scenarios {
  with_game(() => {
    game = start_command("--seed 1")
    expect becomes_true(1s, () => game.stdout().contains("Still to pair"))
    game.type_bytes([0xff, '\r', '\n'])
    expect becomes_true(1s, () => game.stdout().contains("isn't a command"))
    game.type_text("quit\n")
    expect game.wait_for_exit(1s) == 0
  })
}

test "the end of the input leaves the duel" with scenarios {
  with_game(() => {
    ended = run_command("", input: "help")
    expect ended.exit_code == 0 and ended.stdout.ends_with("You've left the duel.\n\n")
  })
}

test "quit between the elections gives no verdict, and nothing more is read" with scenarios {
  with_game(() => {
    left = run_command("--seed 2 --first draw", input: "done\nquit\nshow\n")
    expect left.exit_code == 0 and left.stdout.contains("District  Otters  Wrens  Seat")
    expect left.stdout.cut_text("Press Enter to go on to the second election.\n").1
      == "\nYou've left the duel.\n\n"
  })
}

test "a whole duel ends with the second election's results, and then those of both" with scenarios {
  with_game(() => {
    played = run_command("--seed 2 --first draw", input: "done\n\nAG BC DE FK HI JL\ndone\n")
    expect played.exit_code == 0 and played.stderr == ""
    expect played.stdout.ends_with("""
      District  Otters  Wrens  Seat
      AG            66     57  Otters
      BC            44     46  Wrens
      DE            34     46  Wrens
      FK            60     49  Otters
      HI            43     41  Otters (the Wrens led last night)
      JL            25     27  Wrens

                     Votes       Seats  Proportional  Wasted votes
      Otters    272  50.6%    3  50.0%     3.0 seats           112
      Wrens     266  49.4%    3  50.0%     3.0 seats           152

      BOTH ELECTIONS
                     Votes       Seats  Proportional  Wasted votes
      Otters    544  50.6%    5  41.7%     6.1 seats           289
      Wrens     532  49.4%    7  58.3%     5.9 seats           239

      The Wrens win the duel, 7 seats to 5.


      """)
  })
}

const readme: Str = embed "../README.md"

test "the README's first duel goes as it's shown" with scenarios {
  with_game(() => {
    played = run_command("--seed 2", input: "AE BC DF GH IL JK\ndone\n\nhint\nD d1\ndone\n")
    example = readme.cut_text("    tmp/main --seed 2\n").1?.cut_text("\n## ").0
      else panic("the README has its example")
    shown = example.lines().filter_map(line => line.strip_prefix("    "))
    expect shown.last() == "The Wrens win the duel, 6 seats to 5."

    var rest = played.stdout[..]
    for line in shown {
      rest = rest.cut_text("{line}\n").1 else panic("{line} isn't printed there")
    }
  })
}
