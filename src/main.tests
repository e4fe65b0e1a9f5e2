// These tests run the real main on a simulated machine.
import server/scenarios { becomes_true, run_command, start_command }

fn with_game(scene: fn()) { scenarios.run(main, autostart: false, scene) }

test "a seed chooses the city" with scenarios {
  with_game(() => {
    expect run_command("--seed 1") == run_command("--seed 1")
    expect run_command("--seed 1") != run_command("--seed 2")
  })
}

test "a wrong option is refused" with scenarios {
  with_game(() => {
    expect run_command(each("--seed x", "--seed -1", "--what")).exit_code == 2
  })
}

test "the options choose the party, the level and the first role" with scenarios {
  with_game(() => {
    opening = run_command("--seed 7 --party wrens --level easy --first draw").stdout
    expect opening.contains("(city 7, easy)") and opening.contains("You lead the Wrens")
    expect opening.contains("FIRST ELECTION. You draw the wards, and the Otters will pair them.")
  })
}

test "each line is answered as it arrives, even if it isn't UTF-8" with scenarios {
  with_game(() => {
    game = start_command("--seed 1")
    expect becomes_true(1s, () => game.stdout().contains("Still to pair"))
    game.type_bytes([0xff, '\r', '\n'])
    expect becomes_true(1s, () => game.stdout().contains("isn't a command"))
    game.type_text("quit\n")
    expect game.wait_for_exit(1s) == 0
  })
}

test "the end of the input leaves the duel" with scenarios {
  with_game(() => {
    ended = run_command("", input: "help")
    expect ended.exit_code == 0 and ended.stdout.ends_with("You've left the duel.\n\n")
  })
}

test "a whole duel ends with the second election's results, and then those of both" with scenarios {
  with_game(() => {
    played = run_command("--seed 2 --first draw", input: "done\n\nAB CG DF EJ HI KL\ndone\n")
    expect played.exit_code == 0 and played.stderr == ""
    expect played.stdout.ends_with("""
      District  Otters  Wrens  Seat
      AB            41     43  Wrens
      CG            73     57  Otters
      DF            40     40  vacant (the Wrens led last night)
      EJ            41     45  Wrens (the Otters led last night)
      HI            35     43  Wrens
      KL            36     44  Wrens

                     Votes       Seats  Proportional  Wasted votes
      Otters    266  49.4%    1  16.7%     3.0 seats           200
      Wrens     272  50.6%    4  66.7%     3.0 seats           104
      Vacant                  1  16.7%

      BOTH ELECTIONS
                     Votes       Seats  Proportional  Wasted votes
      Otters    532  49.4%    3  25.0%     5.9 seats           376
      Wrens     544  50.6%    8  66.7%     6.1 seats           193
      Vacant                  1   8.3%

      The Wrens win the duel, 8 seats to 3.


      """)
  })
}
