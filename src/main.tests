// These tests run the real main on a simulated machine.
import server/scenarios { becomes_true, run_command, start_command }

fn with_game(scene: fn()) { scenarios.run(main, autostart: false, scene) }

test "a seed chooses the city" with scenarios {
  with_game(() => {
    expect run_command("--seed 1") == run_command("--seed 1")
    expect run_command("--seed 1") != run_command("--seed 2")
  })
}

test "a wrong option is refused" with scenarios {
  with_game(() => {
    expect run_command(each("--seed x", "--seed -1", "--what")).exit_code == 2
  })
}

test "the options choose the party, the level and the first role" with scenarios {
  with_game(() => {
    opening = run_command("--seed 7 --party wrens --level easy --first draw").stdout
    expect opening.contains("(city 7, easy)") and opening.contains("You lead the Wrens")
    expect opening.contains("FIRST ELECTION. You draw the wards, and the Otters will pair them.")
  })
}

test "each line is answered as it arrives, even if it isn't UTF-8" with scenarios {
  with_game(() => {
    game = start_command("--seed 1")
    expect becomes_true(1s, () => game.stdout().contains("Still to pair"))
    game.type_bytes([0xff, '\r', '\n'])
    expect becomes_true(1s, () => game.stdout().contains("isn't a command"))
    game.type_text("quit\n")
    expect game.wait_for_exit(1s) == 0
  })
}

test "the end of the input leaves the duel" with scenarios {
  with_game(() => {
    ended = run_command("", input: "help")
    expect ended.exit_code == 0 and ended.stdout.ends_with("You've left the duel.\n\n")
  })
}
